// The game's sounds, which are all a few short tones.
import browser
import storage
import ./tiles { Piece }

live muted = storage.slot("muted", false)
pub live is_on = not @muted.value

var audio: AudioContext? = none

pub fn toggle() { @muted.set(@is_on) }

// A browser only allows sound after a click or a key press, so call this from one.
pub fn wake() {
  if @is_on and @audio is none and window.supports("AudioContext") { @audio = AudioContext() }
}

// Each piece plays its height, so a spindly tile is a run up the scale.
pub fn growth(pieces: [Piece]) {
  for i, piece in pieces { tone(pentatonic(piece.at.row), delay: 0.06 * F64(i)) }
}

pub fn snip() {
  for i, pitch in [2600.0, 1900.0] { tone(pitch, delay: 0.07 * F64(i), length: 0.06, bend: 0.5) }
}

pub fn harvest(has_bloomed: Bool) {
  sugar()
  if has_bloomed { bloom() }
}

fn sugar() {
  for i in 0..4 {
    tone(pentatonic(10 + i), delay: 0.08 * F64(i), loudness: 0.04)
  }
}

fn bloom() {
  for i, step in [0, 2, 3, 5, 7, 8, 10] {
    tone(pentatonic(step), delay: 0.4 + 0.1 * F64(i), length: 1.4)
  }
}

// A slide down, a thud and a clatter, timed to the animation in pottery.css.
pub fn crash() {
  tone(700.0, delay: 0.6, length: 1.2, bend: 0.2)
  tone(130.0, delay: 1.5, loudness: 0.4, bend: 0.3)
  for i, pitch in [2310.0, 1570.0, 3120.0, 1990.0, 2740.0] {
    tone(pitch, delay: 1.5 + 0.045 * F64(i), length: 0.12)
  }
}

fn pentatonic(step: Int) -> F64 {
  semitones = 12 * (step / 5) + [0, 2, 4, 7, 9][step % 5]
  262.0 * 2.0.pow(F64(semitones) / 12.0)
}

// Times are in seconds. The pitch ends up `bend` times what it began as.
fn tone(pitch: F64, delay: F64 = 0.0, length: F64 = 0.35, loudness: F64 = 0.1, bend: F64 = 1.0) {
  if not @is_on { return }
  context = @audio else return
  start = context.current_time + delay
  wave = OscillatorNode(context, type: :triangle)
  wave.frequency.set_value_at_time(pitch, start)
  wave.frequency.exponential_ramp_to_value_at_time(pitch * bend, start + length)
  volume = GainNode(context)
  volume.gain.set_value_at_time(loudness, start)
  volume.gain.exponential_ramp_to_value_at_time(0.001, start + length)
  wave.connect(volume)
  volume.connect(context.destination)
  wave.start(start)
  wave.stop(start + length)
}
