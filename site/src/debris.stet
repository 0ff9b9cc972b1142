// The plants and cuttings that have just left the sill, and are still on their way down.
import ./plant { Plant, Pot }
import ./sill { Move, Sill }
import ./sound
import ./sun { Sun }
import ./tiles { Piece }

// This outlasts the animations in pottery.css and marks.css.
const falling_time = 2600ms

pub data Fall { plant: Plant, sun: Sun }
pub data Cuttings { key pot: Pot, pieces: List<Piece> }

pub var falls = List<Fall>()
pub var cuttings = List<Cuttings>()

pub fn show_move(before: Sill, move: Move, after: Sill) {
  for plant in after.missing(before.plants_with(move)) {
    drop_plant(Fall { plant, sun: after.sun })
  }

  if move.is_cut() {
    drop_cuttings(Cuttings { pot: move.pot, pieces: before.cuttings(move) })
  }
}

pub fn show_sun_step(before: Sill, after: Sill) {
  for plant in after.missing(before.plants) { drop_plant(Fall { plant, sun: after.sun }) }
}

pub fn clear() {
  @falls.clear()
  @cuttings.clear()
}

action drop_plant(fall: Fall) {
  overlap if running

  sound.crash()
  @falls.push(fall)
  await sleep(falling_time)
  @falls.retain(other => other.plant != fall.plant)
}

action drop_cuttings(dropped: Cuttings) {
  overlap if running

  sound.snip()
  @cuttings.push(dropped)
  await sleep(falling_time)
  @cuttings.retain(other => other != dropped)
}
