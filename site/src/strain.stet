// How close a pot is to toppling, for the gauges and the pots' faces.
import ./plant { Plant, strain_limit }
import ./sun { Sun }

// From this strain on, a pot trembles.
const trembling_strain = 16

// A doomed pot is standing now, and will topple when the sun moves unless it's balanced first.
pub type Danger = steady | trembling | doomed | toppling

// The plant's lean under this sun, and under the next. A pot that will be standing when the game
// ends has no `next`, and nothing to fear.
pub data Strain { now: Int, next: Int? }

pub fn Strain.new(plant: Plant, sun: Sun, ends_before_sun_moves: Bool) -> Strain {
  // The figures are the plant's own lean, in size and in direction.
  claim result.now == plant.lean(sun)
  claim match result.next {
    some(next) => next == plant.lean(sun.next())
    none => ends_before_sun_moves and plant.can_stand(sun)
  }

  // The warnings agree with the rule that topples pots.
  claim (result.danger() == :toppling) == not plant.can_stand(sun)
  claim (result.danger() == :doomed)
    == (plant.can_stand(sun) and not ends_before_sun_moves and not plant.can_stand(sun.next()))
  claim if ends_before_sun_moves and plant.can_stand(sun) { result.danger() == :steady }

  is_safe = ends_before_sun_moves and plant.can_stand(sun)
  Strain { now: plant.lean(sun), next: if is_safe { none } else { plant.lean(sun.next()) } }
}

// A peek leans a pot as the next sun will, and looks no further than that.
pub fn Strain.in_peek(self) -> Strain {
  claim if @next is some(next) { result.now == next }
  claim result.danger() != :doomed

  Strain { ..self, now: @next else @now }
}

pub fn Strain.danger(self) -> Danger {
  if @now.abs() > strain_limit { return :toppling }
  next = @next else return :steady
  if next.abs() > strain_limit { return :doomed }
  if @now.abs() >= trembling_strain { :trembling } else { :steady }
}

// A lean with an arrow for its direction, such as "←7".
pub fn with_arrow(lean: Int) -> Text {
  if lean < 0 { "←{-lean}" } else if lean > 0 { "{lean}→" } else { "0" }
}

expect [15, -16, 24, -25].map(now => Strain { now, next: 0 }.danger())
  == [:steady, :trembling, :trembling, :toppling]
