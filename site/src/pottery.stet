// Draws the pots: standing, straining, falling and broken.
import ./foliage { Bud, Leaves, Stems }
import ./plant { Plant, Pot }
import ./strain { Danger, Strain }
import ./sun { Sun }

// The pots stand this far down the drawing.
const base_y = 90
const half_base = 29

table mouth(danger: Danger) -> Str {
  :steady              => "M -8 -17 Q 0 -9 8 -17"
  :trembling           => "M -12 -13 l 4 -3 l 5 3 l 6 -3 l 5 3 l 4 -3"
  :doomed or :toppling => "M -5 -12 a 5 6.5 0 1 0 10 0 a 5 6.5 0 1 0 -10 0"
}

// A pot rocks up onto the edge of its base, slowly at first, and to 12 degrees at the limit.
fn tilt(lean: Int) -> Text {
  edge = if lean < 0 { -half_base } else { half_base }
  "rotate({(lean * lean.abs() / 48).clamp(-12, 12)} {edge} 0)"
}

pub view Flowerpot(pot: Pot, pull: Strain) {
  <g class="pot" transform="translate({pot.soil().x()} {base_y}) {tilt(pull.now)}">
    <g class={pull.danger().name}>
      <path class="clay" d="M -39 -52 H 39 L {half_base} 0 H {-half_base} Z"/>
      <rect class="rim" x="-45" y="-64" width="90" height="16" rx="3"/>
      <Face pull={pull}/>
    </g>
  </g>
}

// The pot keeps an eye on the side that it might fall to.
view Face(pull: Strain) {
  is_worried = pull.danger() != :steady

  for x in [-13, 13] {
    if is_worried { <circle class="eye-white" cx={x} cy="-32" r="8"/> }
    <circle class="pupil" cx={x + (pull.now / 6).clamp(-3, 3)} cy="-33" r="3.5"/>
  }
  <path class="mouth" d={mouth(pull.danger())}/>
  if is_worried {
    <path class="jitters" d="M -50 -40 l 4 20 M -58 -36 l 3 12 M 50 -40 l -4 20 M 58 -36 l -3 12"/>
  }
}

// The plant tips over the edge of its pot's base, and drops off the sill.
pub view Fall(plant: Plant, sun: Sun) {
  pull = Strain(plant, sun, ends_before_sun_moves: false)
  pivot_x = plant.pot.soil().x() + (if pull.now < 0 { -half_base } else { half_base })

  <g class="side-{plant.pot.side.name}" transform="translate({pivot_x} {base_y})">
    <g class="fall" class.leftward={pull.now < 0}>
      <g transform="translate({-pivot_x} {-base_y})">
        <Stems pieces={plant.pieces}/>
        <Flowerpot pot={plant.pot} pull={pull}/>
        <Bud plant={plant}/>
        <Leaves pieces={plant.pieces}/>
      </g>
    </g>
    <text class="crash" y="-40">"CRASH!"</text>
  </g>
}

// Fresh shards wait for their pot to land before they show.
pub view Shards(pot: Pot, is_fresh: Bool) {
  <g
    class="shards side-{pot.side.name}"
    class.fresh={is_fresh}
    transform="translate({pot.soil().x()} {base_y})"
  >
    <path class="soil" d="M -44 0 Q -26 -8 -14 -17 Q -2 -26 10 -15 Q 24 -6 46 0 Z"/>
    <path class="clay" d="M -52 0 L -38 -26 L -30 -12 L -18 0 Z M 38 0 L 50 -12 L 58 0 Z"/>
    <path class="rim" d="M 6 -2 L 24 -28 L 35 -20 L 22 0 Z"/>
  </g>
}
