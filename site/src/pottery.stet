// Draws the pots.
import ./grid { Cell }
import ./plant { Pot }

// The pots stand this far down the drawing.
pub const base_y = 90

pub fn center_x(pot: Pot) -> Int { Cell { column: pot.column, row: 0 }.x() }

pub view Flowerpot(pot: Pot) {
  <g class="pot" transform="translate({center_x(pot)} {base_y})">
    <path class="clay" d="M -39 -52 H 39 L 29 0 H -29 Z"/>
    <rect class="rim" x="-45" y="-64" width="90" height="16" rx="3"/>
  </g>
}
