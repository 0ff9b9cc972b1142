// Draws the pots.
import ./plant { Pot }

// The pots stand this far down the drawing.
pub const base_y = 90

pub view Flowerpot(pot: Pot) {
  <g class="pot" transform="translate({pot.soil().x()} {base_y})">
    <path class="clay" d="M -39 -52 H 39 L 29 0 H -29 Z"/>
    <rect class="rim" x="-45" y="-64" width="90" height="16" rx="3"/>
  </g>
}
