// The SVG paths that depend on the rules.
import ./grid { Cell }
import ./light { Shadow, sill_y }
import ./tiles { Piece }

// The part of the drawing that's on the screen.
pub const view_left = -20
pub const view_top = -672
pub const view_width = 1000
pub const view_height = 792

pub const pane = "M 0 -656 H 960 V {sill_y} H 0 Z"

pub type Posture = level | drooping

pub fn posture(piece: Piece, starved: [Cell]) -> Posture {
  if piece.part == :leaf and starved.has(piece.at) { :drooping } else { :level }
}

// A leaf that points right. It stays inside the diamond that joins the midpoints of its square's
// sides, so sunlight at 45 degrees or steeper can't touch it without being bound for a level leaf's
// midrib. A drooping leaf has to be smaller to fit, or its tip would hang out in the sun.
pub table blade(held: Posture) -> Str {
  :level    => "M -22 0 C -16 -7 -9 -14 -2 -14 C 7 -14 13 -7 22 0 C 13 7 7 14 -2 14 C -9 14 -16 7 -22 0 Z"
  :drooping => "M -15 -8 C -7 -10 -1 -8 3 -4 C 7 0 7 7 8 15 C 0 14 -7 14 -11 10 C -15 6 -17 0 -15 -8 Z"
}

pub table veins(held: Posture) -> Str {
  :level    => "M -18 0 H 15 M -4 -7 L -11 0 L -4 7 M 6 -5 L 0 0 L 6 5"
  :drooping => "M -13 -6 L 4 11 M -2 -3 L -9 -2 L -10 5 M 3 4 L -3 4 L -3 10"
}

// `lag` is how much more slant the drawn sun has than the true one. It's 0 unless the sun is
// gliding to a new position.
pub fn shadows(all: [Shadow], lag: F64) -> Text { all.map(shade => shadow(shade, lag)).join(" ") }

fn shadow(shade: Shadow, lag: F64) -> Text {
  drift = F64(shade.drift) - lag * F64(sill_y - shade.top) / 2.0
  foot_left = (F64(shade.left) + drift).to_fixed(1)
  foot_right = (F64(shade.right) + drift).to_fixed(1)
  "M {shade.left} {shade.top} H {shade.right} L {foot_right} {sill_y} H {foot_left} Z"
}

pub fn leaf_position(piece: Piece) -> Text {
  "translate({piece.at.x()} {piece.at.y()}) scale({pointing(piece)} 1)"
}

// 1 if this leaf points right, and -1 if it points left.
fn pointing(piece: Piece) -> Int {
  if piece.at.column < piece.from.column { -1 } else { 1 }
}

// A length of stem, or for a leaf, the stalk that it hangs on.
pub fn stem(piece: Piece, held: Posture = :level) -> Text {
  (from_x, from_y, x, y) = (piece.from.x(), piece.from.y(), piece.at.x(), piece.at.y())
  if piece.part == :leaf {
    // A drooping leaf's stalk arches over, and comes down in line with the blade.
    way = pointing(piece)
    return match held {
      :level => "M {from_x} {from_y} Q {x - 38 * way} {y} {x - 18 * way} {y}"
      :drooping => "M {from_x} {from_y} Q {x - 31 * way} {y - 24} {x - 13 * way} {y - 6}"
    }
  }

  // A spindly stem wavers from side to side.
  bow = if piece.build == :sturdy {
    0
  } else if (piece.at.row + piece.at.column) % 2 == 0 {
    6
  } else {
    -6
  }

  bend_x = (from_x + x) / 2 + bow * (piece.at.row - piece.from.row)
  bend_y = (from_y + y) / 2 + bow * (piece.at.column - piece.from.column)
  "M {from_x} {from_y} Q {bend_x} {bend_y} {x} {y}"
}
