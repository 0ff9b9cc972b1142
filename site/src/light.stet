// Which leaves are lit, the shadows that the page draws, and the proof that the two agree.
import ./grid { Cell, cell_size }
import ./sun { Sun }

// Shadows end on the sill, which is this far down the drawing.
pub const sill_y = 96

// A leaf is drawn this far to each side of the middle of its square.
pub const leaf_reach = 22

// A leaf is lit unless both of its halves are hidden from the sun by higher leaves.
pub fn is_lit(leaf: Cell, canopy: [Cell], sun: Sun) -> Bool {
  require leaf.is_in_window()
  claim result == is_touched_by_sunlight(leaf, shadows(canopy, sun))

  // A leaf with none above it never goes hungry.
  claim if every other in canopy { other.row <= leaf.row } { result }

  proof rays_match_shadows(leaf, canopy, sun)
  has_open_ray(leaf, canopy, sun)
}

pub fn count_lit(leaves: [Cell], canopy: [Cell], sun: Sun) -> Int {
  spec drawn = shadows(canopy, sun)
  claim result == count_touched(leaves, drawn)

  var count = 0
  for leaf in leaves {
    if is_lit(leaf, canopy, sun) { count += 1 }
  }

  count
}

fn has_open_ray(leaf: Cell, canopy: [Cell], sun: Sun) -> Bool {
  ray = left_ray(leaf, sun)
  not (is_blocked(ray, leaf.row, canopy, sun) and is_blocked(ray + 1, leaf.row, canopy, sun))
}

// Sunlight comes in numbered rays that are half a square wide, so each leaf lies across two.
fn left_ray(leaf: Cell, sun: Sun) -> Int { 2 * leaf.column - sun.slant * leaf.row }

fn is_blocked(ray: Int, row: Int, canopy: [Cell], sun: Sun) -> Bool {
  canopy.any(leaf => leaf.row > row and left_ray(leaf, sun) <= ray <= left_ray(leaf, sun) + 1)
}

// A parallelogram in the drawing. Its top edge runs from `left` to `right`, and its bottom edge
// lies on the sill, `drift` further to the right.
pub data Shadow { left: Int, right: Int, top: Int, drift: Int }

// The page paints the whole window with sunlight, and then paints these over it.
pub fn shadows(canopy: [Cell], sun: Sun) -> List<Shadow> { canopy.map(leaf => shadow(leaf, sun)) }

fn shadow(leaf: Cell, sun: Sun) -> Shadow {
  Shadow {
    left: leaf.x() - cell_size / 2,
    right: leaf.x() + cell_size / 2,
    top: leaf.y(),
    drift: -sun.slant * ((sill_y - leaf.y()) / 2),
  }
}

// Whether the shadow hangs from this leaf, is as wide as its square, and falls away from the sun.
pub spec fn is_thrown_by(shade: Shadow, leaf: Cell, sun: Sun) -> Bool {
  shade.top == leaf.y()
    and shade.left + shade.right == 2 * leaf.x()
    and shade.right - shade.left == cell_size
    and 2 * shade.drift == (Int(Sun.noon) - Int(sun)) * (sill_y - shade.top)
}

// Whether a point is in the parallelogram. This is plain geometry, which knows nothing of rays.
spec fn covers(shade: Shadow, x: Int, y: Int) -> Bool {
  opaque
  height = sill_y - shade.top
  shift = shade.drift * (y - shade.top)
  shade.top < y <= sill_y and (x - shade.right) * height <= shift <= (x - shade.left) * height
}

spec fn is_in_shadow(x: Int, y: Int, drawn: [Shadow]) -> Bool {
  opaque
  any shade in drawn { covers(shade, x, y) }
}

// Whether some point of the leaf, from tip to tip, is outside every shadow.
pub spec fn is_touched_by_sunlight(leaf: Cell, drawn: [Shadow]) -> Bool {
  any x in (leaf.x() - leaf_reach)..=(leaf.x() + leaf_reach) {
    not is_in_shadow(x, leaf.y(), drawn)
  }
}

pub spec fn count_touched(leaves: [Cell], drawn: [Shadow]) -> Int {
  leaves.count(leaf => is_touched_by_sunlight(leaf, drawn))
}

proof fn rays_match_shadows(leaf: Cell, canopy: [Cell], sun: Sun) {
  require leaf.is_in_window()

  spec drawn = shadows(canopy, sun)
  claim has_open_ray(leaf, canopy, sun) == is_touched_by_sunlight(leaf, drawn)

  prove every x in (leaf.x() - leaf_reach)..=(leaf.x() + leaf_reach) {
    is_in_shadow(x, leaf.y(), drawn) == (any other in canopy { blocks_point(other, leaf, x, sun) })
  } by {
    point_matches_shadows(leaf, x, canopy, sun)
  }

  // A half that's lit is lit at its tip.
  spec ray = left_ray(leaf, sun)
  prove is_blocked(ray, leaf.row, canopy, sun)
    == is_in_shadow(leaf.x() - leaf_reach, leaf.y(), drawn)
  prove is_blocked(ray + 1, leaf.row, canopy, sun)
    == is_in_shadow(leaf.x() + leaf_reach, leaf.y(), drawn)
}

// Whether `other` blocks the ray that would reach `leaf` at x. Its very middle is in both rays.
spec fn blocks_point(other: Cell, leaf: Cell, x: Int, sun: Sun) -> Bool {
  gap = left_ray(leaf, sun) - left_ray(other, sun)
  other.row > leaf.row and ((x <= leaf.x() and 0 <= gap <= 1) or (x >= leaf.x() and -1 <= gap <= 0))
}

proof fn point_matches_shadows(leaf: Cell, x: Int, canopy: [Cell], sun: Sun) {
  require leaf.is_in_window() and leaf.x() - leaf_reach <= x <= leaf.x() + leaf_reach
  claim is_in_shadow(x, leaf.y(), shadows(canopy, sun))
    == (any other in canopy { blocks_point(other, leaf, x, sun) })

  prove every other in canopy {
    covers(shadow(other, sun), x, leaf.y()) == blocks_point(other, leaf, x, sun)
  } by {
    point_matches_shadow(leaf, x, other, sun)
  }
}

proof fn point_matches_shadow(leaf: Cell, x: Int, other: Cell, sun: Sun) {
  require leaf.is_in_window() and leaf.x() - leaf_reach <= x <= leaf.x() + leaf_reach
  claim covers(shadow(other, sun), x, leaf.y()) == blocks_point(other, leaf, x, sun)
}

// The sunlight never touches a starved leaf, however it hangs in the diamond that joins the
// midpoints of its square's sides.
pub proof fn starved_leaves_hang_in_shade(leaf: Cell, canopy: [Cell], sun: Sun, x: Int, y: Int) {
  require leaf.is_in_window(), shadows(canopy, sun) returns _
  require not is_touched_by_sunlight(leaf, shadows(canopy, sun))
  require (x - leaf.x()).abs() + (y - leaf.y()).abs() < cell_size / 2
  claim is_in_shadow(x, y, shadows(canopy, sun))

  // The point's ray crosses one half of the leaf, and whatever shades that half's end shades it
  // too.
  spec end = end_on_ray(leaf, sun, x, y)
  prove is_in_shadow(end, leaf.y(), shadows(canopy, sun))
  prove every other in canopy {
    if covers(shadow(other, sun), end, leaf.y()) { covers(shadow(other, sun), x, y) }
  } by {
    shadow_covers_ray(leaf, other, sun, x, y)
  }
}

spec fn end_on_ray(leaf: Cell, sun: Sun, x: Int, y: Int) -> Int {
  is_left = 2 * (x - leaf.x()) + sun.slant * (y - leaf.y()) < 0
  if is_left { leaf.x() - leaf_reach } else { leaf.x() + leaf_reach }
}

proof fn shadow_covers_ray(leaf: Cell, other: Cell, sun: Sun, x: Int, y: Int) {
  require leaf.is_in_window(), (x - leaf.x()).abs() + (y - leaf.y()).abs() < cell_size / 2
  claim if covers(shadow(other, sun), end_on_ray(leaf, sun, x, y), leaf.y()) {
    covers(shadow(other, sun), x, y)
  }

  shadow_is_a_band(other, sun, end_on_ray(leaf, sun, x, y), leaf.y())
  shadow_is_a_band(other, sun, x, y)
}

proof fn shadow_is_a_band(leaf: Cell, sun: Sun, x: Int, y: Int) {
  spec off_center = 2 * (x - leaf.x()) + sun.slant * (y - leaf.y())
  claim covers(shadow(leaf, sun), x, y)
    == (leaf.y() < y <= sill_y and -cell_size <= off_center <= cell_size)
}
