// Which leaves are lit, the shadows that the page draws, and the proof that the two agree.
import ./grid { Cell, cell_size }
import ./sun { Sun }

// Shadows end on the sill, which is this far down the drawing.
pub const sill_y = 96

// A leaf is drawn this far to each side of the middle of its square.
pub const leaf_reach = 22

// A leaf is lit unless both of its halves are hidden from the sun by higher leaves.
pub fn is_lit(leaf: Cell, canopy: [Cell], sun: Sun) -> Bool {
  ray = left_ray(leaf, sun)
  not (is_blocked(ray, leaf.row, canopy, sun) and is_blocked(ray + 1, leaf.row, canopy, sun))
}

// Sunlight comes in numbered rays that are half a square wide, so each leaf lies across two.
fn left_ray(leaf: Cell, sun: Sun) -> Int { 2 * leaf.column - sun.slant * leaf.row }

fn is_blocked(ray: Int, row: Int, canopy: [Cell], sun: Sun) -> Bool {
  canopy.any(leaf => leaf.row > row and 0 <= ray - left_ray(leaf, sun) <= 1)
}

// A parallelogram in the drawing. Its top edge runs from `left` to `right`, and its bottom edge
// lies on the sill, `drift` further to the right.
pub data Shadow { left: Int, right: Int, top: Int, drift: Int }

// The page paints the whole window with sunlight, and then paints these over it.
pub fn shadows(canopy: [Cell], sun: Sun) -> List<Shadow> { canopy.map(leaf => shadow(leaf, sun)) }

fn shadow(leaf: Cell, sun: Sun) -> Shadow {
  Shadow {
    left: leaf.x() - cell_size / 2,
    right: leaf.x() + cell_size / 2,
    top: leaf.y(),
    drift: -sun.slant * ((sill_y - leaf.y()) / 2),
  }
}

// Whether a point is in the parallelogram. This is plain geometry, which knows nothing of rays.
pub spec fn covers(shade: Shadow, x: Int, y: Int) -> Bool {
  height = sill_y - shade.top
  shift = shade.drift * (y - shade.top)
  shade.top < y <= sill_y and (x - shade.right) * height <= shift <= (x - shade.left) * height
}

// Whether some point of the leaf, from tip to tip, is outside every shadow.
pub spec fn is_touched_by_sunlight(leaf: Cell, drawn: [Shadow]) -> Bool {
  any x in (leaf.x() - leaf_reach)..=(leaf.x() + leaf_reach) {
    every shade in drawn { not covers(shade, x, leaf.y()) }
  }
}

pub proof fn light_matches_drawing(leaf: Cell, canopy: [Cell], sun: Sun) {
  require leaf.is_in_window() and canopy.all(other => other.is_in_window())
  claim is_lit(leaf, canopy, sun) == is_touched_by_sunlight(leaf, shadows(canopy, sun))

  prove every other in canopy { hides_its_rays(other, leaf, sun) } by {
    shadow_hides_its_rays(other, leaf, sun)
  }

  // A half that's lit is lit at its tip.
  spec ray = left_ray(leaf, sun)
  spec drawn = shadows(canopy, sun)
  prove is_blocked(ray, leaf.row, canopy, sun)
    or every shade in drawn { not covers(shade, leaf.x() - leaf_reach, leaf.y()) }
  prove is_blocked(ray + 1, leaf.row, canopy, sun)
    or every shade in drawn { not covers(shade, leaf.x() + leaf_reach, leaf.y()) }
}

// The shadow of `other` covers just those halves of `leaf` whose rays it blocks.
spec fn hides_its_rays(other: Cell, leaf: Cell, sun: Sun) -> Bool {
  gap = left_ray(leaf, sun) - left_ray(other, sun)
  every x in (leaf.x() - leaf_reach)..=(leaf.x() + leaf_reach) {
    covers(shadow(other, sun), x, leaf.y())
      == (other.row > leaf.row
        and ((x <= leaf.x() and 0 <= gap <= 1) or (x >= leaf.x() and 0 <= gap + 1 <= 1)))
  }
}

proof fn shadow_hides_its_rays(other: Cell, leaf: Cell, sun: Sun) {
  require other.is_in_window() and leaf.is_in_window()
  claim hides_its_rays(other, leaf, sun)
}
