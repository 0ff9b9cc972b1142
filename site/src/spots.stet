// The places where a tile can go, as points in the drawing to aim at.
import ./plant { Pot }
import ./sill { Move, Sill }
import ./tiles { Tile }

// A move, and the middle of the leaves that it adds.
pub data Spot { move: Move, x: Int, y: Int }

// They run up the plant's left side and down its right. A tile that's the same either way round
// is only listed once.
pub fn for_tile(sill: Sill, pot: Pot, tile: Tile) -> List<Spot> {
  claim every spot in result { sill.moves(pot, tile).has(spot.move) }
  claim result.is_empty() == sill.moves(pot, tile).is_empty()

  var found = List<Spot>()
  for spot in sill.moves(pot, tile).map(spot_of) {
    if not found.any(other => other.x == spot.x and other.y == spot.y) { found.push(spot) }
  }

  found.sorted_by(spot => (spot.move.facing.sign, spot.move.facing.sign * spot.y))
}

fn spot_of(move: Move) -> Spot {
  leaves = tiles.leaf_cells(move.pieces())
  Spot {
    move,
    x: leaves.sum(leaf => leaf.x()) / leaves.size,
    y: leaves.sum(leaf => leaf.y()) / leaves.size,
  }
}

// Where a tile is first tried: as high as it goes, in a spot that's safe if there is one.
pub fn suggested(sill: Sill, pot: Pot, tile: Tile) -> Move? {
  // A tile that fits can always be picked up, and starts where it fits.
  claim if result is some(move) {
    sill.moves(pot, tile).has(move)
  } else {
    sill.moves(pot, tile).is_empty()
  }

  best = for_tile(sill, pot, tile).max_by(spot => {
    after = sill.after_move(spot.move)
    (after.has(pot), after.under_next_sun().has(pot), -spot.y)
  })

  best?.move
}

pub fn nearest(spots: [Spot], x: F64, y: F64) -> Move? {
  spots.min_by(spot => (F64(spot.x) - x).hypot(F64(spot.y) - y))?.move
}
