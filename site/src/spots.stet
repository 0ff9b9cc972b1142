// The places where a tile or the shears can go, as points in the drawing to aim at.
import ./plant { Pot }
import ./sill { Move, Sill, Tool }
import ./tiles

// A move, and the point that stands for it.
pub data Spot { move: Move, x: Int, y: Int }

fn moves_with(sill: Sill, pot: Pot, tool: Tool) -> List<Move> {
  if tool is :tile(held) { sill.moves(pot, held) } else { sill.cuts(pot) }
}

// A tile may have no room, and a seedling has nothing to cut.
pub fn has_any(sill: Sill, pot: Pot, tool: Tool) -> Bool {
  not moves_with(sill, pot, tool).is_empty()
}

// A tile that's the same either way round is only listed once.
pub fn for_tool(sill: Sill, pot: Pot, tool: Tool) -> List<Spot> {
  claim every spot in result { moves_with(sill, pot, tool).has(spot.move) }
  claim result.is_empty() == moves_with(sill, pot, tool).is_empty()

  var found = List<Spot>()
  for spot in moves_with(sill, pot, tool).map(spot_of) {
    if not found.any(other => other.x == spot.x and other.y == spot.y) { found.push(spot) }
  }

  found.sorted_by(rank)
}

// A tile's spots run up the plant's left side and down its right. The shears' run up the plant.
fn rank(spot: Spot) -> (Int, Int) {
  match spot.move.deed {
    :grow(_, _, facing) => (facing.sign, facing.sign * spot.y)
    :cut(_) => (-spot.y, spot.x)
  }
}

// A tile is aimed by the middle of its leaves. A stem is cut a little past its middle, which keeps
// its spot apart from those of a leaf in its square, and of a stem that crosses it.
fn spot_of(move: Move) -> Spot {
  if move.deed is :cut(piece) {
    (from, at) = (piece.from, piece.at)
    if piece.part == :leaf { return Spot { move, x: at.x(), y: at.y() } }
    return Spot { move, x: (3 * from.x() + 5 * at.x()) / 8, y: (3 * from.y() + 5 * at.y()) / 8 }
  }

  leaves = tiles.leaf_cells(move.pieces())
  Spot {
    move,
    x: leaves.sum(leaf => leaf.x()) / leaves.size,
    y: leaves.sum(leaf => leaf.y()) / leaves.size,
  }
}

// Where a tool is first tried: as high as it goes, in a spot that's safe if there is one.
pub fn suggested(sill: Sill, pot: Pot, tool: Tool) -> Move? {
  // A tool that has a move can always be picked up, and starts on one.
  claim if result is some(move) {
    moves_with(sill, pot, tool).has(move)
  } else {
    moves_with(sill, pot, tool).is_empty()
  }

  // It doesn't topple the pot at once, unless every spot does.
  claim every spot in for_tool(sill, pot, tool) {
    if sill.after_move(spot.move).has(pot) {
      result is some(move) and sill.after_move(move).has(pot)
    }
  }

  best = for_tool(sill, pot, tool).max_by(spot => {
    after = sill.after_move(spot.move)
    (after.has(pot), after.under_next_sun().has(pot), -spot.y)
  })

  best?.move
}

pub fn nearest(spots: [Spot], x: F64, y: F64) -> Move? {
  spots.min_by(spot => (F64(spot.x) - x).hypot(F64(spot.y) - y))?.move
}
