test "each piece has a square to itself, beside the one it grows from" (
  tile: Tile,
  facing: Facing,
) {
  pieces = tile.pieces(Cell { column: 9, row: 2 }, facing)
  expect Set.of(pieces.map(piece => piece.at)).size == pieces.size
  for piece in pieces {
    expect max((piece.at.column - piece.from.column).abs(), piece.at.row - piece.from.row) == 1
  }
}

test "a tile that faces left is mirrored, and its leaves grow from the end of its stem" {
  pieces = Tile.fork.pieces(Cell { column: 9, row: 2 }, :left)
  expect pieces.map(piece => (piece.at.column, piece.at.row)) == [(8, 3), (7, 4), (6, 4), (8, 5)]
  expect pieces.map(piece => piece.from.column) == [9, 8, 7, 7]
  expect pieces.map(piece => piece.part) == [:shoot, :shoot, :leaf, :leaf]
}

test "no two tiles have the same shape" (one: Tile, other: Tile) {
  expect one == other or one.path != other.path or one.leaves != other.leaves
}
