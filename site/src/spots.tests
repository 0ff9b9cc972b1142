import ./fixtures { at, plant_with, self_play }
import ./plant { seedling }

test "spots run clockwise round the plant" {
  found = for_tool(Sill([plant_with(:dot, :left, [:post])], :noon), :dot, :tile(:reach))
  expect found.map(spot => (spot.x, spot.y))
    == [(216, -48), (216, -96), (216, -144), (600, -144), (600, -96), (600, -48)]
  expect nearest(found, 700.0, -130.0) == found[3].move
}

test "a pair of leaves has one spot on a joint, and not two" {
  expect for_tool(Sill([seedling(:dot)], :noon), :dot, :tile(:pair)).size == 1
}

test "a tile is first tried on the side that won't topple its pot" {
  leaning_left = Sill([plant_with(:dot, :left, [:swoon, :swoon])], :afternoon)
  expect suggested(leaning_left, :dot, :tile(:knee))?.deed is some(:grow(_, _, :right))
}

test "every legal move can be aimed at, by just one spot that adds or cuts the same pieces" {
  set_time_limit(120s)
  for played in self_play(each(0..4)) {
    :turn(side) = played.stage() else continue
    for move in played.seat(side).moves() {
      found = for_tool(played.sill, move.pot, move.tool())
      expect found.count(spot => {
        spot.move.pieces().all(piece => move.pieces().has(piece))
          and played.sill.cuttings(spot.move) == played.sill.cuttings(move)
      }) == 1
    }
  }
}

test "each cut has its own spot, even where stems cross or slip behind a leaf" {
  dot = plant_with(:dot, :right, [:post, :knee, :post])
    .with_pieces(tiles.Tile.mitten.pieces(at(9, 3), :left))
    .with_pieces([tiles.Piece { part: :shoot, build: :sturdy, from: at(8, 3), at: at(9, 2) }])
  board = Sill([dot], :noon)
  found = for_tool(board, :dot, :shears)
  expect found.size == 10 and board.cuts(:dot).size == 10
  for spot in found { expect nearest(found, F64(spot.x), F64(spot.y)) == spot.move }
}

test "the shears are first tried on a cut that won't topple the pot, though a higher one would" {
  // The top leaf is the only piece on the left, and holds the strain down to 24.
  dot = plant_with(:dot, :right, [:stub, :stub, :stub, :stub, :stub])
    .with_pieces(tiles.Tile.reach.pieces(at(8, 1), :right))
    .with_pieces(tiles.Tile.reach.pieces(at(8, 2), :right))
    .with_pieces(tiles.Tile.post.pieces(at(8, 6), :left))
  board = Sill([dot], :noon)
  highest = for_tool(board, :dot, :shears).last() else panic("no cut")
  expect not board.after_move(highest.move).has(:dot)
  expect suggested(board, :dot, :shears) is some(move) and board.after_move(move).has(:dot)
}
