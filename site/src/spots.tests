import ./fixtures { plant_with, self_play }
import ./plant { seedling }

test "spots run clockwise round the plant" {
  found = for_tile(Sill([plant_with(:dot, :left, [:post])], :noon), :dot, :reach)
  expect found.map(spot => (spot.x, spot.y))
    == [(216, -48), (216, -96), (216, -144), (600, -144), (600, -96), (600, -48)]
  expect nearest(found, 700.0, -130.0) == found[3].move
}

test "a pair of leaves has one spot on a joint, and not two" {
  expect for_tile(Sill([seedling(:dot)], :noon), :dot, :pair).size == 1
}

test "a tile is first tried on the side that won't topple its pot" {
  leaning_left = Sill([plant_with(:dot, :left, [:swoon, :swoon])], :afternoon)
  expect suggested(leaning_left, :dot, :knee)?.facing == :right
}

test "every legal move can be aimed at, by just one spot that adds the same pieces" {
  set_time_limit(120s)
  for played in self_play(each(0..4)) {
    :turn(side) = played.stage() else continue
    for move in played.seat(side).moves() {
      found = for_tile(played.sill, move.pot, move.tile)
      expect found.count(spot => spot.move.pieces().all(piece => move.pieces().has(piece))) == 1
    }
  }
}
