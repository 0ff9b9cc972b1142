import ./fixtures { at, plant_with }
import ./plant { seedling }

// Spike's third leaf is at (7, 2), just above Dot's left leaf.
fn neighbors(sun: Sun) -> Sill {
  Sill([plant_with(:spike, :right, [:knee]), seedling(:dot)], sun)
}

test "each lit leaf stores one sugar, and a shaded one stores none" {
  expect neighbors(:noon).after_harvest().plants.map(plant => plant.sugar) == [3, 1]
  expect neighbors(:evening).after_harvest().plants.map(plant => plant.sugar) == [2, 2]
}

test "a leaf is starved while it's wholly in the shade" {
  expect neighbors(:noon).starved_leaves() == [at(7, 1)]
  expect neighbors(:morning).starved_leaves() == []
  expect neighbors(:evening).starved_leaves() == [at(6, 1)]
  expect Sill([], :noon).starved_leaves() == []
}

test "a plant with just half of its leaves lit counts as shaded" {
  expect neighbors(:noon).earned_build(seedling(:dot)) == :spindly
  expect neighbors(:dawn).earned_build(seedling(:dot)) == :sturdy
  expect neighbors(:evening).earned_build(neighbors(:evening).plants[0]) == :sturdy
}

test "a stem can pass behind a leaf, but not through a stem" {
  expect neighbors(:noon).allows(growing(:dot, :crane, at(8, 1), :left))
  expect not neighbors(:noon).allows(growing(:dot, :reach, at(8, 1), :left))
}

test "a leaf needs an empty square inside the window" {
  expect neighbors(:noon).moves(:dot, :pair).is_empty()
  expect neighbors(:noon).moves(:dot, :knee) == [growing(:dot, :knee, at(8, 1), :right)]
  expect Sill([seedling(:pip)], :noon).moves(:pip, :swoon)
    == [growing(:pip, :swoon, at(2, 1), :right)]
}

test "a tile can't grow in thin air, or on a plant that has fallen" {
  expect not neighbors(:noon).allows(growing(:dot, :post, at(8, 5), :left))
  expect neighbors(:noon).moves(:pip, :post).is_empty()
}

test "a plant that reaches too far topples, and takes its shadows with it" {
  before = Sill([seedling(:spike), plant_with(:dot, :right, [:swoon, :swoon])], :noon)
  after = before.after_move(growing(:dot, :knee, at(12, 7), :right))
  expect before.shadows().size == 6
  expect after.plants == [seedling(:spike)] and after.shadows().size == 2
}

test "the sun can pull a leggy plant over as it moves" {
  noon = Sill([plant_with(:dot, :right, [:swoon, :swoon])], :morning).under_next_sun()
  expect noon.sun == :noon and noon.has(:dot)
  expect not noon.under_next_sun().has(:dot)
}

test "a pruned plant keeps its sugar, and grows on from the top of the stalk that's left" {
  dot = plant_with(:dot, :right, [:swoon, :swoon], sugar: 12)
  (before, move) = (Sill([seedling(:pip), dot], :noon), cutting(:dot, dot.pieces[8]))
  expect before.cuttings(move).map(piece => piece.part) == [:stalk, :stalk, :stalk, :leaf]
  after = before.after_move(move)
  expect after.plants == [seedling(:pip), plant_with(:dot, :right, [:swoon], sugar: 12)]
  expect after.after_move(growing(:dot, :swoon, at(10, 4), :right)) == before
}

test "a cut is refused on a seedling's piece, another plant's piece, or a fallen plant" {
  spike = neighbors(:noon).plants[0]
  expect spike.pieces.map(piece => neighbors(:noon).allows(cutting(:spike, piece)))
    == [false, false, false, false, true, true]
  for pot in [Pot.dot, Pot.pip] {
    expect not neighbors(:noon).allows(cutting(pot, spike.pieces[4]))
    expect neighbors(:noon).cuts(pot).is_empty()
  }
}
