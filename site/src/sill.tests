import ./fixtures { at, plant_with }
import ./plant { seedling }

// Spike's third leaf is at (7, 2), just above Dot's left leaf.
fn neighbors(sun: Sun) -> Sill {
  Sill([plant_with(:spike, :right, [:knee]), seedling(:dot)], sun)
}

test "each lit leaf stores one sugar, and a shaded one stores none" {
  expect neighbors(:noon).after_harvest().plants.map(plant => plant.sugar) == [3, 1]
  expect neighbors(:evening).after_harvest().plants.map(plant => plant.sugar) == [2, 2]
}

test "a plant with just half of its leaves lit counts as shaded" {
  expect neighbors(:noon).earned_build(seedling(:dot)) == :spindly
  expect neighbors(:dawn).earned_build(seedling(:dot)) == :sturdy
  expect neighbors(:evening).earned_build(neighbors(:evening).plants[0]) == :sturdy
}

test "a stem can pass behind a leaf, but not through a stem" {
  expect neighbors(:noon).allows(Move { pot: :dot, tile: :crane, joint: at(8, 1), facing: :left })
  expect not neighbors(:noon)
    .allows(Move { pot: :dot, tile: :reach, joint: at(8, 1), facing: :left })
}

test "a leaf needs an empty square inside the window" {
  expect neighbors(:noon).moves(:dot, :pair).is_empty()
  expect neighbors(:noon).moves(:dot, :knee).map(move => move.facing) == [:right]
  expect Sill([seedling(:pip)], :noon).moves(:pip, :swoon).map(move => move.facing) == [:right]
}

test "a tile can't grow in thin air, or on a plant that has fallen" {
  expect not neighbors(:noon)
    .allows(Move { pot: :dot, tile: :post, joint: at(8, 5), facing: :left })
  expect neighbors(:noon).moves(:pip, :post).is_empty()
}

test "a plant that reaches too far topples, and takes its shadows with it" {
  before = Sill([seedling(:spike), plant_with(:dot, :right, [:swoon, :swoon])], :noon)
  after = before.after_move(Move { pot: :dot, tile: :knee, joint: at(12, 7), facing: :right })
  expect before.shadows().size == 6
  expect after.plants == [seedling(:spike)] and after.shadows().size == 2
}

test "the sun can pull a leggy plant over as it moves" {
  noon = Sill([plant_with(:dot, :right, [:swoon, :swoon])], :morning).under_next_sun()
  expect noon.sun == :noon and noon.has(:dot)
  expect not noon.under_next_sun().has(:dot)
}
