import ./fixtures { at, plant_with }

test "any piece can be chosen but the seedling's four" {
  dot = plant_with(:dot, :right, [:swoon, :swoon])
  expect choices(dot) == dot.pieces[4..] and choices(dot).size == 8
  expect choices(seedling(:pip)).is_empty()
}

test "a length of stalk takes all that's above it, and leaves a newer shoot that's below it" {
  lower = tiles.Tile.reach.pieces(at(8, 1), :left)
  upper = tiles.Tile.sprig.pieces(at(10, 5), :left)
  dot = plant_with(:dot, :right, [:swoon, :swoon])
  pruned = cut(dot.pieces + lower + upper, dot.pieces[8])
  expect pruned.kept == dot.pieces[..8] + lower
  expect pruned.cuttings == dot.pieces[8..] + upper
}

test "a leaf and a stem that share a square are separate choices" {
  dot = plant_with(:dot, :right, [:post, :knee])
  [_, post_leaf, knee, knee_leaf] = choices(dot) else panic("not four choices")
  expect post_leaf.at == knee.at and dot.lean(:noon) == 4

  (at_leaf, at_stem) = (cut(dot.pieces, post_leaf), cut(dot.pieces, knee))
  expect at_leaf.cuttings == [post_leaf] and at_stem.cuttings == [knee, knee_leaf]
  expect Plant { ..dot, pieces: at_leaf.kept }.lean(:noon) == 3
  expect Plant { ..dot, pieces: at_stem.kept }.lean(:noon) == 1
}
