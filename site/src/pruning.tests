import ./fixtures { at, plant_with, self_play }

test "any piece can be chosen but the seedling's four" {
  dot = plant_with(:dot, :right, [:swoon, :swoon])
  expect choices(dot) == dot.pieces[4..] and choices(dot).size == 8
  expect choices(seedling(:pip)).is_empty()
}

test "a length of stalk takes all that's above it, and leaves a newer shoot that's below it" {
  lower = tiles.Tile.reach.pieces(at(8, 1), :left)
  upper = tiles.Tile.sprig.pieces(at(10, 5), :left)
  dot = plant_with(:dot, :right, [:swoon, :swoon])
  pruned = cut(dot.pieces + lower + upper, dot.pieces[8])
  expect pruned.kept == dot.pieces[..8] + lower
  expect pruned.cuttings == dot.pieces[8..] + upper
}

test "a leaf and a stem that share a square are separate choices" {
  dot = plant_with(:dot, :right, [:post, :knee])
  [_, post_leaf, knee, knee_leaf] = choices(dot) else panic("not four choices")
  expect post_leaf.at == knee.at and dot.lean(:noon) == 4

  (at_leaf, at_stem) = (cut(dot.pieces, post_leaf), cut(dot.pieces, knee))
  expect at_leaf.cuttings == [post_leaf] and at_stem.cuttings == [knee, knee_leaf]
  expect Plant { ..dot, pieces: at_leaf.kept }.lean(:noon) == 3
  expect Plant { ..dot, pieces: at_stem.kept }.lean(:noon) == 1
}

// The slow way: follow the piece down to the soil, and see whether that passes the cut.
fn hangs_on(piece: Piece, chosen: Piece, plant: Plant) -> Bool {
  if piece == chosen { return true }
  if piece.from == plant.pot.soil() { return false }
  [below] = plant.pieces.filter(other => other.at == piece.from and other.part is :stalk | :shoot)
    else panic("it isn't on just one stem")
  hangs_on(below, chosen, plant)
}

test "in real games, every cut takes just what hangs on it, and the bud tops what's left" {
  set_time_limit(120s)
  for played in self_play(each(0..6)).filter(position => position.stage() == :harvest) {
    for whole in played.sill.plants {
      expect choices(whole) == whole.pieces[4..]
      for chosen in choices(whole) {
        pruned = cut(whole.pieces, chosen)
        expect pruned.cuttings == whole.pieces.filter(piece => hangs_on(piece, chosen, whole))
        expect pruned.kept == whole.pieces.filter(piece => not hangs_on(piece, chosen, whole))
        expect pruned.kept[..4] == seedling(whole.pot).pieces
        top = pruned.kept.filter(piece => piece.part == :stalk).max_by(piece => piece.at.row)
        expect top?.at == Plant { ..whole, pieces: pruned.kept }.tip()
      }
    }
  }
}
