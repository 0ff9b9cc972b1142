import random
import ./fixtures {
  at, game_at, plant_with, same_luck, with_cut_spent, with_dot_leaning, with_no_room,
}
import ./plant { seedling }
import ./sill { cutting, growing }

// Plays the first move on offer until the round's turns are over, and returns who moved.
fn play_turns(edit game: Game) -> List<Side> {
  var order = List<Side>()
  while game.stage() is :turn(side) {
    expect game.play(side, game.seat(side).moves()[0])
    order.push(side)
  }

  order
}

test "each player grows two plants a round, and they take it in turns to go first" {
  var game = Game(opening(), same_luck(0, 0))
  expect play_turns(edit game) == [:you, :computer, :you, :computer]
  expect game.sill.plants.map(grown => grown.pieces.size) == [6, 6, 6, 6, 4, 4]
  game.harvest()
  game.step_sun(same_luck(0, 0))
  expect game.round == 2 and game.sill.sun == :morning
  expect play_turns(edit game) == [:computer, :you, :computer, :you]
}

test "a move is refused out of turn, on a rival's plant, or with a tile that isn't held" {
  var game = Game(opening(), same_luck(0, 0))
  on_spike = growing(:spike, :stub, at(5, 1), :left)
  expect not game.play(:computer, on_spike)
  expect not game.play(:you, on_spike)
  expect not game.play(:you, growing(:dot, :bolt, at(8, 1), :left))
  expect game.play(:you, growing(:dot, :stub, at(8, 1), :left))
  expect game.play(:computer, on_spike)
}

test "a smothered plant draws spindly tiles, whoever owns it" {
  plants = [
    plant_with(:spike, :right, [:knee]),
    seedling(:dot),
    plant_with(:bea, :right, [:knee]),
    seedling(:lurch),
  ]

  var game = Game { ..Game(Sill(plants, :noon), same_luck(0, 0)), turns_taken: 4 }
  game.harvest()
  game.step_sun(same_luck(1, 2))
  expect game.your_hand == [
    Draw { pot: :dot, stem: :swoon, leaf: :lunge },
    Draw { pot: :bea, stem: :post, leaf: :mitten },
  ]
  expect game.computer_hand == [
    Draw { pot: :spike, stem: :post, leaf: :mitten },
    Draw { pot: :lurch, stem: :swoon, leaf: :lunge },
  ]
}

test "a player with one pot left misses their second turn" {
  var game = Game(Sill([seedling(:pip), seedling(:vera), seedling(:lurch)], :noon), same_luck(0, 0))
  expect play_turns(edit game) == [:you, :computer, :computer]
}

test "no turn is missed once a tile or the sun has toppled a last pot" {
  var by_tile = Game(
    Sill([plant_with(:dot, :right, [:swoon, :swoon]), seedling(:lurch)], :noon),
    same_luck(2, 0),
  )
  var by_sun = Game { ..by_tile, round: 2, turns_taken: 4, is_harvested: true }
  by_tile.computer_hand = []
  expect by_tile.play(:you, growing(:dot, :knee, at(12, 7), :right))
  expect by_tile.turns_taken == 4 and by_tile.sides_skipped(1).is_empty()
  by_sun.step_sun(same_luck(0, 0))
  expect by_sun.turns_taken == 1 and by_sun.sides_skipped(0).is_empty()
}

test "a game of random moves ends, and never puts two leaves or two stems in a square" {
  var rng = random.new(each(0..40))
  var game = Game(opening(), hand.roll_luck(edit rng))
  loop {
    expect game.round < 40
    match game.stage() {
      :turn(side) => expect game.play(side, rng.choice(game.seat(side).moves()) else panic("stuck"))
      :harvest => game.harvest()
      :sun_step => game.step_sun(hand.roll_luck(edit rng))
      :over(_) => return
    }

    pieces = game.sill.plants.flat_map(grown => grown.pieces)
    expect Set.of(pieces.map(piece => (piece.at, piece.part == :leaf))).size == pieces.size
  }
}

test "a cut uses the turn, that plant's tiles, and its player's one cut of the game" {
  plants = with_dot_leaning(0, 0) + [plant_with(:bea, :left, [:post])]
  var game = game_at(:noon, plants)
  expect game.play(:you, cutting(:dot, plants[1].pieces[11]))
  expect game.stage() == :harvest and game.your_hand.map(drawn => drawn.pot) == [:pip, :bea]
  game.harvest()
  game.step_sun(same_luck(0, 0))
  on_bea = cutting(:bea, plants[4].pieces[5])
  expect game.stage() == :turn(:you) and game.sill.allows(on_bea)
  expect not game.play(:you, on_bea)
  expect game.seat(:you).cuts().is_empty() and game.seat(:computer).has_cut
}

test "a cut is refused out of turn, on a rival's plant, or on one that has grown this round" {
  (dot, vera) = (plant_with(:dot, :left, [:post]), plant_with(:vera, :right, [:post]))
  var game = game_at(:noon, [seedling(:pip), dot, vera], turn: 1, round: 1)
  expect not game.play(:computer, cutting(:vera, vera.pieces[5]))
  expect not game.play(:you, cutting(:vera, vera.pieces[5]))
  expect game.play(:you, growing(:dot, :knee, at(8, 2), :right))
  expect game.play(:computer, cutting(:vera, vera.pieces[5]))
  expect game.stage() == :turn(:you)
  expect not game.play(:you, cutting(:dot, dot.pieces[5]))
}

test "a player may pass only on a turn when they could prune and not grow" {
  var stuck = with_no_room(turn: 2)
  before = copy stuck
  expect not stuck.pass(:computer)
  expect stuck.pass(:you)
  expect stuck == Game { ..before, turns_taken: 2 }
  expect not stuck.pass(:you)

  var free = game_at(:noon, with_dot_leaning(0, 0))
  expect not free.pass(:you)
}

test "when no tile fits, the turn is missed only if the cut is spent" {
  is_spent = each(false, true)
  var game = with_no_room(turn: 3)
  if is_spent { game = with_cut_spent(game, :you) }
  expect game.play(:computer, game.seat(:computer).moves()[0])
  expect game.stage() == (if is_spent { :harvest } else { :turn(:you) })
}
