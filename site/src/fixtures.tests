// Plants, draws and games for tests to start from.
import json
import random
import ./computer
import ./game { Game }
import ./grid { Cell }
import ./hand { Draw, Luck }
import ./plant { Plant, Pot, Side, seedling }
import ./sill { Move, Sill }
import ./sun { Sun }
import ./tiles { Facing, Piece, Roll, Tile }

pub fn at(column: Int, row: Int) -> Cell { Cell { column, row } }

pub fn seedling_with_sugar(pot: Pot, sugar: Int) -> Plant { Plant { ..seedling(pot), sugar } }

// Seedlings with this much sugar. Alone on a sill, each has two lit leaves.
pub fn seedlings(sugars: [(Pot, Int)]) -> List<Plant> {
  sugars.map(((pot, sugar)) => seedling_with_sugar(pot, sugar))
}

// A seedling with each of these tiles added at its tip in turn.
pub fn plant_with(pot: Pot, facing: Facing, added: [Tile], sugar: Int = 0) -> Plant {
  var grown = seedling_with_sugar(pot, sugar)
  for tile in added { grown = grown.with_pieces(tile.pieces(grown.tip(), facing)) }

  grown
}

// A plant whose leaves fill every free square that it or its neighbor could grow into.
pub fn thicket(pot: Pot, neighbor: Pot) -> Plant {
  var grown = seedling(pot)
  spread = min(pot.column, 19 - pot.column)
  for column in (pot.column - spread)..=(pot.column + spread) {
    for row in 0..6 {
      cell = at(column, row)
      if (grown.pieces + seedling(neighbor).pieces).any(piece => piece.at == cell) { continue }
      grown.pieces.push(Piece { part: :leaf, build: :sturdy, from: at(pot.column, 1), at: cell })
    }
  }

  grown
}

pub fn same_luck(stem: Roll, leaf: Roll) -> Luck { Luck { stems: [stem; 6], leaves: [leaf; 6] } }

// Dot leans by 14. Its knee, facing left, makes that 19 in the morning and 25 at noon, and leaves
// it five lit leaves and Lurch one. Facing right, the knee topples it at once.
pub fn with_dot_leaning(dot_sugar: Int, lurch_sugar: Int) -> List<Plant> {
  [
    seedling(:pip),
    plant_with(:dot, :right, [:swoon, :swoon], sugar: dot_sugar),
    seedling(:vera),
    seedling_with_sugar(:lurch, lurch_sugar),
  ]
}

// That Dot, held up in the afternoon by a reach to the left, whose first length is piece 12.
pub fn with_counterweight() -> List<Plant> {
  var plants = with_dot_leaning(0, 0)
  plants[1] = plants[1].with_pieces(Tile.reach.pieces(at(8, 1), :left))
  plants
}

// By default round 2, in which the second and fourth turns are yours. Every plant holds a knee.
// A `turn` of 5 is the harvest.
pub fn morning_game(plants: [Plant], turn: Int = 4, round: Int = 2) -> Game {
  game_at(:morning, plants, turn: turn, round: round)
}

pub fn game_at(sun: Sun, plants: [Plant], turn: Int = 4, round: Int = 2) -> Game {
  // Only the rules can set a Game's round and turn, so this edits a saved one.
  fresh = Game(Sill(plants, sun), same_luck(2, 0))
  json.decode<Game>(
    json.encode(fresh).replace(
      "\"round\":1,\"turns_taken\":{fresh.turns_taken}",
      "\"round\":{round},\"turns_taken\":{turn - 1}",
    )
  )
}

// Dot is your only plant with tiles left, and neither fits: it's too tall for a crane, and a pair
// finds a leaf in its way at every joint.
pub fn with_no_room(turn: Int = 4) -> Game {
  dot = plant_with(:dot, :right, [:post; 8])
    .with_pieces([Piece { part: :leaf, build: :sturdy, from: at(8, 1), at: at(7, 2) }])
  with_hand(
    game_at(:noon, [seedling(:pip), dot, seedling(:vera), seedling(:lurch)], turn: turn),
    :you,
    [Draw { pot: :dot, stem: :crane, leaf: :pair }],
  )
}

// That Dot on the second turn, when the computer has grown its only plant and will miss the third.
pub fn with_two_turns_to_pass() -> Game {
  stuck = with_no_room()
  plants = stuck.sill.plants.filter(plant => plant.pot is :dot | :lurch)
  with_hand(with_hand(game_at(:noon, plants, turn: 2), :computer, []), :you, stuck.seat(:you).hand)
}

// The same game, except that this side holds these tiles.
pub fn with_hand(played: Game, side: Side, held: List<Draw>) -> Game {
  field = if side == :you { `"your_hand":` } else { `"computer_hand":` }
  json.decode<Game>(
    json.encode(played)
      .replace(field + json.encode(played.seat(side).hand), field + json.encode(held))
  )
}

// The same game, except that this side spent its cut in some earlier round.
pub fn with_cut_spent(played: Game, side: Side) -> Game {
  (owner, pot) = if side == :you { ("your", "bea") } else { ("computer", "spike") }
  hand_field = "\"{owner}_hand\":"
  json.decode<Game>(
    json.encode(played)
      .replace(",\"{owner}_cut\":null", "")
      .replace(hand_field, "\"{owner}_cut\":\{\"pot\":\"{pot}\",\"round\":0},{hand_field}")
  )
}

// Makes the move, or passes if there's none.
pub fn take_turn(edit played: Game, side: Side, choice: Move?) {
  is_accepted = if choice is some(move) { played.play(side, move) } else { played.pass(side) }
  if not is_accepted { panic("the turn was refused") }
}

// Every position of a game in which the computer plays both sides.
pub fn self_play(seed: Int) -> List<Game> {
  var rng = random.new(seed)
  var played = Game(game.opening(), hand.roll_luck(edit rng))
  var positions = List<Game>()
  loop {
    positions.push(played)
    match played.stage() {
      :turn(side) => take_turn(edit played, side, computer.choose(played.seat(side), :wary))
      :harvest => played.harvest()
      :sun_step => played.step_sun(hand.roll_luck(edit rng))
      :over(_) => return positions
    }
  }
}

// That game at your first turn in this round, or at its end if that's sooner.
pub fn played_until(round: Int, seed: Int) -> Game {
  self_play(seed).first_where(played => {
    played.stage() is :over(_) or (played.stage() == :turn(:you) and played.round >= round)
  }) else panic("the game never ended")
}
