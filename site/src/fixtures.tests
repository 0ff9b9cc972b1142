// Plants, draws and games for tests to start from.
import json
import random
import ./computer
import ./game { Game }
import ./grid { Cell }
import ./hand { Draw, Luck }
import ./plant { Plant, Pot, seedling }
import ./sill { Sill }
import ./tiles { Facing, Roll, Tile }

pub fn at(column: Int, row: Int) -> Cell { Cell { column, row } }

// A seedling with each of these tiles added at its tip in turn.
pub fn plant_with(pot: Pot, facing: Facing, added: [Tile], sugar: Int = 0) -> Plant {
  var grown = Plant { ..seedling(pot), sugar }
  for tile in added { grown = grown.with_pieces(tile.pieces(grown.tip(), facing)) }

  grown
}

pub fn same_luck(stem: Roll, leaf: Roll) -> Luck { Luck { stems: [stem; 6], leaves: [leaf; 6] } }

// Dot leans by 14. Its knee, facing left, makes that 19 in the morning and 25 at noon, and leaves
// it five lit leaves and Lurch one. Facing right, the knee topples it at once.
pub fn with_dot_leaning(dot_sugar: Int, lurch_sugar: Int) -> List<Plant> {
  [
    seedling(:pip),
    plant_with(:dot, :right, [:swoon, :swoon], sugar: dot_sugar),
    seedling(:vera),
    plant_with(:lurch, :right, [], sugar: lurch_sugar),
  ]
}

// That Dot, held up in the afternoon by a reach to the left, whose first length is piece 12.
pub fn with_counterweight() -> List<Plant> {
  var plants = with_dot_leaning(0, 0)
  plants[1] = plants[1].with_pieces(Tile.reach.pieces(at(8, 1), :left))
  plants
}

// By default round 2, in which the second and fourth turns are yours. Every plant holds a knee.
// A `turn` of 5 is the harvest.
pub fn morning_game(plants: [Plant], turn: Int = 4, round: Int = 2) -> Game {
  // Only the rules can set a Game's round and turn, so this edits a saved one.
  fresh = Game(Sill(plants, :morning), same_luck(2, 0))
  json.decode<Game>(
    json.encode(fresh).replace(
      "\"round\":1,\"turns_taken\":{fresh.turns_taken}",
      "\"round\":{round},\"turns_taken\":{turn - 1}",
    )
  )
}

// The same game, except that you hold these tiles.
pub fn with_your_hand(played: Game, held: List<Draw>) -> Game {
  field = `"your_hand":`
  json.decode<Game>(
    json.encode(played)
      .replace(field + json.encode(played.seat(:you).hand), field + json.encode(held))
  )
}

// Every position of a game in which the computer plays both sides.
pub fn self_play(seed: Int) -> List<Game> {
  var rng = random.new(seed)
  var played = Game(game.opening(), hand.roll_luck(edit rng))
  var positions = List<Game>()
  loop {
    positions.push(played)
    match played.stage() {
      :turn(side) => {
        move = computer.choose(played.seat(side), :wary) else panic("no move")
        _ = played.play(side, move)
      }
      :harvest => played.harvest()
      :sun_step => played.step_sun(hand.roll_luck(edit rng))
      :over(_) => return positions
    }
  }
}

// That game at your first turn in this round, or at its end if that's sooner.
pub fn played_until(round: Int, seed: Int) -> Game {
  self_play(seed).first_where(played => {
    played.stage() is :over(_) or (played.stage() == :turn(:you) and played.round >= round)
  }) else panic("the game never ended")
}
