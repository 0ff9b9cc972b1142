// Plants, draws and games for tests to start from.
import random
import ./computer
import ./game { Game }
import ./grid { Cell }
import ./hand { Luck }
import ./plant { Plant, Pot, seedling }
import ./tiles { Facing, Roll, Tile }

pub fn at(column: Int, row: Int) -> Cell { Cell { column, row } }

// A seedling with each of these tiles added at its tip in turn.
pub fn plant_with(pot: Pot, facing: Facing, added: [Tile], sugar: Int = 0) -> Plant {
  var grown = Plant { ..seedling(pot), sugar }
  for tile in added { grown = grown.with_pieces(tile.pieces(grown.tip(), facing)) }

  grown
}

pub fn same_luck(stem: Roll, leaf: Roll) -> Luck { Luck { stems: [stem; 6], leaves: [leaf; 6] } }

// The computer plays both sides until your first turn in this round, or the end if that's sooner.
pub fn played_until(round: Int, seed: Int) -> Game {
  var rng = random.new(seed)
  var played = Game(game.opening(), hand.roll_luck(edit rng))
  loop {
    match played.stage() {
      :turn(:you) if played.round >= round => return played
      :turn(side) => {
        move = computer.choose(played.seat(side), :wary) else panic("no move")
        _ = played.play(side, move)
      }
      :harvest => played.harvest()
      :sun_step => played.step_sun(hand.roll_luck(edit rng))
      :over(_) => return played
    }
  }
}
