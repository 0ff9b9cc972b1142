// The game that's being played, and the pace at which it moves on by itself.
import random
import storage
import ./computer
import ./game { Game }
import ./hand { Luck }
import ./sill { Move }

const thinking_time = 1100ms
const settling_time = 900ms
const harvest_time = 1500ms

// Each tab keeps a game of its own, so two tabs never both move for the computer.
live saved = storage.slot<Game?>("game", none, area: :tab)

var current = @saved.value else Game(game.opening(), fresh_luck())

pub live your_seat = @current.seat(:you)
pub live board = @current.sill
pub live round = @current.round
pub live stage = @current.stage()
pub live is_your_turn = @stage == :turn(:you)

fn fresh_luck() -> Luck {
  var rng = random.new(Random.below(1 << 48))
  hand.roll_luck(edit rng)
}

pub fn play(move: Move) { _ = @current.play(:you, move) }

task save {
  restart on @current

  @saved.set(@current)
}

task move_on {
  run while @stage is :turn(:computer) | :harvest | :sun_step

  loop {
    match @stage {
      :turn(:computer) => {
        await sleep(thinking_time)
        play_for_computer()
      }
      :harvest => {
        await sleep(settling_time)
        @current.harvest()
      }
      :sun_step => {
        await sleep(harvest_time)
        @current.step_sun(fresh_luck())
      }
      :turn(:you) | :over(_) => return
    }
  }
}

fn play_for_computer() {
  move = computer.choose(@current.seat(:computer), :hasty) else panic("a blocked turn is skipped")
  if not @current.play(:computer, move) { panic("the computer only chooses legal moves") }
}
