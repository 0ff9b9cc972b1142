// The steps that the game takes by itself, each after a pause in which you can see the last.
import ./computer
import ./session

const thinking_time = 1100ms

// The shadows have to swing back from a peek before the sugar is stored.
const settling_time = 900ms
const harvest_time = 1500ms

pub fn take_next_step() {
  match session.stage {
    :turn(:computer) => {
      await sleep(thinking_time)
      play_for_computer()
    }
    :harvest => {
      await sleep(settling_time)
      session.harvest()
    }
    :sun_step => {
      await sleep(harvest_time)
      session.step_sun()
    }
    :turn(:you) | :over(_) => {}
  }
}

fn play_for_computer() {
  match computer.choose(session.current.game.seat(:computer), session.current.level) {
    some(move) => session.play(:computer, move)
    none => session.pass(:computer)
  }
}
