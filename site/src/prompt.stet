// Says what's happening, and what to do next.
import ./aiming
import ./forecast { Forecast }
import ./session

pub view Prompt() {
  <div class="prompt" role="status">
    if aiming.aim is some(move) {
      <h2>"Aim in the window"</h2>
      <Forecast move={move}/>
    } else if session.is_your_turn {
      <h2>"Your turn: pick a tile"</h2>
    }
  </div>
}
