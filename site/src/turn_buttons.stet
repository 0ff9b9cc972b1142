// The row of buttons under your hand, which pass, aim, make the move and peek.
import icons { Icon }
import ./aiming
import ./session

pub view TurnButtons() {
  <div class="turn-buttons">
    // It keeps clear of where Grow was, so that a double click on that can't pass the next turn.
    if session.may_pass {
      <button id="pass" disabled={aiming.pass.running} on.click={aiming.pass()}>"Pass"</button>
    }
    <button
      class="icon"
      aria-label="Previous spot"
      disabled={aiming.options.size < 2}
      on.click={aiming.step(-1)}
    >
      <Icon name={icons.chevron_left}/>
    </button>
    <button
      class="icon"
      aria-label="Next spot"
      disabled={aiming.options.size < 2}
      on.click={aiming.step(1)}
    >
      <Icon name={icons.chevron_right}/>
    </button>
    <button id="grow" class="primary" disabled={aiming.aim is none} on.click={aiming.commit()}>
      if aiming.is_cutting { "Cut" } else { "Grow" }
    </button>
    <button
      aria-pressed={aiming.is_peeking}
      disabled={not session.is_your_turn}
      on.click={aiming.toggle_peek()}
    >
      <Icon name={icons.eye}/>
      "Next sun"
    </button>
  </div>
}
