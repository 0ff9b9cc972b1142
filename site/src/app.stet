import icons { Icon }
import widgets/dialog
import widgets/tooltips
import ./computer { Level }
import ./ending { Opponents }
import ./game { Game }
import ./hand
import ./help { Help, Reminders }
import ./keyboard
import ./pace
import ./prompt { Prompt, RoundLine }
import ./scene { Scene }
import ./session
import ./sound
import ./spotlight
import ./tags { Tags }
import ./tray { Tray }
import ./turn_buttons { TurnButtons }

// Every move or pass that's made for the computer is what it chooses from its own seat alone.
claim before Game.play(position, side, move) {
  side == :you or any level: Level { computer.choose(position.seat(:computer), level) == move }
}

claim before Game.pass(position, side) {
  side == :you or any level: Level { computer.choose(position.seat(:computer), level) is none }
}

// Both players' tiles always come from fair rolls.
claim before Game.new(_, luck) { hand.roll_luck returned luck }
claim before Game.step_sun(_, luck) { hand.roll_luck returned luck }

var is_restarting = false

// Any change to the game drops the step that was waiting, and begins the wait for the next.
task keep_pace {
  restart on session.current

  await pace.take_next_step()
}

view Page() {
  <main
    class="light"
    on.keydown={
      spotlight.hear_key(event)
      keyboard.press(event)
    }
    on.mousedown={spotlight.hear_press_elsewhere()}
  >
    <Header/>
    <div class="window"><Scene/><Tags/></div>
    <div class="controls">
      <RoundLine/>
      <Prompt/>
      if session.stage is :over(_) {
        <h2>"Sow another sill?"</h2>
        <Opponents/>
      } else {
        <Tray/>
        <TurnButtons/>
        <Reminders/>
      }
    </div>
    if @is_restarting { <NewGame on.close={@is_restarting = false}/> }
    <Help/>
    <tooltips.Tooltips/>
  </main>
}

view Header() {
  <header>
    <h1>"Leggy " <span>"on the Windowsill"</span></h1>
    <HeaderButton label={if sound.is_on { "Mute" } else { "Unmute" }} on.press={sound.toggle()}>
      <Icon name={if sound.is_on { icons.volume_2 } else { icons.volume_x }}/>
    </HeaderButton>
    <HeaderButton label="New game" on.press={@is_restarting = true}>
      <Icon name={icons.rotate_ccw}/>
    </HeaderButton>
    <HeaderButton label="How to play" on.press={help.open()}>
      <Icon name={icons.circle_question_mark}/>
    </HeaderButton>
  </header>
}

view HeaderButton(label: Str, on.press, children: view()) {
  <button class="ghost icon" aria-label={label} data-tip={label} on.click={on.press()}>
    children()
  </button>
}

view NewGame(on.close) {
  <dialog.Dialog aria-label="Choose an opponent" on.close={on.close()}>
    <div class="stack">
      <h2>"Clear the sill, and play against…"</h2>
      <Opponents on.start={on.close()}/>
      <button autofocus on.click={on.close()}>
        "Back to this game with {session.current.level.label}"
      </button>
    </div>
  </dialog.Dialog>
}
