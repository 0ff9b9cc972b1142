// Says in words what the tile that you're holding would do, and has the buttons to place it.
import icons { Icon }
import ./aiming
import ./news
import ./plant { strain_limit }
import ./preview { Effect }
import ./session
import ./sill { Move }
import ./strain { Strain, with_arrow }

fn sugar_changes(effects: [Effect]) -> Text {
  changed = effects.filter(effect => effect.sugar != 0)
  if changed.is_empty() { return "no change" }
  changed.map(effect => "{effect.pot.label} {signed(effect.sugar)}").join(", ")
}

fn signed(number: Int) -> Text {
  if number < 0 { "−{-number}" } else { "+{number}" }
}

pub view Forecast(move: Move) {
  grower = session.board.plant(move.pot) else return
  pull = Strain(move.applied_to(grower), session.board.sun)
  effects = preview.effects(session.board, move)
  smothered = effects.filter(effect => effect.is_smothered).map(effect => effect.pot)

  <p><b>"Sugar this round: "</b>{sugar_changes(effects)}</p>
  <p>
    <b>"Strain: "</b>
    "{with_arrow(pull.now)} now, {with_arrow(pull.next)} next (limit {strain_limit})"
  </p>
  match pull.danger() {
    :toppling => <p class="peril">"{move.pot.label} would topple at once!"</p>
    :doomed => <p class="peril">"{move.pot.label} would topple when the sun moves!"</p>
    :steady | :trembling => if not smothered.is_empty() {
      <p class="leggy">"{news.names(smothered)} would be shaded, and go leggy."</p>
    }
  }
}

pub view PlacingButtons() {
  <div class="placing">
    <button
      class="icon"
      aria-label="Previous spot"
      disabled={aiming.options.size < 2}
      on.click={aiming.step(-1)}
    >
      <Icon name={icons.chevron_left}/>
    </button>
    <button
      class="icon"
      aria-label="Next spot"
      disabled={aiming.options.size < 2}
      on.click={aiming.step(1)}
    >
      <Icon name={icons.chevron_right}/>
    </button>
    <button id="grow" class="primary" disabled={aiming.aim is none} on.click={aiming.commit()}>
      "Grow"
    </button>
    <button
      aria-pressed={aiming.is_peeking}
      disabled={not session.is_your_turn}
      on.click={aiming.toggle_peek()}
    >
      <Icon name={icons.eye}/>
      "Next sun"
    </button>
  </div>
}
