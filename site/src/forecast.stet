// Says in words what the tile or the cut that you're aiming would do.
import ./aiming
import ./news
import ./plant { Side, strain_limit }
import ./preview { Effect }
import ./prospect { Bloom }
import ./session
import ./sill { Move }
import ./strain { with_arrow }

fn sugar_changes(effects: [Effect]) -> Text {
  changed = effects.filter(effect => effect.sugar != 0)
  if changed.is_empty() { return "no change" }
  changed.map(effect => "{effect.pot.label} {signed(effect.sugar)}").join(", ")
}

fn signed(number: Int) -> Text {
  if number < 0 { "−{-number}" } else { "+{number}" }
}

table result_words(winner: Side?) -> Str {
  some(:you)      => "and you would win!"
  some(:computer) => "and the computer would win."
  none            => "in a draw."
}

pub view BloomLine(bloom: Bloom, is_in_doubt: Bool) {
  <p class="bloom" class.won={bloom.winner == :you}>
    if is_in_doubt { "As things stand, " }
    "{news.names(bloom.flowers.map(plant => plant.pot))} would bloom, {result_words(bloom.winner)}"
  </p>
}

pub view Forecast(move: Move) {
  standing = session.board.plant(move.pot) else return
  pull = aiming.strain_on(move.applied_to(standing))
  next_strain = if pull.next is some(next) { ", {with_arrow(next)} next" } else { "" }
  effects = preview.effects(session.board, move)
  sugar = if aiming.prospect.ends_before_harvest() {
    "none. You would lose first."
  } else {
    sugar_changes(effects)
  }

  smothered = effects.filter(effect => effect.is_smothered).map(effect => effect.pot)
  is_in_doubt = aiming.prospect.is_in_doubt()

  <p><b>"Sugar this round: "</b>{sugar}</p>
  <p><b>"Strain: "</b>"{with_arrow(pull.now)} now{next_strain} (limit {strain_limit})"</p>
  if pull.danger() == :toppling {
    <p class="peril">"{move.pot.label} would topple at once!"</p>
  }
  if aiming.prospect.bloom() is some(bloom) {
    <BloomLine bloom={bloom} is_in_doubt={is_in_doubt}/>
  }
  match pull.danger() {
    :toppling => {}
    :doomed => <p class="peril">
      "{move.pot.label} would topple when the sun moves"
      if is_in_doubt { ", if nobody blooms first." } else { "!" }
    </p>
    :steady | :trembling => if not smothered.is_empty()
        and not prospect.ends_before_next_round(session.current.game, move) {
      <p class="leggy">"{news.names(smothered)} would be shaded, and go leggy."</p>
    }
  }
}
