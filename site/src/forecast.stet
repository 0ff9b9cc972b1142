// Puts what's about to happen into words: a move's effects, a bloom, a fall and a peek.
import ./game { Game }
import ./news
import ./plant { Side, strain_limit }
import ./preview { Effect }
import ./prospect { Prospect }
import ./sill { Move }
import ./strain { Strain, with_arrow }
import ./sun { Sun }

pub type Line =
  | figure(label: Text, words: Text)
  | peril(Text)
  | bloom(words: Text, is_your_win: Bool)
  | leggy(Text)

// `ahead` is the game's prospect with this move.
pub fn of_move(game: Game, move: Move, ahead: Prospect) -> List<Line> {
  standing = game.sill.plant(move.pot) else return []
  pull = ahead.strain_on(move.applied_to(standing), game.sill.sun)
  effects = preview.effects(game.sill, move)
  sugar = if ahead.ends_before_harvest() {
    "none. You would lose first."
  } else {
    sugar_changes(effects)
  }

  var lines: List<Line> = [
    :figure("Sugar this round: ", sugar),
    :figure("Strain: ", strain_figures(pull)),
  ]
  if pull.danger() == :toppling { lines.push(:peril("{move.pot.label} would topple at once!")) }
  if of_bloom(ahead) is some(line) { lines.push(line) }

  // A warning of the plant's own fall takes the place of the line on going leggy.
  smothered = effects.filter(effect => effect.is_smothered).map(effect => effect.pot)
  match pull.danger() {
    :toppling => {}
    :doomed => {
      close = if ahead.is_in_doubt() { ", if nobody blooms first." } else { "!" }
      lines.push(:peril("{move.pot.label} would topple when the sun moves{close}"))
    }
    :steady | :trembling => if not smothered.is_empty()
        and not prospect.ends_before_next_round(game, move) {
      lines.push(:leggy("{news.names(smothered)} would be shaded, and go leggy."))
    }
  }

  lines
}

fn sugar_changes(effects: [Effect]) -> Text {
  changed = effects.filter(effect => effect.sugar != 0)
  if changed.is_empty() { return "no change" }
  changed.map(effect => "{effect.pot.label} {signed(effect.sugar)}").join(", ")
}

fn signed(number: Int) -> Text {
  if number < 0 { "−{-number}" } else { "+{number}" }
}

fn strain_figures(pull: Strain) -> Text {
  next_figure = if pull.next is some(next) { ", {with_arrow(next)} next" } else { "" }
  "{with_arrow(pull.now)} now{next_figure} (limit {strain_limit})"
}

pub fn of_bloom(ahead: Prospect) -> Line? {
  bloom = try ahead.bloom()
  opening = if ahead.is_in_doubt() { "As things stand, " } else { "" }
  flowers = news.names(bloom.flowers.map(plant => plant.pot))
  :bloom(
    "{opening}{flowers} would bloom, {result_words(bloom.winner)}",
    is_your_win: bloom.winner == :you,
  )
}

table result_words(winner: Side?) -> Str {
  some(:you)      => "and you would win!"
  some(:computer) => "and the computer would win."
  none            => "in a draw."
}

// For the tag of a plant that the window shows as toppling, now or in a peek.
pub fn of_toppling(pull: Strain, ahead: Prospect) -> Str {
  if pull.danger() == :doomed and ahead.is_in_doubt() {
    "Topples if nobody blooms first"
  } else {
    "Topples!"
  }
}

// What a peek at the next sun finds.
pub type Peek = next_round | next_round_in_doubt | last_fall | last_fall_in_doubt | no_next_round

// `awaits_harvest` is about the sill that the peek shows.
pub fn of_peek(ahead: Prospect, awaits_harvest: Bool) -> Peek {
  if ahead.ends_before_sun_moves() { return :no_next_round }
  if not awaits_harvest {
    return if ahead.is_in_doubt() { :last_fall_in_doubt } else { :last_fall }
  }

  if ahead.is_in_doubt() { :next_round_in_doubt } else { :next_round }
}

pub fn Peek.words(self, sun: Sun) -> Text {
  match self {
    :next_round => "A peek at next round: {sun.name}"
    :next_round_in_doubt => "A peek at next round: {sun.name}, if nobody blooms first"
    :last_fall => "As things stand, the next sun ends the game"
    :last_fall_in_doubt => "The next sun would end the game, if nobody blooms first"
    :no_next_round => "No next round: the game would end first"
  }
}
