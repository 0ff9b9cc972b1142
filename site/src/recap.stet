// The news that's showing, and the move that it last told of. news.stet has the words.
import ./game { Game }
import ./news
import ./sill { Move }

// What has happened since your last turn, or since the sun's step if that came later.
pub var lines = List<Text>()
pub var last_move: Move? = none

pub fn tell_move(before: Game, move: Move, after: Game) {
  @last_move = move
  tell_turn(before, news.of_move(before.sill, move), after)
}

pub fn tell_pass(before: Game, after: Game) {
  @last_move = none
  tell_turn(before, news.of_pass(before.side_at(before.turns_taken)), after)
}

pub fn tell_sun_step(before: Game, after: Game) {
  @last_move = none
  @lines = news.of_sun_step(before.sill, after.seat(:you))
  tell_missed_turns(after, 0)
}

pub fn clear() {
  @lines.clear()
  @last_move = none
}

fn tell_turn(before: Game, line: Str, after: Game) {
  if before.side_at(before.turns_taken) == :you { @lines.clear() }
  @lines.push(line)
  tell_missed_turns(after, before.turns_taken + 1)
}

// The rules skip a blocked turn at once, so it takes a word to explain where it went.
fn tell_missed_turns(after: Game, expected_turn: Int) {
  for side in after.sides_skipped(expected_turn) { @lines.push(news.of_missed_turn(side)) }
}
