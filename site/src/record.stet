// Your results against each level, which all of a browser's tabs share.
import json { Json }
import storage
import ./computer { Level }

// A game keeps its id in every copy of it, such as a duplicated tab has.
pub type GameId = Text

// The totals also take in games that ended before there were ids.
pub data Score is Json { won: Int = 0, played: Int = 0, counted: Set<GameId> = Set() }

fn Score.count(edit self, id: GameId, is_win: Bool) {
  spec is_new = not old @counted.has(id)
  claim @played == old @played + (if is_new { 1 } else { 0 })
  claim @won == old @won + (if is_new and is_win { 1 } else { 0 })

  // No game is forgotten, so none can count again.
  claim every other: GameId {
    @counted.has(other) == (other == id or old @counted.has(other))
  }

  if not @counted.add(id) { return }
  @played += 1
  if is_win { @won += 1 }
}

live scores = storage.slot("scores", Map<Level, Score>())

pub fn against(level: Level) -> Score { @scores.value.get(level) else Score {} }

pub fn add(id: GameId, level: Level, is_win: Bool) {
  @scores.change(all => all.get_or_insert(level, Score {}).count(id, is_win))
}
