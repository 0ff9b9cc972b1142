// Your results against each level, which all of a browser's tabs share.
import json { Json }
import storage
import ./computer { Level }

pub data Score is Json { won: Int = 0, played: Int = 0 }

live scores = storage.slot("scores", Map<Level, Score>())

pub fn against(level: Level) -> Score { @scores.value.get(level) else Score {} }

pub fn add(level: Level, is_win: Bool) {
  @scores.change(all => {
    edit score = all.get_or_insert(level, Score {})
    score.played += 1
    if is_win { score.won += 1 }
  })
}
