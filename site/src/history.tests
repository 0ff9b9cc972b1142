// Copies of a game, such as Back, Forward and a duplicated tab bring up. test/history.mjs has the
// browser's own Back.
import json
import test_tabs { BrowserTab, css, open_blank_tab, wait }
import ./browsing { open_game, saved_game }
import ./computer { Level }
import ./fixtures { morning_game, self_play, with_dot_leaning }

with test_tabs

fn saved_text(tab: BrowserTab) -> Text { tab.stored(:tab, "game") else panic("no game was saved") }

// A page that's kept for Back doesn't hear what the tab's later pages save.
fn come_back(tab: BrowserTab, to: Str) {
  tab.hide()
  tab.store(:tab, "game", to, is_heard: false)
  tab.show()
}

fn open_copy(saved: Str) -> BrowserTab {
  tab = open_blank_tab()
  tab.store(:tab, "game", saved)
  tab.visit("/")
  tab
}

fn all_shown(tab: BrowserTab) -> (Text, Int) { (tab.screen(), tab.count(css(".scene *"))) }

type Key = stem | shears | peek | grow

table key_name(key: Key) -> Str {
  :stem   => "2"
  :shears => "z"
  :peek   => "s"
  :grow   => "g"
}

type Keys = List<Key> where it.size <= 4

// The positions are counted back from the end of a game, so that some are over.
test "a page that comes back plays on just like one that opens the tab's game afresh" (
  left_at: u8,
  keys: Keys,
  pause: u8,
  stands_at: u8,
  level: Level,
) {
  set_time_limit(120s)
  positions = self_play(1).reversed()
  kept = open_game(positions[Int(left_at) % positions.size])
  kept.set_frame_rate(2)
  for key in keys { kept.press(key_name(key)) }
  wait(10ms * Int(pause))

  fresh = open_game(positions[Int(stands_at) % positions.size], level: level)
  fresh.set_frame_rate(2)
  if saved_text(fresh) == saved_text(kept) { return }
  come_back(kept, saved_text(fresh))
  expect all_shown(kept) == all_shown(fresh)
  wait(1200ms)
  expect saved_game(kept) == saved_game(fresh) and kept.screen() == fresh.screen()
  for tab in [kept, fresh] { tab.click("New game") }
  expect kept.screen() == fresh.screen()
}

type Step = begin(Level) | duplicate(which: u8) | finish(which: u8, is_win: Bool)
type Steps = List<Step> where it.size <= 8
data Copy { tab: BrowserTab, game: Int }
data Tally { level: Level, is_first_ending_a_win: Bool? = none }

// Dot is your last pot. Its stem blooms one way round, and topples it the other.
fn open_last_turn(level: Level) -> BrowserTab {
  open_game(morning_game(with_dot_leaning(39, 0)[1..]), level: level)
}

fn play_last_turn(tab: BrowserTab, is_win: Bool) {
  tab.press("2")
  if not is_win { tab.press("right") }
  tab.press("g")
}

test "however a game is copied, it counts once in the record, by its first ending" (steps: Steps) {
  set_time_limit(120s)
  first = open_last_turn(:hasty)
  var games: List<Tally> = [Tally { level: :hasty }]
  var copies: List<Copy> = [Copy { tab: first, game: 0 }]
  for step in [Step.duplicate(0)] + steps {
    match step {
      :begin(level) => {
        copies.push(Copy { tab: open_last_turn(level), game: games.size })
        games.push(Tally { level })
      }
      :duplicate(which) => {
        original = copies[Int(which) % copies.size]
        copies.push(Copy { ..original, tab: open_copy(saved_text(original.tab)) })
      }
      :finish(which, is_win) => {
        ending = copies[Int(which) % copies.size]
        play_last_turn(ending.tab, is_win)
        wait(1s)
        edit tally = games[ending.game]
        if tally.is_first_ending_a_win is none { tally.is_first_ending_a_win = is_win }
      }
    }
  }

  first.click("New game")
  for level in Level.all {
    results =
      games.filter(game => game.level == level).filter_map(game => game.is_first_ending_a_win)
    told = "You've won {results.count(is_win => is_win)} of {results.size}"
    expect first.texts(css("dialog [aria-label='Play {level.label}'] small")).join("")
      == (if results.is_empty() { "" } else { told })
  }
}
