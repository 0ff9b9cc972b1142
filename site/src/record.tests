import json
import random
import test_tabs { BrowserTab, css, wait }
import ./browsing { grow, open_game, open_saved, saved_text, until_harvest }
import ./computer { Level }
import ./fixtures { morning_game, with_dot_leaning }
import ./game { Game }
import ./session

with test_tabs

data Copy { tab: BrowserTab, game: Int }
data Tally { level: Level, is_first_ending_a_win: Bool? = none }

// Dot is your last pot. Its stem blooms one way round, and topples it the other.
fn last_turn() -> Game { morning_game(with_dot_leaning(39, 0)[1..]) }

fn open_last_turn(level: Level) -> BrowserTab { open_game(last_turn(), level: level) }

fn play_last_turn(tab: BrowserTab, is_win: Bool) {
  tab.press("2")
  if not is_win { tab.press("right") }
  tab.press("g")
}

fn record_in_dialog(tab: BrowserTab, level: Level) -> Text {
  tab.texts(css("dialog [aria-label='Play {level.label}'] small")).join("")
}

// In a test with parameters, two pages can be given the same random numbers, and so the same id.
test "however a game is copied, it counts once in the record, by its first ending" {
  set_time_limit(120s)
  var rng = random.new(each(0..20))
  first = open_last_turn(:hasty)
  var games: List<Tally> = [Tally { level: :hasty }]
  var copies: List<Copy> = [Copy { tab: first, game: 0 }]
  for _ in 0..10 {
    chosen = copies[rng.below(copies.size)]
    match rng.below(5) {
      0 => {
        level = Level.all[rng.below(3)]
        copies.push(Copy { tab: open_last_turn(level), game: games.size })
        games.push(Tally { level })
      }
      1 | 2 => copies.push(Copy { ..chosen, tab: open_saved(saved_text(chosen.tab)) })
      else => {
        is_win = rng.below(2) == 0
        play_last_turn(chosen.tab, is_win)
        wait(until_harvest)
        edit tally = games[chosen.game]
        if tally.is_first_ending_a_win is none { tally.is_first_ending_a_win = is_win }
      }
    }
  }

  first.click("New game")
  for level in Level.all {
    results =
      games.filter(game => game.level == level).filter_map(game => game.is_first_ending_a_win)
    told = "You've won {results.count(is_win => is_win)} of {results.size}"
    expect record_in_dialog(first, level) == (if results.is_empty() { "" } else { told })
  }
}

test "two tabs that end one game at the same moment count it once, and two games count twice" {
  is_same_game = each(true, false)
  first = open_last_turn(:hasty)
  second = if is_same_game { open_saved(saved_text(first)) } else { open_last_turn(:hasty) }
  for tab in [first, second] { play_last_turn(tab, true) }
  wait(until_harvest)
  told = if is_same_game { "You've won 1 of 1" } else { "You've won 2 of 2" }
  expect [first, second].all(tab => tab.is_visible("You win!") and tab.is_visible(told))
}

test "a new game in the same tab counts as another, and adds to a record from before there were ids" {
  tab = open_last_turn(:hasty)
  tab.store(:local, "scores", `[["hasty",{"won":3,"played":5}]]`)
  play_last_turn(tab, true)
  wait(until_harvest)
  expect tab.is_visible("You've won 4 of 6")

  // The new game is moved on to its last turn.
  tab.click("Play Hasty")
  begun = json.decode<session.Session>(saved_text(tab))
  tab.store(:tab, "game", json.encode(session.Session { ..begun, game: last_turn() }))
  tab.reload()
  play_last_turn(tab, true)
  wait(until_harvest)
  expect tab.is_visible("You've won 5 of 7")
}

test "a game that you abandon isn't counted, against its opponent or the next" {
  tab = open_last_turn(:hasty)
  play_last_turn(tab, true)
  wait(until_harvest)
  expect tab.is_visible("You've won 1 of 1")
  tab.click("Play Hasty")
  grow(tab, "Dot's stem tile")
  for button in ["New game", "Play Wary", "New game"] { tab.click(button) }
  expect Level.all.map(level => record_in_dialog(tab, level)) == ["You've won 1 of 1", "", ""]
}
