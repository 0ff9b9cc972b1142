// Reloads, old and broken saves, and pages that come back. test/history.mjs has the browser's own
// Back and Forward.
import json
import test_tabs { BrowserTab, css, open_tab, wait }
import ./browsing {
  grow, open_game, open_saved, open_with, saved_game, saved_text, until_computer_moves,
  until_harvest,
}
import ./fixtures { morning_game, with_dot_leaning }
import ./game { Game }
import ./plant { seedling }

with test_tabs

test "a reload keeps the game, and the computer goes on with its turn" {
  tab = open_with([seedling(:pip), seedling(:dot), seedling(:lurch)], :noon, leaf: 1)
  grow(tab, "Dot's stem tile")
  tab.reload()
  expect tab.count(css(".in-sun .leaf")) == 7 and tab.is_disabled("Pip's stem tile")
  wait(until_computer_moves)
  expect tab.count(css(".in-sun .leaf")) == 8 and tab.is_enabled("Pip's stem tile")
}

test "a second tab has a game of its own" {
  first = open_tab("/")
  grow(first, "Dot's stem tile")
  second = open_tab("/")
  grow(second, "Pip's stem tile")
  wait(until_computer_moves)
  expect first.is_enabled("Pip's stem tile") and second.is_enabled("Dot's stem tile")
}

test "a saved game that can't be read gives way to a new one" {
  expect open_saved(`{"sill": 3}`).is_visible("Round 1 · Dawn")
}

test "a saved game that breaks a rule gives way to a new one" {
  set_time_limit(120s)

  // These put two plants in a pot, strain a pot, leave the window, and harvest too soon.
  (whole, broken) = each(
    (`"pot":"lurch","pieces"`, `"pot":"bea","pieces"`),
    (`"pot":"lurch","pieces"`, `"pot":"pip","pieces"`),
    (`"at":{"column":18,"row":1}`, `"at":{"column":18,"row":12}`),
    (`"is_harvested":false`, `"is_harvested":true`),
  )

  tab = open_game(morning_game([seedling(:bea), seedling(:lurch)]))
  expect tab.is_visible("Round 2 · Morning")
  expect open_saved(saved_text(tab).replace(whole, broken)).is_visible("Round 1 · Dawn")
}

test "a game that was saved before there were cuts opens with both unspent" {
  sill_text = json.encode(morning_game(with_dot_leaning(0, 0)).sill)
  tab = open_saved(
    `{"game":{"sill":`
      + sill_text
      + `,"round":7,"turns_taken":0,"is_harvested":false,`
      + `"your_hand":[{"pot":"dot","stem":"knee","leaf":"pair"}],"computer_hand":[]},"level":"wary"}`
  )
  expect tab.is_visible("Round 7 · Morning") and tab.is_enabled("Dot's shears")
  expect tab.texts(css(".cuts li")) == ["Your cut: unspent", "Computer's cut: unspent"]
}

// A page that was kept for Back hears of what the tab's later pages saved once it shows again.
fn come_back(tab: BrowserTab, to: Str) {
  tab.store(:tab, "game", to, is_heard: false)
  tab.fire_event(css("main"), "storage")
}

fn all_shown(tab: BrowserTab) -> (Text, Int) { (tab.screen(), tab.count(css(".scene *"))) }

// A game on the computer's turn, on yours, at the harvest, at the sun's step, and over.
fn at_each_stage() -> List<Game> {
  games = [1, 2, 5].map(turn => morning_game(with_dot_leaning(0, 0), turn: turn))
  games + [0, 39].map(sugar => {
    var harvested = morning_game(with_dot_leaning(sugar, 0), turn: 5)
    harvested.harvest()
    harvested
  })
}

test "a page that comes back plays on just like one that opens the tab's game afresh" {
  set_time_limit(120s)

  // It was left at any stage, or with a tile and a peek, cuttings in the air, or a pot falling.
  (left_at, keys) =
    each((0, ""), (1, "2 s"), (1, "x g"), (1, "2 right g"), (2, ""), (3, ""), (4, ""))
  kept = open_game(at_each_stage()[left_at])
  kept.set_frame_rate(2)
  for key in keys.words() { kept.press(key) }

  // This leaves it partway through whatever it was waiting for.
  wait(600ms)

  fresh = open_game(at_each_stage()[each(0..5)], level: :wily)
  fresh.set_frame_rate(2)
  come_back(kept, saved_text(fresh))
  expect all_shown(kept) == all_shown(fresh)
  wait(until_harvest)
  expect kept.screen() == fresh.screen()
  wait(until_computer_moves - until_harvest)
  expect saved_game(kept) == saved_game(fresh)
  for tab in [kept, fresh] { tab.click("New game") }
  expect kept.screen() == fresh.screen() and kept.is_visible("Back to this game with Wily")
}

test "a page that comes back to nothing new keeps its tile, and a move that it couldn't save" {
  tab = open_game(morning_game(with_dot_leaning(0, 0), turn: 2))
  tab.set_storage_full(each(false, true))
  for key in ["1", "g"] { tab.press(key) }
  wait(until_computer_moves)
  tab.press("2")
  before = all_shown(tab)
  come_back(tab, saved_text(tab))
  expect all_shown(tab) == before and tab.is_visible("Grown this round") and tab.is_enabled("Grow")
}
