// Double clicks and held keys.
import test_tabs { BrowserTab, css, wait }
import ./browsing { open_game, open_new_game, prompt, saved_game }
import ./fixtures { game_at, with_hand, with_two_turns_to_pass }
import ./plant { seedling }

with test_tabs

// Holds a key down through this many repeats, a quarter of a second apart.
fn hold(tab: BrowserTab, key: Str, repeats: Int) {
  tab.key_down(key)
  for _ in 0..repeats {
    wait(250ms)
    tab.key_repeat(key)
  }

  tab.key_up(key)
}

fn is_pressed(tab: BrowserTab, button: Str) -> Bool {
  tab.attribute(button, "aria-pressed") == "true"
}

test "a double click on Pass, or a held P, passes one turn, and a fresh press passes the next" {
  tab = open_game(with_two_turns_to_pass())
  if each(false, true) { tab.double_click("Pass") } else { hold(tab, "p", 12) }
  expect prompt(tab) == [
    "No tile fits: prune or pass",
    "You passed.",
    "The computer has no tile that fits, so it misses a turn.",
  ]

  // Pass rests for a moment.
  wait(2s)
  if each(false, true) { tab.click("Pass") } else { tab.press("p") }
  expect tab.is_visible("Lit leaves store sugar")
}

test "for one second after a pass, Pass is dimmed and P does nothing, but you can prune" {
  tab = open_game(with_two_turns_to_pass())
  tab.click("Pass")
  wait(990ms)
  tab.press("p")
  expect tab.is_disabled("Pass") and saved_game(tab).turns_taken == 3
  if each(false, true) {
    wait(20ms)
    expect tab.is_enabled("Pass")
  } else {
    for key in ["x", "g"] { tab.press(key) }
    expect tab.is_visible("Dot was pruned.")
  }
}

test "a peek or a tile stays while its key is held and after, until a fresh press" {
  (key, button) = each(("s", "Next sun"), ("1", "Pip's stem tile"))
  tab = open_new_game()
  tab.key_down(key)
  for _ in 0..each(1, 2, 3) {
    tab.key_repeat(key)
    expect is_pressed(tab, button)
  }

  tab.key_up(key)
  expect is_pressed(tab, button)
  tab.press(key)
  expect not is_pressed(tab, button)
}

fn snip(tab: BrowserTab) -> Text? { tab.attribute(css(".snip"), "transform") }

test "a held arrow steps once for each repeat" {
  (key, repeats) = (each("left", "right"), each(1, 2, 3))
  [held, pressed] = [0, 1].map(_ => open_game(with_two_turns_to_pass())) else panic("no tab")
  for tab in [held, pressed] { tab.press("x") }
  hold(held, key, repeats)
  for _ in 0..repeats { pressed.press(key) }
  expect snip(held) != snip(pressed)
  pressed.press(key)
  expect snip(held) == snip(pressed)
}

// You have two turns running, and have picked up either the shears, since no tile fits, or a tile.
fn open_with_two_turns(may_pass: Bool) -> BrowserTab {
  roomy = game_at(:noon, [seedling(:pip), seedling(:dot), seedling(:lurch)], turn: 2)
  tab = open_game(if may_pass { with_two_turns_to_pass() } else { with_hand(roomy, :computer, []) })
  tab.set_frame_rate(2)
  tab.press(if may_pass { "x" } else { "1" })
  tab
}

// This outlasts the wait after a pass.
fn expect_like_one_press(held: BrowserTab, pressed: BrowserTab, key: Str) {
  for tab in [held, pressed] { tab.key_down(key) }
  pressed.key_up(key)
  for _ in 0..3 {
    wait(600ms)
    held.key_repeat(key)
    expect held.screen() == pressed.screen()
  }

  held.key_up(key)
  expect held.screen() == pressed.screen() and saved_game(held) == saved_game(pressed)
}

test "any held shortcut but an arrow does just what one press does" {
  set_time_limit(120s)
  key = each("1", "2", "3", "q", "w", "e", "z", "x", "c", "g", "p", "s", "escape", "?")
  may_pass = each(false, true)
  expect_like_one_press(open_with_two_turns(may_pass), open_with_two_turns(may_pass), key)
}

test "Enter, held on any button, does just what one press does" {
  set_time_limit(120s)
  button = each("Pass", "Cut", "Next spot", "Next sun", "Dot's shears", "New game", "How to play")

  (held, pressed) = (open_with_two_turns(true), open_with_two_turns(true))
  for tab in [held, pressed] { tab.focus(button) }
  expect_like_one_press(held, pressed, "enter")
}

test "a double click on anything that uses a turn plays just what one click does" {
  set_time_limit(120s)
  (may_pass, target) =
    each((true, "#pass"), (true, "#grow"), (true, ".scene"), (false, "#grow"), (false, ".scene"))

  (twice, once) = (open_with_two_turns(may_pass), open_with_two_turns(may_pass))
  before = saved_game(once)
  twice.double_click(css(target))
  once.click(css(target))
  expect saved_game(twice) == saved_game(once) and saved_game(once) != before
}
