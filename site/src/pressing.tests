// Double clicks and held keys.
import test_tabs { BrowserTab, css, wait }
import ./browsing { open_game, open_with, saved_game }
import ./fixtures { with_two_turns_to_pass }
import ./game

with test_tabs

// Holds a key down through this many repeats, a quarter of a second apart.
fn hold(tab: BrowserTab, key: Str, repeats: Int) {
  tab.key_down(key)
  for _ in 0..repeats {
    wait(250ms)
    tab.key_repeat(key)
  }

  tab.key_up(key)
}

fn is_pressed(tab: BrowserTab, button: Str) -> Bool {
  tab.attribute(button, "aria-pressed") == "true"
}

test "a double click on Pass, or a held P, passes one turn, and a fresh press passes the next" {
  tab = open_game(with_two_turns_to_pass())
  if each(false, true) { tab.double_click("Pass") } else { hold(tab, "p", 12) }
  expect tab.texts(css(".prompt > *")) == [
    "No tile fits: prune or pass",
    "You passed.",
    "The computer has no tile that fits, so it misses a turn.",
  ]

  wait(2s)
  if each(false, true) { tab.click("Pass") } else { tab.press("p") }
  expect tab.is_visible("Lit leaves store sugar")
}

test "for one second after a pass, Pass is dimmed and P does nothing, but you can prune" {
  tab = open_game(with_two_turns_to_pass())
  tab.click("Pass")
  wait(990ms)
  tab.press("p")
  expect tab.is_disabled("Pass") and saved_game(tab).turns_taken == 3
  if each(false, true) {
    wait(20ms)
    expect tab.is_enabled("Pass")
  } else {
    for key in ["x", "g"] { tab.press(key) }
    expect tab.is_visible("Dot was pruned.")
  }
}

test "a peek or a tile stays while its key is held and after, until a fresh press" {
  (key, button) = each(("s", "Next sun"), ("1", "Pip's stem tile"))
  tab = open_with(game.opening().plants, :dawn)
  tab.key_down(key)
  for _ in 0..each(1, 2, 3) {
    tab.key_repeat(key)
    expect is_pressed(tab, button)
  }

  tab.key_up(key)
  expect is_pressed(tab, button)
  tab.press(key)
  expect not is_pressed(tab, button)
}

fn snip(tab: BrowserTab) -> Text? { tab.attribute(css(".snip"), "transform") }

test "a held arrow steps once for each repeat" {
  (key, repeats) = (each("left", "right"), each(1, 2, 3))
  [held, pressed] = [0, 1].map(_ => open_game(with_two_turns_to_pass())) else panic("no tab")
  for tab in [held, pressed] { tab.press("x") }
  hold(held, key, repeats)
  for _ in 0..repeats { pressed.press(key) }
  expect snip(held) != snip(pressed)
  pressed.press(key)
  expect snip(held) == snip(pressed)
}
