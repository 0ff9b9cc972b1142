import test_tabs { css, open_tab, role }
import ./browsing { open_with }
import ./fixtures { plant_with }
import ./plant { seedling }

with test_tabs

test "a tile can be picked, aimed, put back and grown from the keyboard" {
  tab = open_with([seedling(:spike), seedling(:dot), seedling(:bea)], :noon, stem: 2)
  tab.press("e")
  expect tab.attribute("Bea's leaf tile", "aria-pressed") == "true"
  tab.press("escape")
  expect tab.is_disabled("Grow")
  for key in ["2", "right", "g"] { tab.press(key) }
  expect tab.texts(css("#tag-dot .strain")) == ["Strain 3→ next 3→"] and tab.is_disabled("Grow")
}

test "the keys do nothing for a fallen pot, or on the computer's turn" {
  tab = open_with([seedling(:spike), seedling(:dot), seedling(:bea)], :noon)
  for key in ["1", "left", "g", "2", "g", "3", "g", "s"] { tab.press(key) }
  expect tab.count(css(".in-sun .leaf")) == 7
  expect tab.attribute("Next sun", "aria-pressed") == "false"
}

test "a key for a tool with no spot empties your hand, and one for a tool that you lack does nothing" {
  // Pip's pair has no room, Pip has nothing to cut, and Bea has fallen.
  (key, is_still_held) = each(("q", false), ("z", false), ("e", true), ("c", true))
  tab = open_with([seedling(:pip), plant_with(:spike, :left, [:knee])], :dawn, stem: 2)
  tab.press("1")
  expect tab.is_enabled("Grow")
  tab.press(key)
  expect tab.is_enabled("Grow") == is_still_held
}

test "while the help is open, keys don't reach the game" {
  tab = open_tab("/")
  tab.press("1")
  tab.click("How to play")
  tab.press("g")
  expect tab.is_visible(role(:dialog, "The rules"))
  tab.press("escape")
  expect not tab.is_visible(role(:dialog, "The rules")) and tab.is_enabled("Grow")
}

test "? opens the help, which lists every key, and closing it leaves your tile in your hand" {
  tab = open_tab("/")
  for key in ["1", "?"] { tab.press(key) }
  tab.click("Keys")
  labels = tab.texts(css(".help details dt"))
  expect labels.size == 16 and labels[0] == "Pip's stem" and labels[15] == "Open this help"
  tab.click("Got it")
  expect not tab.is_visible(role(:dialog, "The rules"))
  expect tab.attribute("Pip's stem tile", "aria-pressed") == "true"
}
