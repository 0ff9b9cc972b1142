import test_tabs { css, open_blank_tab, open_tab, wait }
import ./browsing { grow, open_with }
import ./plant { seedling }

with test_tabs

test "a reload keeps the game, and the computer goes on with its turn" {
  tab = open_with([seedling(:pip), seedling(:dot), seedling(:lurch)], :noon, leaf: 1)
  grow(tab, "Dot's stem tile")
  tab.reload()
  expect tab.count(css(".in-sun .leaf")) == 7 and tab.is_disabled("Pip's stem tile")
  wait(2s)
  expect tab.count(css(".in-sun .leaf")) == 8 and tab.is_enabled("Pip's stem tile")
}

test "a second tab has a game of its own" {
  first = open_tab("/")
  grow(first, "Dot's stem tile")
  second = open_tab("/")
  grow(second, "Pip's stem tile")
  wait(2s)
  expect first.is_enabled("Pip's stem tile") and second.is_enabled("Dot's stem tile")
}

test "a saved game that can't be read gives way to a new one" {
  tab = open_blank_tab()
  tab.store(:tab, "game", `{"sill": 3}`)
  tab.visit("/")
  expect tab.is_visible("Round 1 · Dawn")
}
