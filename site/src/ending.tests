import test_tabs { BrowserTab, css, open_tab, wait }
import ./browsing { grow, open_with, prompt, until_computer_moves, until_harvest }
import ./fixtures { plant_with, seedling_with_sugar }

with test_tabs

// Each plant will have three lit leaves at the harvest.
fn play_last_round(pip_sugar: Int, lurch_sugar: Int) -> BrowserTab {
  pip = seedling_with_sugar(:pip, pip_sugar)
  tab = open_with([pip, seedling_with_sugar(:lurch, lurch_sugar)], :noon, stem: 2)
  grow(tab, "Pip's stem tile")
  wait(until_computer_moves + until_harvest)
  tab
}

test "your flower wins, and the win is counted once, even after a reload" {
  tab = play_last_round(37, 36)
  tab.reload()
  wait(5s)
  expect prompt(tab) == ["You win!", "Pip bloomed in round 1, with 40 sugar."]
  expect tab.attribute(css(".flower"), "transform") == "translate(72 -96)"
  expect tab.is_visible("You've won 1 of 1")
  tab.click("Play Wary")
  expect tab.count(css(".flower")) == 0 and tab.count(css(".in-sun .pot")) == 6
}

test "a sweeter flower beats yours, equal flowers draw, and neither counts as your win" {
  lost = play_last_round(37, 38)
  expect prompt(lost) == ["The computer wins", "Lurch bloomed in round 1, with 41 sugar."]
  drawn = play_last_round(37, 37)
  expect prompt(drawn) == ["It's a draw", "Pip and Lurch bloomed in round 1, with 40 sugar."]
  expect drawn.count(css(".flower")) == 2 and lost.is_visible("You've won 0 of 2")
}

test "toppling your last pot loses" {
  leaning = plant_with(:dot, :right, [:swoon, :swoon])
  tab = open_with([leaning, plant.seedling(:lurch)], :noon, stem: 2)
  grow(tab, "Dot's stem tile")
  expect prompt(tab) == ["The computer wins", "All three of your pots are on the floor."]
  expect tab.is_visible("You've won 0 of 1")
}

test "a new game stops the computer's turn, and keeps its level after a reload" {
  tab = open_tab("/")
  grow(tab, "Dot's stem tile")
  tab.click("New game")
  tab.click("Play Wily")
  wait(5s)
  tab.reload()
  expect tab.count(css(".in-sun .leaf")) == 12 and tab.is_enabled("Dot's stem tile")
  tab.click("New game")
  expect tab.is_visible("Back to this game with Wily")
}

test "a new game drops the tile that you were holding, but backing out doesn't" {
  tab = open_tab("/")
  tab.click("Dot's stem tile")
  tab.click("New game")
  tab.click("Back to this game with Hasty")
  expect tab.is_enabled("Grow")
  tab.click("New game")
  tab.click("Play Hasty")
  expect tab.is_disabled("Grow") and tab.count(css(".in-sun .leaf")) == 12
}
