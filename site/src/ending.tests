import test_tabs { BrowserTab, css, open_tab, wait }
import ./browsing {
  grow, open_game, open_with, prompt, until_computer_moves, until_harvest, until_next_round,
}
import ./fixtures { game_at, plant_with, seedling_with_sugar }
import ./plant { Plant, Pot, seedling }

with test_tabs

// Each plant will have three lit leaves at the harvest.
fn play_last_round(pip_sugar: Int, lurch_sugar: Int) -> BrowserTab {
  pip = seedling_with_sugar(:pip, pip_sugar)
  tab = open_with([pip, seedling_with_sugar(:lurch, lurch_sugar)], :noon, stem: 2)
  grow(tab, "Pip's stem tile")
  wait(until_computer_moves + until_harvest)
  tab
}

test "your flower wins, and the win is counted once, even after a reload" {
  tab = play_last_round(37, 36)
  tab.reload()
  wait(5s)
  expect prompt(tab) == ["You win!", "Pip bloomed in round 1, with 40 sugar."]
  expect tab.attribute(css(".flower"), "transform") == "translate(72 -96)"
  expect tab.is_visible("You've won 1 of 1")
  tab.click("Play Wary")
  expect tab.count(css(".flower")) == 0 and tab.count(css(".in-sun .pot")) == 6
}

test "a sweeter flower beats yours, equal flowers draw, and neither counts as your win" {
  lost = play_last_round(37, 38)
  expect prompt(lost) == ["The computer wins", "Lurch bloomed in round 1, with 41 sugar."]
  drawn = play_last_round(37, 37)
  expect prompt(drawn) == ["It's a draw", "Pip and Lurch bloomed in round 1, with 40 sugar."]
  expect drawn.count(css(".flower")) == 2 and lost.is_visible("You've won 0 of 2")
}

// Two swoons stand at noon, and fall in the afternoon.
fn doomed(pot: Pot) -> Plant { plant_with(pot, :right, [:swoon, :swoon]) }

test "toppling your last pot loses" {
  tab = open_with([doomed(:dot), seedling(:lurch)], :noon, stem: 2)
  grow(tab, "Dot's stem tile")
  expect prompt(tab) == ["The computer wins", "All three of your pots are on the floor."]
  expect tab.is_visible("You've won 0 of 1")
}

fn open_after_noon(plants: [Plant]) -> BrowserTab {
  tab = open_game(game_at(:noon, plants, turn: 5))
  wait(until_next_round)
  tab
}

test "if the sun topples both last pots, it's a draw, which isn't counted as your win" {
  tab = open_after_noon([doomed(:dot), doomed(:vera)])
  expect prompt(tab) == ["It's a draw", "Every pot is on the floor. Fetch the broom."]
  expect tab.texts(css("[aria-label='Play Hasty'] small")) == ["You've won 0 of 1"]
}

test "if the sun topples the computer's last pot, you win" {
  tab = open_after_noon([seedling(:dot), doomed(:vera)])
  expect prompt(tab) == ["You win!", "All three of the computer's pots are on the floor."]
}

test "if the sun topples a pot of each player's, and both have another, the game goes on" {
  tab = open_after_noon([seedling(:pip), doomed(:dot), doomed(:vera), seedling(:lurch)])
  expect tab.count(css(".fall")) == 2 and tab.count(css(".in-sun .pot")) == 2
  expect prompt(tab) == ["Your turn: pick a tile", "The sun moved, and Dot and Vera toppled!"]
  expect tab.is_visible("Round 3 · Afternoon")
}

test "a new game stops the computer's turn, and keeps its level after a reload" {
  tab = open_tab("/")
  grow(tab, "Dot's stem tile")
  tab.click("New game")
  tab.click("Play Wily")
  wait(5s)
  tab.reload()
  expect tab.count(css(".in-sun .leaf")) == 12 and tab.is_enabled("Dot's stem tile")
  tab.click("New game")
  expect tab.is_visible("Back to this game with Wily")
}

test "a new game drops the tile that you were holding, but backing out doesn't" {
  tab = open_tab("/")
  tab.click("Dot's stem tile")
  tab.click("New game")
  tab.click("Back to this game with Hasty")
  expect tab.is_enabled("Grow")
  tab.click("New game")
  tab.click("Play Hasty")
  expect tab.is_disabled("Grow") and tab.count(css(".in-sun .leaf")) == 12
}
