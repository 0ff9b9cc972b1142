import test_tabs { BrowserTab, css, wait }
import ./browsing { open_game, prompt_lines, until_next_round }
import ./fixtures { morning_game, plant_with, seedling_with_sugar, with_dot_leaning }
import ./plant { seedling }

with test_tabs

// Counts the warnings of a fall: in words, on the tags and in the window.
fn alarms(tab: BrowserTab) -> Int { tab.count(css(".peril, .doomed, .toppling, .doom")) }

// The knee starts out facing left.
fn holding_the_knee(dot_sugar: Int, lurch_sugar: Int, turn: Int = 4) -> BrowserTab {
  tab = open_game(morning_game(with_dot_leaning(dot_sugar, lurch_sugar), turn: turn))
  tab.click("Dot's stem tile")
  tab
}

test "a winning last tile is previewed as a win, and nothing warns of a fall" {
  tab = holding_the_knee(35, 20)
  expect prompt_lines(tab) == [
    "Sugar this round: Dot +1",
    "Strain: 19→ now (limit 24)",
    "Dot would bloom, and you would win!",
  ]
  expect alarms(tab) == 0
  tab.click("Next sun")
  expect alarms(tab) == 0 and tab.count(css(".in-sun .pot")) == 4
  expect tab.texts(css(".peek")) == ["No next round: the game would end first"]
  expect tab.attribute(css(".next-sun"), "transform") == "translate(480.0 -602.0)"
}

test "once the winning tile is grown, no tag or pot shows alarm" {
  tab = holding_the_knee(35, 20)
  tab.click("Grow")
  always(() => alarms(tab) == 0 and tab.count(css(".trembling")) == 0, () => wait(3s))
  expect tab.is_visible("You win!")
    and prompt_lines(tab) == ["Dot bloomed in round 2, with 40 sugar."]
}

test "a last tile that's one sugar short is warned of until the pot falls" {
  tab = holding_the_knee(34, 20)
  expect prompt_lines(tab)[1..]
    == ["Strain: 19→ now, 25→ next (limit 24)", "Dot would topple when the sun moves!"]
  tab.click("Grow")
  always(() => tab.count(css("#tag-dot .doomed, #tag-dot.fallen")) == 1, () => wait(3s))
  expect tab.is_visible("Round 3 · Noon") and tab.is_visible("The sun moved, and Dot toppled!")
}

test "a peek leans a pot as the next sun will, and warns of no fall beyond that" {
  // Dot leans by 14, then 20, and would lean by 26 in the afternoon. But it blooms at noon.
  tab = open_game(morning_game(with_dot_leaning(33, 0)))
  tab.click("Pip's stem tile")
  tab.click("Next sun")
  expect tab.attribute(css(".in-sun [data-pot=dot] .pot"), "transform")
    == "translate(408 90) rotate(8 29 0)"
  expect alarms(tab) == 0 and tab.count(css(".in-sun .pot .trembling")) == 1
}

test "the preview of a last tile tells of a draw or a loss, and of no fall" {
  drawn = holding_the_knee(35, 39)
  expect prompt_lines(drawn)[2..] == ["Dot and Lurch would bloom, in a draw."]
    and alarms(drawn) == 0
  lost = holding_the_knee(34, 39)
  expect prompt_lines(lost)[2..] == ["Lurch would bloom, and the computer would win."]
  expect alarms(lost) == 0
}

test "a tile that topples its pot at once costs that plant this round's sugar" {
  tab = holding_the_knee(35, 20)
  tab.click("Next spot")
  expect prompt_lines(tab) == [
    "Sugar this round: Dot −4, Lurch +1",
    "Strain: 25→ now, 31→ next (limit 24)",
    "Dot would topple at once!",
  ]
}

test "the preview tells of a fall at once, and of the bloom that it lets the light onto" {
  tab = holding_the_knee(35, 38)
  tab.click("Next spot")
  expect prompt_lines(tab)[2..]
    == ["Dot would topple at once!", "Lurch would bloom, and the computer would win."]
}

test "on an earlier turn, a bloom is as things stand, and a fall is if nobody blooms first" {
  tab = holding_the_knee(35, 20, turn: 2)
  expect prompt_lines(tab)[1..] == [
    "Strain: 19→ now, 25→ next (limit 24)",
    "As things stand, Dot would bloom, and you would win!",
    "Dot would topple when the sun moves, if nobody blooms first.",
  ]
  expect tab.count(css("#tag-dot .doomed")) == 1
  tab.click("Next sun")
  expect tab.texts(css(".peek")) == ["A peek at next round: noon, if nobody blooms first"]
  expect tab.count(css(".doom")) == 1
  expect tab.has_text(css("#tag-dot"), "Topples if nobody blooms first")
}

test "until you hold the last tile, a bloom isn't certain, so the warnings stay" {
  // Dot is doomed, and Lurch will bloom unless the last tile shades it.
  plants = [
    seedling(:pip),
    plant_with(:dot, :right, [:swoon, :swoon, :stub]),
    seedling_with_sugar(:lurch, 39),
  ]
  tab = open_game(morning_game(plants))
  expect tab.count(css("#tag-dot .doomed")) == 1
  tab.click("Next sun")
  expect tab.texts(css(".peek")) == ["A peek at next round: noon, if nobody blooms first"]
  tab.click("Pip's stem tile")
  expect alarms(tab) == 0
}

test "a tile that topples your last pot ends the game before any harvest or bloom" {
  tab = open_game(morning_game(with_dot_leaning(35, 39).filter(grown => grown.pot != :pip)))
  tab.click("Dot's stem tile")
  expect tab.count(css(".tag.ripe")) == 2
  tab.click("Next spot")
  expect prompt_lines(tab)[2..] == ["Dot would topple at once!"]
    and tab.count(css(".tag.ripe")) == 0
}

test "a tile that topples your last pot promises no sugar, and says that you would lose" {
  tab = open_game(morning_game(with_dot_leaning(35, 20).filter(grown => grown.pot != :pip)))
  tab.click("Dot's stem tile")
  tab.click("Next spot")
  expect prompt_lines(tab)[0] == "Sugar this round: none. You would lose first."
}

test "a peek at a sun that topples a player's last pot promises no next round" {
  tab = open_game(morning_game(with_dot_leaning(20, 38).filter(grown => grown.pot != :pip)))
  tab.click("Dot's stem tile")
  expect tab.count(css(".coming")) == 3
  tab.click("Next sun")
  expect tab.count(css(".coming, .tag.ripe")) == 0 and tab.count(css(".doom")) == 1
  expect tab.texts(css(".peek")) == ["As things stand, the next sun ends the game"]
}

test "a last tile makes no plant leggy if the sun's step will end the game" {
  // Vera is the computer's last pot, and can't stand at noon unless it's balanced first.
  (turn, warnings) = each((2, 1), (4, 0))
  plants = [
    plant_with(:pip, :right, [:knee, :post, :post]),
    seedling(:dot),
    plant_with(:vera, :right, [:swoon, :swoon, :stub]),
  ]
  tab = open_game(morning_game(plants, turn: turn))
  tab.click("Pip's stem tile")
  tab.click("Next spot")
  expect tab.count(css("#tag-dot .shaded")) == 1 and tab.count(css(".leggy")) == warnings
}

test "no plant is said to go leggy if the game is sure to end before the draw" {
  (turn, warnings) = each((2, 1), (4, 0))
  plants = [plant_with(:dot, :right, [:knee], sugar: 39), seedling(:vera)]
  tab = open_game(morning_game(plants, turn: turn))
  tab.click("Dot's stem tile")
  tab.click("Next spot")
  expect tab.count(css(".leggy")) == warnings
}

test "a plant that will topple when the sun moves isn't said to go leggy" {
  vera = plant_with(:vera, :right, [:knee, :bolt, :crane])
  tab = open_game(morning_game([plant_with(:dot, :right, [:post, :bolt]), vera, seedling(:lurch)]))
  tab.click("Dot's stem tile")
  tab.click("Next spot")
  expect prompt_lines(tab)[0].contains("Vera −1") and tab.count(css("#tag-vera .shaded")) == 1
  expect prompt_lines(tab)[2..].is_empty()
  tab.click("Grow")
  wait(until_next_round)
  expect tab.is_visible("The sun moved, and Vera toppled!")
}
