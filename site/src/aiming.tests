import test_tabs { BrowserTab, css, wait }
import ./browsing { open_game, open_with, prompt_lines, until_shadows_settle }
import ./fixtures { game_at, plant_with }
import ./plant { seedling }

with test_tabs

fn shadows(tab: BrowserTab) -> Text? { tab.attribute(css("#shadows path"), "d") }

// Dot holds a knee, whose leaf can go over Spike's on the left, or into open air on the right.
fn holding_a_knee() -> BrowserTab {
  tab = open_with([seedling(:spike), seedling(:dot), seedling(:bea)], :noon, stem: 2)
  tab.click("Dot's stem tile")
  tab
}

test "the preview follows the pointer, with the tile's shadow and strain" {
  tab = holding_a_knee()
  tab.point_at(css(".scene"), 420.0, -100.0)
  expect prompt_lines(tab) == ["Sugar this round: Dot +1", "Strain: 3→ now, 3→ next (limit 24)"]
  expect tab.attribute(css(".trial-shadow"), "d") == "M 480 -96 H 528 L 528.0 96 H 480.0 Z"
  expect tab.count(css(".loss")) == 0

  tab.point_at(css(".scene"), 396.0, -100.0)
  expect prompt_lines(tab) == [
    "Sugar this round: Spike −1, Dot +1",
    "Strain: ←3 now, ←3 next (limit 24)",
    "Spike would be shaded, and go leggy.",
  ]
  expect tab.attribute(css(".loss"), "transform") == "translate(312 -48)"
}

test "a click commits to just what was previewed, and a second click does nothing" {
  tab = holding_a_knee()
  tab.point_at(css(".scene"), 300.0, -100.0)
  previewed = (shadows(tab), tab.texts(css(".tag")))
  tab.double_click(css(".scene"))
  expect (shadows(tab), tab.texts(css(".tag"))) == previewed
  expect tab.is_disabled("Grow") and tab.has_text(css("[data-hand=dot]"), "Grown")
}

test "putting a tile back leaves no trace of it" {
  tab = holding_a_knee()
  expect tab.count(css(".in-sun .leaf")) == 7
  tab.click("Dot's stem tile")
  tab.click(css(".scene"))
  expect tab.count(css(".in-sun .leaf")) == 6 and tab.is_enabled("Dot's stem tile")
}

test "Previous spot and Next spot are dimmed while you hold a tile that has just one spot" {
  tab = open_game(game_at(:noon, [seedling(:dot), seedling(:lurch)]))
  tab.click("Dot's stem tile")
  expect tab.is_enabled("Previous spot") and tab.is_enabled("Next spot")

  // This is a pair.
  tab.click("Dot's leaf tile")
  expect tab.is_disabled("Previous spot")
    and tab.is_disabled("Next spot")
    and tab.is_enabled("Grow")
}

test "a tap only aims" {
  tab = holding_a_knee()
  tab.finger_down(css(".scene"), 500.0, -100.0)
  tab.finger_up()
  expect prompt_lines(tab)[0] == "Sugar this round: Dot +1" and tab.is_enabled("Grow")
}

test "the preview warns of a fall, whether it's now or when the sun moves" {
  tab = open_with([plant_with(:dot, :right, [:swoon, :swoon]), seedling(:lurch)], :morning, stem: 2)
  tab.click("Dot's stem tile")
  expect prompt_lines(tab)[1..]
    == ["Strain: 19→ now, 25→ next (limit 24)", "Dot would topple when the sun moves!"]
  expect tab.count(css(".doom")) == 0
  tab.click("Next spot")
  expect prompt_lines(tab)[1..]
    == ["Strain: 25→ now, 31→ next (limit 24)", "Dot would topple at once!"]
  expect tab.count(css(".doom")) == 1
  tab.click("Previous spot")
  tab.click("Next sun")
  expect tab.count(css(".doom")) == 1
}

test "a peek shows the next sun's shadows, and ends when you grow" {
  tab = holding_a_knee()
  at_noon = shadows(tab)
  tab.click("Next sun")
  wait(until_shadows_settle)
  expect tab.attribute(css(".trial-shadow"), "d") == "M 288 -96 H 336 L 240.0 96 H 192.0 Z"
  expect tab.attribute(css(".sun"), "transform") == tab.attribute(css(".next-sun"), "transform")
  expect tab.texts(css(".peek")) == ["A peek at next round: afternoon"]
  tab.click("Grow")
  wait(until_shadows_settle)
  expect shadows(tab) == at_noon and tab.count(css(".peek")) == 0
}

test "a peek at next round counts the sugar that this round will have stored" {
  tab = open_with([plant_with(:spike, :right, [:knee], sugar: 35), seedling(:dot)], :noon)
  expect tab.texts(css(".sugar")) == ["35/40 sugar +3", "0/40 sugar +1"]
  tab.click("Next sun")
  expect tab.texts(css(".sugar")) == ["38/40 sugar +3", "1/40 sugar +2"]
  expect tab.attribute(css(".tag.ripe"), "id") == "tag-spike"
}
