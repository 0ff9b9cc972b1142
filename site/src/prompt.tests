import test_tabs { BrowserTab, css, wait }
import ./browsing { grow, open_with }
import ./fixtures { plant_with }
import ./plant { seedling }

with test_tabs

fn prompt(tab: BrowserTab) -> List<Text> { tab.texts(css(".prompt > *")) }

test "the harvest pays what the tags promised, and a missed turn is explained" {
  tab = open_with([plant_with(:pip, :left, [], sugar: 5), seedling(:lurch)], :noon, stem: 2)
  grow(tab, "Pip's stem tile")
  expect prompt(tab) == ["The computer is choosing…", "Pip inched up."]
  expect tab.count(css(".taken.side-you")) == 1 and tab.count(css(".taken")) == 1
  wait(1200ms)
  expect prompt(tab).last() == "You have no tile that fits, so you miss a turn."
  expect tab.texts(css(".sugar")) == ["5/40 sugar +3", "0/40 sugar +3"]
  wait(1s)
  expect tab.texts(css(".sugar")) == ["8/40 sugar", "3/40 sugar"] and tab.count(css(".gain")) == 6
}

test "a plant that ends the round shaded draws spindly tiles, and you're told why" {
  tab = open_with([seedling(:spike), seedling(:dot)], :noon, stem: 2)
  tab.click("Dot's stem tile")
  tab.click("Dot's leaf tile")
  tab.click("Grow")
  wait(4s)
  expect prompt(tab) == ["The computer is choosing…", "Shade gave Dot spindly tiles."]
  expect tab.texts(css("[data-hand=dot] h3")) == ["Dot spindly"]
}

test "you're warned of a rival that's about to bloom, and can see a tile prevent it" {
  tab = open_with([plant_with(:spike, :left, [], sugar: 38), seedling(:dot)], :noon, stem: 2)
  expect prompt(tab) == ["Your turn: pick a tile", "Spike can bloom in this light!"]
  expect tab.attribute(css(".tag.ripe"), "id") == "tag-spike"
  tab.click("Dot's stem tile")
  expect tab.count(css(".tag.ripe")) == 0
}
