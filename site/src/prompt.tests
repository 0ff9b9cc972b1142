import test_tabs { BrowserTab, css, wait }
import ./browsing { grow, open_game, open_with }
import ./fixtures { at, morning_game, plant_with }
import ./plant { seedling }
import ./tiles { Piece }

with test_tabs

fn prompt(tab: BrowserTab) -> List<Text> { tab.texts(css(".prompt > *")) }

test "the harvest pays what the tags promised, and a missed turn is explained" {
  tab = open_with([plant_with(:pip, :left, [], sugar: 5), seedling(:lurch)], :noon, stem: 2)
  grow(tab, "Pip's stem tile")
  expect prompt(tab) == ["The computer is choosing…", "Pip inched up."]
  expect tab.count(css(".taken.side-you")) == 1 and tab.count(css(".taken")) == 1
  wait(1200ms)
  expect prompt(tab).last() == "You have no tile that fits, so you miss a turn."
  expect tab.texts(css(".sugar")) == ["5/40 sugar +3", "0/40 sugar +3"]
  wait(1s)
  expect tab.texts(css(".sugar")) == ["8/40 sugar", "3/40 sugar"] and tab.count(css(".gain")) == 6
}

test "if nothing that you draw fits, you miss the round's first turn, and are told why" {
  // Spike has a leaf in every free square that Pip could reach, so only Lurch can grow.
  var thicket = seedling(:spike)
  for column in 0..=10 {
    for row in 0..6 {
      if (thicket.pieces + seedling(:pip).pieces).any(piece => piece.at == at(column, row)) {
        continue
      }

      thicket.pieces.push(Piece {
        part: :leaf,
        build: :sturdy,
        from: at(5, 1),
        at: at(column, row),
      })
    }
  }

  tab = open_game(morning_game([seedling(:pip), thicket, seedling(:lurch)], turn: 5))
  wait(2500ms)
  expect tab.is_visible("Round 3 · Noon") and tab.texts(css(".tile")) == ["no room", "no room"]
  expect prompt(tab) == [
    "The computer is choosing…",
    "Shade gave Pip spindly tiles.",
    "You have no tile that fits, so you miss a turn.",
  ]
}

test "a plant that ends the round shaded draws spindly tiles, and you're told why" {
  tab = open_with([seedling(:spike), seedling(:dot)], :noon, stem: 2)
  tab.click("Dot's stem tile")
  tab.click("Dot's leaf tile")
  tab.click("Grow")
  wait(4s)
  expect prompt(tab) == ["The computer is choosing…", "Shade gave Dot spindly tiles."]
  expect tab.texts(css("[data-hand=dot] h3")) == ["Dot spindly"]
}

test "you're warned of a rival that's about to bloom, and can see a tile prevent it" {
  tab = open_with([plant_with(:spike, :left, [], sugar: 38), seedling(:dot)], :noon, stem: 2)
  expect prompt(tab) == ["Your turn: pick a tile", "Spike can bloom in this light!"]
  expect tab.attribute(css(".tag.ripe"), "id") == "tag-spike"
  tab.click("Dot's stem tile")
  expect tab.count(css(".tag.ripe")) == 0
}
