import test_tabs { BrowserTab, css, wait }
import ./browsing { grow, open_game, open_with }
import ./fixtures { at, morning_game, plant_with, with_dot_leaning }
import ./plant { Plant, Pot, seedling }
import ./tiles { Piece }

with test_tabs

fn prompt(tab: BrowserTab) -> List<Text> { tab.texts(css(".prompt > *")) }

test "the harvest pays what the tags promised, and a missed turn is explained" {
  tab = open_with([plant_with(:pip, :left, [], sugar: 5), seedling(:lurch)], :noon, stem: 2)
  grow(tab, "Pip's stem tile")
  expect prompt(tab) == ["The computer is choosing…", "Pip inched up."]
  expect tab.count(css(".taken.side-you")) == 1 and tab.count(css(".taken")) == 1
  wait(1200ms)
  expect prompt(tab).last() == "You have no tile that fits, so you miss a turn."
  expect tab.texts(css(".sugar")) == ["5/40 sugar +3", "0/40 sugar +3"]
  wait(1s)
  expect tab.texts(css(".sugar")) == ["8/40 sugar", "3/40 sugar"] and tab.count(css(".gain")) == 6
}

test "if nothing that you draw fits, you miss the round's first turn, and are told why" {
  // Spike has a leaf in every free square that Pip could reach, so only Lurch can grow.
  var thicket = seedling(:spike)
  for column in 0..=10 {
    for row in 0..6 {
      if (thicket.pieces + seedling(:pip).pieces).any(piece => piece.at == at(column, row)) {
        continue
      }

      thicket.pieces.push(Piece {
        part: :leaf,
        build: :sturdy,
        from: at(5, 1),
        at: at(column, row),
      })
    }
  }

  tab = open_game(morning_game([seedling(:pip), thicket, seedling(:lurch)], turn: 5))
  wait(2500ms)
  expect tab.is_visible("Round 3 · Noon") and tab.texts(css(".tile")) == ["no room", "no room"]
  expect prompt(tab) == [
    "The computer is choosing…",
    "Shade gave Pip spindly tiles.",
    "You have no tile that fits, so you miss a turn.",
  ]
}

test "a plant that ends the round shaded draws spindly tiles, and you're told why" {
  tab = open_with([seedling(:spike), seedling(:dot)], :noon, stem: 2)
  tab.click("Dot's stem tile")
  tab.click("Dot's leaf tile")
  tab.click("Grow")
  wait(4s)
  expect prompt(tab) == ["The computer is choosing…", "Shade gave Dot spindly tiles."]
  expect tab.texts(css("[data-hand=dot] h3")) == ["Dot spindly"]
}

test "you're warned of a rival that's about to bloom, and can see a tile prevent it" {
  tab = open_with([plant_with(:spike, :left, [], sugar: 38), seedling(:dot)], :noon, stem: 2)
  expect prompt(tab) == ["Your turn: pick a tile", "Spike can bloom in this light!"]
  expect tab.attribute(css(".tag.ripe"), "id") == "tag-spike"
  tab.click("Dot's stem tile")
  expect tab.count(css(".tag.ripe")) == 0
}

// Seedlings with this much sugar, each of which has two lit leaves.
fn seedlings(sugars: [(Pot, Int)]) -> List<Plant> {
  sugars.map(((pot, sugar)) => plant_with(pot, :left, [], sugar: sugar))
}

test "when two plants can bloom, you're told who would win, on the second turn or the fourth" {
  tab = open_game(morning_game(seedlings([(:pip, 38), (:lurch, 39)]), turn: each(2, 4)))
  expect prompt(tab) == [
    "Your turn: pick a tile",
    "Pip and Lurch can bloom in this light!",
    "As things stand, Lurch would bloom, and the computer would win.",
  ]
}

test "every plant that can bloom is named, and then the one that would" {
  tab = open_game(morning_game(seedlings([(:pip, 39), (:dot, 38), (:lurch, 38)])))
  expect prompt(tab)[1..] == [
    "Pip, Dot and Lurch can bloom in this light!",
    "As things stand, Pip would bloom, and you would win!",
  ]
}

test "a dead heat is told as a draw" {
  tab = open_game(morning_game(seedlings([(:pip, 38), (:lurch, 38)])))
  expect prompt(tab)[1..] == [
    "Pip and Lurch can bloom in this light!",
    "As things stand, Pip and Lurch would bloom, in a draw.",
  ]
}

test "a dead heat between one player's plants is told as that player's win" {
  tab = open_game(morning_game(seedlings([(:pip, 37), (:vera, 38), (:lurch, 38)])))
  expect prompt(tab)[1..] == [
    "Vera and Lurch can bloom in this light!",
    "As things stand, Vera and Lurch would bloom, and the computer would win.",
  ]
}

test "nothing follows the warning of a lone plant that can bloom" {
  tab = open_game(morning_game(seedlings([(:spike, 38), (:dot, 0)])))
  expect prompt(tab) == ["Your turn: pick a tile", "Spike can bloom in this light!"]
}

test "the race stays through a peek, and gives way to the preview while you hold a tile" {
  tab = open_game(morning_game(seedlings([(:pip, 38), (:lurch, 39)])))
  race = prompt(tab)
  tab.click("Pip's stem tile")
  expect prompt(tab) == [
    "Sugar this round: Pip +1",
    "Strain: ←3 now (limit 24)",
    "Pip and Lurch would bloom, in a draw.",
  ]
  tab.click("Pip's stem tile")
  expect prompt(tab) == race
  tab.click("Next sun")
  expect prompt(tab) == race
}

test "the race is told just as harvesting that sill ends it" {
  set_time_limit(120s)

  // Pip has two lit leaves, Dot four and Lurch one, so the most sugar now doesn't settle it.
  var plants = with_dot_leaning(each(36, 37), 39)
  plants[0].sugar = each(37, 38, 39)
  told = prompt(open_game(morning_game(plants)))[2]
  harvested = open_game(morning_game(plants, turn: 5))
  wait(1s)
  [headline, reason] = prompt(harvested) else panic("the game didn't end")
  words = match headline {
    "You win!" => "and you would win!"
    "The computer wins" => "and the computer would win."
    "It's a draw" => "in a draw."
    else => panic("no such result")
  }

  expect told == "As things stand, {reason.cut_text(" bloomed").0} would bloom, {words}"
}
