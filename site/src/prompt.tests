import test_tabs { BrowserTab, css, wait }
import ./browsing {
  grow, open_game, open_with, prompt, prompt_lines, saved_game, until_computer_moves, until_harvest,
  until_next_round,
}
import ./fixtures {
  game_at, morning_game, seedling_with_sugar, seedlings, thicket, with_cut_spent, with_dot_leaning,
  with_hand, with_no_room,
}
import ./hand { Draw }
import ./plant { seedling }
import ./sill { Sill }

with test_tabs

const you_miss = "You have no tile that fits, so you miss a turn."
const computer_misses = "The computer has no tile that fits, so it misses a turn."

test "the harvest pays what the tags promised, and a missed turn is explained" {
  tab = open_with([seedling_with_sugar(:pip, 5), seedling(:lurch)], :noon, stem: 2)
  grow(tab, "Pip's stem tile")
  expect prompt(tab) == ["The computer is choosing…", "Pip inched up."]
  expect tab.count(css(".taken.side-you")) == 1 and tab.count(css(".taken")) == 1
  wait(until_computer_moves)
  expect prompt(tab)[2..] == ["Lurch inched up.", you_miss, computer_misses]
  expect tab.texts(css(".sugar")) == ["5/40 sugar +3", "0/40 sugar +3"]
  wait(until_harvest)
  expect tab.texts(css(".sugar")) == ["8/40 sugar", "3/40 sugar"] and tab.count(css(".gain")) == 6
}

test "the news has a verb for each sort of tile" {
  (held, button, told) = each(
    (Draw { pot: :dot, stem: :knee, leaf: :pair }, "Dot's leaf tile", "Dot filled out."),
    (Draw { pot: :dot, stem: :bolt, leaf: :reach }, "Dot's stem tile", "Dot shot up."),
    (Draw { pot: :dot, stem: :bolt, leaf: :reach }, "Dot's leaf tile", "Dot lunged out."),
  )

  tab = open_game(with_hand(game_at(:noon, [seedling(:dot), seedling(:lurch)]), :you, [held]))
  grow(tab, button)
  expect prompt_lines(tab) == [told]
}

test "if nothing that you draw fits, you miss the round's first turn, and are told why" {
  tab = open_game(morning_game([seedling(:pip), thicket(:spike, :pip), seedling(:lurch)], turn: 5))
  wait(until_next_round)
  expect tab.is_visible("Round 3 · Noon") and tab.texts(css(".tile")) == ["no room", "no room"]
  expect prompt(tab) == ["The computer is choosing…", "Shade gave Pip spindly tiles.", you_miss]
}

test "you're told why you have two turns running, until you take the second" {
  tab = open_game(morning_game([seedling(:pip), seedling(:dot), seedling(:lurch)], turn: 1))
  wait(until_computer_moves)
  expect prompt(tab) == ["Your turn: pick a tile", "Lurch inched up."]
  grow(tab, "Pip's stem tile")
  expect prompt(tab) == ["Your turn: pick a tile", "Pip inched up.", computer_misses]
  grow(tab, "Dot's stem tile")
  expect prompt(tab) == ["Lit leaves store sugar", "Dot inched up."]
}

test "when you both miss a turn, you're told in the order of the turns" {
  tab = open_game(morning_game([seedling(:pip), seedling(:lurch)], turn: 1))
  wait(until_computer_moves)
  grow(tab, "Pip's stem tile")
  expect prompt(tab) == ["Lit leaves store sugar", "Pip inched up.", computer_misses, you_miss]
}

test "if nothing that the computer draws fits, you're told after the sun's step" {
  board = Sill([seedling(:pip), thicket(:bea, :lurch), seedling(:lurch)], :morning)
  tab = open_game(with_cut_spent(game.Game(board, fixtures.same_luck(0, 0)), :you))
  grow(tab, "Pip's stem tile")

  // It misses two turns here, on either side of yours.
  expect prompt(tab)[1..] == ["Pip inched up.", computer_misses, you_miss]
  wait(until_next_round)
  expect tab.is_visible("Round 2 · Noon")
  expect prompt(tab) == ["Your turn: pick a tile", "Shade gave Bea spindly tiles.", computer_misses]
}

test "a round in which nobody can grow or prune has one line for each player" {
  played = morning_game([seedling(:pip), thicket(:spike, :pip)], turn: 5)
  tab = open_game(with_cut_spent(played, :computer))
  wait(until_next_round)
  expect prompt(tab)[1..] == ["Shade gave Pip spindly tiles.", you_miss, computer_misses]
}

test "when no tile fits but you could prune, the game waits until you pass" {
  tab = open_game(with_no_room(turn: 3))
  wait(20s)
  expect prompt(tab)[0] == "No tile fits: prune or pass" and not prompt(tab).has(you_miss)
  if each(false, true) { tab.click("Pass") } else { tab.press("p") }
  expect prompt(tab) == ["Lit leaves store sugar", "You passed."] and not tab.is_visible("Pass")
  expect saved_game(tab).seat(:you).has_cut and tab.texts(css(".tile")) == ["no room", "no room"]
}

test "when no tile fits and your cut is spent, there's no wait" {
  tab = open_game(with_cut_spent(with_no_room(turn: 3), :you))
  wait(until_computer_moves)
  expect prompt(tab)[0] == "Lit leaves store sugar" and prompt(tab)[2..] == [you_miss]
}

test "a plant that ends the round shaded draws spindly tiles, and you're told why" {
  tab = open_with([seedling(:spike), seedling(:dot)], :noon, stem: 2)
  tab.click("Dot's stem tile")
  tab.click("Dot's leaf tile")
  tab.click("Grow")
  wait(until_computer_moves + until_next_round)
  expect prompt(tab) == ["The computer is choosing…", "Shade gave Dot spindly tiles."]
  expect tab.texts(css("[data-hand=dot] h3")) == ["Dot spindly"]
}

test "you're warned of a rival that's about to bloom, and can see a tile prevent it" {
  tab = open_with([seedling_with_sugar(:spike, 38), seedling(:dot)], :noon, stem: 2)
  expect prompt(tab) == ["Your turn: pick a tile", "Spike can bloom in this light!"]
  expect tab.attribute(css(".tag.ripe"), "id") == "tag-spike"
  tab.click("Dot's stem tile")
  expect tab.count(css(".tag.ripe")) == 0
}

test "when two plants can bloom, you're told who would win, on the second turn or the fourth" {
  tab = open_game(morning_game(seedlings([(:pip, 38), (:lurch, 39)]), turn: each(2, 4)))
  expect prompt(tab) == [
    "Your turn: pick a tile",
    "Pip and Lurch can bloom in this light!",
    "As things stand, Lurch would bloom, and the computer would win.",
  ]
}

test "every plant that can bloom is named, and then the one that would" {
  tab = open_game(morning_game(seedlings([(:pip, 39), (:dot, 38), (:lurch, 38)])))
  expect prompt(tab)[1..] == [
    "Pip, Dot and Lurch can bloom in this light!",
    "As things stand, Pip would bloom, and you would win!",
  ]
}

test "a dead heat is told as a draw" {
  tab = open_game(morning_game(seedlings([(:pip, 38), (:lurch, 38)])))
  expect prompt(tab)[1..] == [
    "Pip and Lurch can bloom in this light!",
    "As things stand, Pip and Lurch would bloom, in a draw.",
  ]
}

test "a dead heat between one player's plants is told as that player's win" {
  tab = open_game(morning_game(seedlings([(:pip, 37), (:vera, 38), (:lurch, 38)])))
  expect prompt(tab)[1..] == [
    "Vera and Lurch can bloom in this light!",
    "As things stand, Vera and Lurch would bloom, and the computer would win.",
  ]
}

test "nothing follows the warning of a lone plant that can bloom" {
  tab = open_game(morning_game(seedlings([(:spike, 38), (:dot, 0)])))
  expect prompt(tab) == ["Your turn: pick a tile", "Spike can bloom in this light!"]
}

test "the race stays through a peek, and gives way to the preview while you hold a tile" {
  tab = open_game(morning_game(seedlings([(:pip, 38), (:lurch, 39)])))
  race = prompt(tab)
  tab.click("Pip's stem tile")
  expect prompt(tab) == [
    "Sugar this round: Pip +1",
    "Strain: ←3 now (limit 24)",
    "Pip and Lurch would bloom, in a draw.",
  ]
  tab.click("Pip's stem tile")
  expect prompt(tab) == race
  tab.click("Next sun")
  expect prompt(tab) == race
}

test "the race is told just as harvesting that sill ends it" {
  set_time_limit(120s)

  // Pip has two lit leaves, Dot four and Lurch one, so the most sugar now doesn't settle it.
  var plants = with_dot_leaning(each(36, 37), 39)
  plants[0].sugar = each(37, 38, 39)
  told = prompt(open_game(morning_game(plants)))[2]
  harvested = open_game(morning_game(plants, turn: 5))
  wait(until_harvest)
  [headline, reason] = prompt(harvested) else panic("the game didn't end")
  words = match headline {
    "You win!" => "and you would win!"
    "The computer wins" => "and the computer would win."
    "It's a draw" => "in a draw."
    else => panic("no such result")
  }

  expect told == "As things stand, {reason.cut_text(" bloomed").0} would bloom, {words}"
}

test "the result of a race is shown straight below its threats, and above the news" {
  tab = open_game(morning_game(seedlings([(:pip, 38), (:lurch, 39)]), turn: 1))
  wait(until_computer_moves)
  [moved, threats, result] = tab.bounding_boxes(css(".prompt p")) else panic("a line is missing")
  expect threats.y < result.y < moved.y
}
