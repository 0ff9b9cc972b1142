// Pruning on the page, from picking up the shears to the news.
import test_tabs { BrowserTab, css, wait }
import ./browsing {
  grow, open_at_noon, open_game, prompt_lines, saved_game, until_computer_moves, until_harvest,
  until_next_round,
}
import ./fixtures {
  game_at, morning_game, plant_with, with_counterweight, with_cut_spent, with_dot_leaning,
  with_no_room,
}

with test_tabs

const both_unspent: List<Text> = ["Your cut: unspent", "Computer's cut: unspent"]

fn cuts(tab: BrowserTab) -> List<Text> { tab.texts(css(".cuts li")) }
fn strain(tab: BrowserTab) -> Text { tab.texts(css("#tag-dot .strain"))[0] }

fn aim_at(tab: BrowserTab, x: F64, y: F64) {
  tab.click("Dot's shears")
  tab.point_at(css(".scene"), x, y)
}

test "cutting a doomed plant's top leaf saves it, and spends your cut for good" {
  tab = open_at_noon()
  expect strain(tab) == "Strain 20→ next 26→" and cuts(tab) == both_unspent
  tab.press("p")
  expect tab.is_disabled("Pip's shears") and not tab.is_visible("Pass")

  aim_at(tab, 648.0, -336.0)
  expect tab.count(css(".spot")) == 7 and not tab.is_visible("Grow")
  expect prompt_lines(tab) == ["Sugar this round: Dot −1", "Strain: 15→ now, 21→ next (limit 24)"]
  tab.click("Cut")
  expect prompt_lines(tab) == ["Dot was pruned."]
  expect tab.texts(css("[data-hand=dot]")) == ["Dot Pruned this round"]

  wait(until_next_round)
  tab.reload()
  expect tab.is_visible("Round 3 · Afternoon") and strain(tab) == "Strain 21→ next 27→"
  tab.press("x")
  expect tab.is_enabled("Dot's leaf tile")
    and tab.is_disabled("Dot's shears")
    and tab.is_disabled("Grow")
  expect cuts(tab) == ["Your cut: spent", "Computer's cut: unspent"]
}

test "a cut stalk keeps its sugar, and grows on from its new top" {
  tab = open_at_noon(sugar: 12)
  aim_at(tab, 504.0, -216.0)
  tab.pointer_down()
  tab.pointer_up()
  expect tab.count(css(".in-sun [data-pot=dot] .to-stalk")) == 5
  expect tab.count(css(".in-sun [data-leaves=dot] .leaf")) == 3
  expect strain(tab) == "Strain 6→ next 9→"
    and tab.texts(css("#tag-dot .sugar")) == ["12/40 sugar +3"]
  expect tab.attribute(css(".in-sun [data-pot=dot] :has(> .bud)"), "transform")
    == "translate(504 -192)"

  wait(until_next_round)
  grow(tab, "Dot's stem tile")
  expect saved_game(tab).sill.plants[1].pieces[8].from == fixtures.at(10, 4)
  expect tab.texts(css("[data-hand=dot]")) == ["Dot Grown this round"]
}

test "a cut that lets the light onto a rival is previewed as that rival's win" {
  tab = open_game(morning_game(with_dot_leaning(0, 38)))
  aim_at(tab, 648.0, -336.0)
  expect prompt_lines(tab) == [
    "Sugar this round: Dot −1, Lurch +1",
    "Strain: 9→ now (limit 24)",
    "Lurch would bloom, and the computer would win.",
  ]
  tab.click("Cut")
  wait(until_harvest)
  expect prompt_lines(tab) == ["Lurch bloomed in round 2, with 40 sugar."]
}

test "cutting off a counterweight topples the pot, as its preview warns" {
  tab = open_game(game_at(:afternoon, with_counterweight()))
  expect strain(tab) == "Strain 19→ next 28→"
  aim_at(tab, 384.0, -72.0)
  expect prompt_lines(tab) == [
    "Sugar this round: Dot −5, Vera +1",
    "Strain: 26→ now, 32→ next (limit 24)",
    "Dot would topple at once!",
  ]
  tab.click("Cut")
  expect prompt_lines(tab) == ["Dot lost its balance, and toppled!"]
    and tab.count(css(".fall .leaf")) == 4
}

test "a finger can choose between a leaf and the stem behind it" {
  (x, y, stalks, pull) = each((456.0, -144.0, 4, "3→"), (432.0, -120.0, 3, "1→"))
  var plants = with_dot_leaning(0, 0)
  plants[1] = plant_with(:dot, :right, [:post, :knee])
  tab = open_game(game_at(:noon, plants))
  expect strain(tab) == "Strain 4→ next 4→"
  tab.tap("Dot's shears")
  tab.finger_down(css(".scene"), x, y)
  tab.finger_up()
  expect cuts(tab) == both_unspent
  tab.tap("Cut")
  expect prompt_lines(tab) == ["Dot was pruned."] and strain(tab) == "Strain {pull} next {pull}"
  expect tab.count(css(".in-sun [data-pot=dot] .to-stalk")) == stalks
  expect saved_game(tab).sill.plants[1].leaves()[2..] == [fixtures.at(6 + stalks, 3)]
}

test "the shears can be picked up, put back, aimed and used from the keyboard" {
  tab = open_at_noon()
  before = (tab.screen(), tab.attribute(css("#shadows path"), "d"))
  for key in ["z", "c", "g"] { tab.press(key) }
  for key in ["x", each("x", "escape")] { tab.press(key) }
  expect (tab.screen(), tab.attribute(css("#shadows path"), "d")) == before
  for key in ["x", "left", "g"] { tab.press(key) }
  expect prompt_lines(tab) == ["Dot was pruned."] and strain(tab) == "Strain 11→ next 16→"
}

test "a plant that has grown this round can't be pruned, even by its key" {
  tab = open_game(morning_game(with_dot_leaning(0, 0), turn: 2))
  grow(tab, "Dot's stem tile")
  wait(until_computer_moves)
  tab.press("x")
  expect tab.is_enabled("Pip's stem tile") and tab.is_disabled("Grow")
  expect not tab.is_visible("Dot's shears")
}

test "you can prune when no tile fits, or pass with the shears still in your hand" {
  (button, told, left) =
    each(("Cut", "Dot was pruned.", "spent"), ("Pass", "You passed.", "unspent"))
  tab = open_game(with_no_room())
  tab.click("Dot's shears")
  tab.click(button)
  expect prompt_lines(tab) == [told]
    and cuts(tab)[0] == "Your cut: {left}"
    and tab.is_disabled("Grow")
}

test "a new game restores both cuts" {
  tab = open_game(
    with_cut_spent(with_cut_spent(morning_game(with_dot_leaning(0, 0)), :you), :computer)
  )
  expect cuts(tab) == ["Your cut: spent", "Computer's cut: spent"]
  tab.click("New game")
  tab.click("Play Hasty")
  expect cuts(tab) == both_unspent
}
