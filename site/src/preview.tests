import test_tabs { BrowserTab, css, wait }
import ./browsing { open_game, pick_up, prompt_lines, until_next_round }
import ./computer
import ./fixtures { morning_game, plant_with, same_luck, self_play, with_dot_leaning }
import ./game { Game }

fn harvested_by(pot: Pot, board: Sill) -> Int {
  (board.after_harvest().plant(pot)?.sugar else 0) - (board.plant(pot)?.sugar else 0)
}

test "a tile's effects are the whole difference that it makes to the harvest" {
  set_time_limit(120s)
  var falls = 0
  for played in self_play(each(0..4)) {
    :turn(side) = played.stage() else continue
    for move in played.seat(side).moves() {
      (before, after) = (played.sill, played.sill.after_move(move))
      listed = effects(before, move)
      if not after.has(move.pot) { falls += 1 }
      for pot in Pot.all {
        expect listed.filter(effect => effect.pot == pot).sum(effect => effect.sugar)
          == harvested_by(pot, after) - harvested_by(pot, before)
      }
    }
  }

  expect falls > 0
}

test "the plants that a last tile is said to make leggy are the sunny ones that then draw spindly" {
  set_time_limit(120s)
  var smotherings = 0
  for seed in 0..12 {
    for played in self_play(seed).filter(position => position.turns_taken == 3) {
      :turn(side) = played.stage() else continue
      sunny = played.sill.plants.filter(plant => played.sill.earned_build(plant) == :sturdy)
      for move in played.seat(side).moves() {
        var next = copy played
        expect next.play(side, move)
        if next.stage() == :harvest { next.harvest() }
        if next.stage() != :sun_step { continue }
        next.step_sun(same_luck(0, 0))
        leggy = sunny.map(plant => plant.pot).filter(pot => {
          next.seat(pot.side).hand.any(drawn => drawn.pot == pot and drawn.stem.build == :spindly)
        })

        said = effects(played.sill, move).filter(effect => effect.is_smothered)
        expect said.map(effect => effect.pot) == leggy
        smotherings += leggy.size
      }
    }
  }

  expect smotherings > 0
}

fn tagged(tab: BrowserTab, selector: Str) -> List<Pot> {
  Pot.all.filter(pot => tab.count(css("#tag-{pot.name}{selector}")) > 0)
}

fn warned_pots(tab: BrowserTab) -> List<Pot> { tagged(tab, " :is(.doomed, .toppling)") }

// A pot warns by its face, or is drawn as toppling.
fn warnings_in_window(tab: BrowserTab) -> Int { tab.count(css(".in-sun .pot .doomed, .doom")) }

// The pots that are named in a line of the prompt that has this word.
fn named_with(tab: BrowserTab, word: Str) -> List<Pot> {
  lines = prompt_lines(tab).filter(line => line.contains(word))
  Pot.all.filter(pot => lines.any(line => line.contains(pot.label)))
}

fn bloom_and_result(tab: BrowserTab, verb: Str) -> (List<Pot>, List<Bool>)? {
  flowers = named_with(tab, verb)
  if flowers.is_empty() { return none }
  words = tab.texts(css(".prompt"))[0].lower_ascii().replace("would ", "")
  (flowers, ["you win", "computer win", "a draw"].map(end => words.contains(end)))
}

// Reads what the page foretells, makes the move, and reads what happened. It uses none of the
// rules.
fn expect_preview_to_come_true(tab: BrowserTab, moved: Pot) {
  standing = tagged(tab, ":not(.fallen)")
  bloom = bloom_and_result(tab, "would bloom")
  (in_words, on_tags) = (named_with(tab, "topple"), warned_pots(tab))
  in_window = warnings_in_window(tab)
  tab.press("s")
  (on_peeked_tags, in_peeked_window) = (warned_pots(tab), warnings_in_window(tab))

  tab.press("g")
  tab.set_frame_rate(2)
  wait(until_next_round)
  fell = tagged(tab, ".fallen").filter(pot => standing.has(pot))
  expect on_tags == fell and on_peeked_tags == fell
  expect in_window == fell.size and in_peeked_window == fell.size
  expect in_words == fell.filter(pot => pot == moved)
  expect bloom == bloom_and_result(tab, "bloomed")
  if tab.count(css(".result")) > 0 { expect tab.count(css(".doomed, .trembling")) == 0 }
}

test "near the limits, the last tile does just what its preview said" with test_tabs {
  set_time_limit(120s)
  var plants = with_dot_leaning(each(34, 35), each(20, 39))

  // This Vera can't stand at noon, whatever you grow. Without Pip, Dot is your last pot.
  plants[2] = plant_with(:vera, :right, [:swoon, :swoon, :stub])
  if each(false, true) { plants.retain(grown => grown.pot != :pip) }
  tab = open_game(morning_game(plants))
  tab.click("Dot's stem tile")
  expect tab.is_enabled("Next spot")
  if each(false, true) { tab.press("right") }
  expect_preview_to_come_true(tab, :dot)
}

// The last position in which the round's fourth turn was yours, and wasn't passed, in a game of
// Wary against itself.
fn last_fourth_turn(seed: Int) -> Game {
  positions = self_play(seed).filter(played => played.stage() == :turn(:you))
  positions.last_where(played => {
    played.turns_taken == 3 and computer.choose(played.seat(:you), :wary) is not none
  }) else panic("the game was too short")
}

test "late in a real game, the last tile does just what its preview said" with test_tabs {
  set_time_limit(120s)
  played = last_fourth_turn(each(0..12))
  move = computer.choose(played.seat(:you), :wary) else panic("no move")
  tab = open_game(played)
  pick_up(tab, move)
  if each(false, true) { tab.press("right") }
  expect_preview_to_come_true(tab, move.pot)
}

// For each pot, the sum of these figures on its tag.
fn figures(tab: BrowserTab, selector: Str) -> List<Int> {
  Pot.all.map(pot => {
    tab.texts(css("#tag-{pot.name} {selector}")).sum(text => text.to_int() else panic("no figure"))
  })
}

test "however a round ends, the sugar and the next round that were promised are what comes"
    with test_tabs {
  set_time_limit(120s)

  // Dot falls now or at noon, unless it blooms, and Vera at noon. Either may be a last pot.
  var plants = with_dot_leaning(each(20, 35), 20)
  plants[2] = plant_with(:vera, :right, [:swoon, :swoon, :stub])
  if each(false, true) { plants.retain(grown => grown.pot != :pip) }
  if each(false, true) { plants.retain(grown => grown.pot != :lurch) }
  tab = open_game(morning_game(plants))
  tab.set_frame_rate(2)
  tab.click("Dot's stem tile")
  if each(false, true) { tab.press("right") }
  expect named_with(tab, "Sugar this round").is_empty() == (tab.count(css(".coming")) == 0)

  tab.press("s")
  (stored, coming) = (figures(tab, ".sugar > span > b"), figures(tab, ".coming"))
  has_next_round = tab.has_text(css(".peek"), "A peek at next round")
  tab.press("g")
  wait(until_next_round)
  expect has_next_round == (tab.count(css(".result")) == 0)
  if has_next_round {
    expect figures(tab, ".sugar > span > b") == stored and figures(tab, ".coming") == coming
  } else {
    expect figures(tab, ".sugar > span > b") == List.filled_by(6, i => stored[i] + coming[i])
  }
}

test "near the limits, a last cut does just what its preview said" with test_tabs {
  set_time_limit(120s)

  // Without Pip, Dot is your last pot. The cuts save it, doom it and topple it.
  var plants = fixtures.with_counterweight()
  plants[1].sugar = each(20, 36)
  if each(false, true) { plants.retain(grown => grown.pot != :pip) }
  pull = each("14→ now", "23→ now", "26→ now")
  tab = open_game(fixtures.game_at(:afternoon, plants))
  tab.click("Dot's shears")
  for _ in 0..12 {
    if not tab.has_text(css(".prompt"), pull) { tab.press("right") }
  }

  expect tab.has_text(css(".prompt"), pull)
  expect_preview_to_come_true(tab, :dot)
}
