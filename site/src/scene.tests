import test_tabs { BrowserTab, css, wait }
import ./browsing {
  drawn_leaves, numbers, open_game, pick_up, prompt_lines, until_computer_moves, until_harvest,
  until_next_round, until_shadows_settle,
}
import ./computer
import ./fixtures {
  at, game_at, morning_game, plant_with, played_until, self_play, with_counterweight,
  with_dot_leaning,
}
import ./game { Game }
import ./preview { Preview }
import ./sill { Move, cutting, growing }
import ./spots
import ./tiles { Facing }

with test_tabs

fn positions(tab: BrowserTab, within: Str, class: Str) -> List<(F64, F64)> {
  List.filled_by(tab.count(css("{within} {class}")), i => {
    moved = numbers(tab, "{within} :nth-child({i + 1} of {class})", "transform")
    (moved[0], moved[1])
  })
}

// Each shadow in the outline is "M left top H right L foot_right bottom H foot_left Z".
fn is_sunlit(x: F64, y: F64, outline: [F64]) -> Bool {
  not outline.chunks(6).any(corners => {
    [left, top, right, foot_right, bottom, foot_left] = corners else panic("a corner is missing")
    down = (y - top) / (bottom - top)
    down > 0.0 and left + (foot_left - left) * down <= x <= right + (foot_right - right) * down
  })
}

// The leaves that are drawn for a pot, and those of them that the drawn sunlight touches.
data Seen { pot: Pot, leaves: List<(F64, F64)>, touched: List<(F64, F64)> }

fn Seen.is_sunny(self) -> Bool { 2 * @touched.size > @leaves.size }

// Works out the light from the SVG, with none of the rules, and expects the tags, the sparkles
// and the leaves' droop to agree with it.
fn checked_light(tab: BrowserTab) -> List<Seen> {
  expect tab.attribute(css(".in-shade"), "clip-path") == "url(#shadows)"
  outline = numbers(tab, "#shadows path", "d")
  var all = List<Seen>()
  for pot in Pot.all {
    blades = drawn_leaves(tab, ".in-sun [data-leaves={pot.name}]")
    leaves = blades.map(blade => blade.middle)
    touched = leaves.filter(((x, y)) => {
      [-21.0, -7.0, 7.0, 21.0].any(along => is_sunlit(x + along, y, outline))
    })

    // Just the leaves in the sun are level, and no part of another hangs out into it.
    expect blades.filter(blade => blade.is_level()).map(blade => blade.middle) == touched
    expect blades.all(blade => {
      blade.is_level() or not blade.outline.any(((x, y)) => is_sunlit(x, y, outline))
    })

    expect tab.count(css(".in-shade [data-leaves={pot.name}] .leaf")) == leaves.size
    expect tab.texts(css("#tag-{pot.name} .exposure > :last-child"))
      == (if leaves.is_empty() { [] } else { ["{touched.size}/{leaves.size}"] })
    all.push(Seen { pot, leaves, touched })
  }

  expect positions(tab, ".scene", ".sparkle") == all.flat_map(seen => seen.touched)

  // Each shadow hangs from a leaf.
  expect outline.chunks(6).map(corners => ((corners[0] + corners[2]) / 2.0, corners[1]))
    == all.flat_map(seen => seen.leaves)
  all
}

test "under every sun, the leaves that score are those that the drawn sunlight touches" {
  set_time_limit(120s)
  played = played_until(each(4..=8), 1)
  tab = open_game(played)
  light = checked_light(tab)
  expect light.all(seen => seen.leaves.is_empty() != played.sill.has(seen.pot))
  expect 0 < light.sum(seen => seen.touched.size) < tab.count(css(".in-sun .leaf"))
}

// The marks in the window have to show just how one picture differs from the other.
fn expect_losses(tab: BrowserTab, without_move: [Seen], with_move: [Seen]) {
  expect positions(tab, ".scene", ".loss") == with_move.flat_map(seen => {
    seen.leaves.filter(
      leaf => without_move[Int(seen.pot)].touched.has(leaf) and not seen.touched.has(leaf)
    )
  })
}

// Those of this plant's leaves that are marked as coming off.
fn cut_leaves(tab: BrowserTab, seen: Seen) -> List<(F64, F64)> {
  positions(tab, ".trial-cut .cut-line", ".blade").filter(leaf => seen.leaves.has(leaf))
}

fn expect_topplings(tab: BrowserTab, standing: [Seen], shown: [Seen]) {
  gone = Pot.all.filter(pot => {
    shown[Int(pot)].leaves.size + cut_leaves(tab, standing[Int(pot)]).size
      < standing[Int(pot)].leaves.size
  })

  expect Pot.all.filter(pot => tab.count(css("#tag-{pot.name} .fate")) > 0) == gone
  expect tab.count(css(".doom")) == gone.size

  // A plant that stands is missing just the leaves that are marked.
  for seen in standing.filter(seen => not gone.has(seen.pot)) {
    expect cut_leaves(tab, seen)
      == seen.leaves.filter(leaf => not shown[Int(seen.pot)].leaves.has(leaf))
  }
}

fn expect_sugar_changes(tab: BrowserTab, without_move: [Seen], with_move: [Seen]) {
  var changes = List<Text>()
  for i, seen in with_move {
    change = seen.touched.size - without_move[i].touched.size
    if change > 0 { changes.push("{seen.pot.label} +{change}") }
    if change < 0 { changes.push("{seen.pot.label} −{-change}") }
  }

  expect prompt_lines(tab)[0]
    == "Sugar this round: {if changes.is_empty() { "no change" } else { changes.join(", ") }}"
}

fn aim(tab: BrowserTab, sill: Sill, move: Move) {
  pick_up(tab, move)
  moves = spots.for_tool(sill, move.pot, move.tool()).map(spot => spot.move)
  first = spots.suggested(sill, move.pot, move.tool()) else panic("no room")
  (some(from), some(to)) = (moves.find(first), moves.find(move)) else panic("no such spot")
  for _ in 0..(to - from).floor_mod(moves.size) { tab.press("right") }
}

fn toggle_peek(tab: BrowserTab) {
  tab.press("s")
  wait(until_shadows_settle)
}

// Checks the window with and without the move, under this sun and the next.
fn expect_true_previews(played: Game, move: Move) {
  tab = open_game(played)
  plain = checked_light(tab)
  toggle_peek(tab)
  peeked = checked_light(tab)
  expect_topplings(tab, plain, peeked)

  aim(tab, played.sill, move)
  peeked_with_move = checked_light(tab)
  expect_losses(tab, peeked, peeked_with_move)
  expect_topplings(tab, plain, peeked_with_move)

  toggle_peek(tab)
  with_move = checked_light(tab)
  expect_losses(tab, plain, with_move)
  expect_topplings(tab, plain, with_move)
  expect_sugar_changes(tab, plain, with_move)

  // A warning of the moved plant's own fall takes this line's place.
  lasting = peeked_with_move.filter(seen => not seen.leaves.is_empty()).map(seen => seen.pot)
  leggy = lasting.filter(pot => plain[Int(pot)].is_sunny() and not with_move[Int(pot)].is_sunny())
  expect Pot.all.filter(pot => tab.texts(css(".leggy")).any(line => line.contains(pot.label)))
    == (if lasting.has(move.pot) { leggy } else { [] })
}

test "under every sun, a shady tile's preview and its peek tell what their drawn sunlight does" {
  set_time_limit(120s)
  round = each(3..=7)
  played = played_until(round, round)
  move = played.seat(:you).moves().max_by(move => Preview(played.sill, move, false).darkened.size)
    else panic("no move")

  expect not Preview(played.sill, move, false).darkened.is_empty()
  expect_true_previews(played, move)
}

test "a plant that's previewed as toppling, now or at the next sun, throws no shadow" {
  set_time_limit(120s)
  move = growing(:dot, :knee, at(12, 7), Facing.all[each(0..2)])
  expect_true_previews(morning_game(with_dot_leaning(0, 0)), move)
}

test "under every sun, a deep cut's preview and its peek tell what their drawn sunlight does" {
  set_time_limit(120s)
  round = each(3..=7)
  board = played_until(round, round).sill
  played = game_at(board.sun, board.plants, turn: 2)
  move = played.seat(:you).cuts().max_by(move => preview.effects(board, move).size)
  expect_true_previews(played, move else panic("no cut"))
}

test "a cut that saves its pot, dooms it or topples it is previewed in the light that it leaves" {
  set_time_limit(120s)
  plants = with_counterweight()
  expect_true_previews(
    game_at(:afternoon, plants),
    cutting(:dot, plants[1].pieces[each(8, 15, 12)]),
  )
}

test "the cuttings that were marked drop away, and leave the light that was previewed" {
  plants = with_dot_leaning(0, 0)
  played = game_at(:noon, plants)
  tab = open_game(played)
  aim(tab, played.sill, cutting(:dot, plants[1].pieces[8]))
  expect tab.count(css(".trial-cut .cut-line :not(.blade)")) == 4
  expect positions(tab, ".scene", ".snip") == [(504.0, -222.0)]
  previewed = checked_light(tab)
  toggle_peek(tab)
  peeked = checked_light(tab)

  tab.press("g")
  wait(until_harvest)
  expect tab.count(css(".trial-cut")) == 0
    and tab.count(css(".dropping .cut-line :not(.blade)")) == 4
  expect checked_light(tab) == previewed
  expect stored_sugar(tab) == plants.map(grown => previewed[Int(grown.pot)].touched.size)

  // By then the cuttings have gone too, and the shadows have swung to the next sun.
  wait(until_next_round)
  expect tab.count(css(".dropping")) == 0 and checked_light(tab) == peeked
}

test "the computer's cuttings show where they grew" {
  plants = [plant.seedling(:pip), plant_with(:vera, :right, [:swoon, :swoon])]
  tab = open_game(game_at(:noon, plants, round: 1), level: :wary)
  before = checked_light(tab)[Int(Pot.vera)].leaves
  wait(until_computer_moves)
  after = checked_light(tab)[Int(Pot.vera)].leaves
  expect after.size < before.size
  expect positions(tab, ".dropping .cut-line", ".blade")
    == before.filter(leaf => not after.has(leaf))
}

fn stored_sugar(tab: BrowserTab) -> List<Int> {
  tab.texts(css(".sugar > span > b")).map(figure => figure.to_int() else panic("no figure"))
}

test "a last tile that's grown from a peek is harvested in the drawn light, and the peek comes true" {
  set_time_limit(120s)
  round = each(2, 4, 6)
  played = self_play(round + 10).first_where(position => {
    position.round >= round and position.turns_taken == 3 and position.stage() == :turn(:you)
  }) else panic("the game was too short")

  tab = open_game(played)
  before = stored_sugar(tab)
  aim(tab, played.sill, computer.choose(played.seat(:you), :wary) else panic("no move"))
  previewed = numbers(tab, "#shadows path", "d")
  toggle_peek(tab)
  (peeked, peeked_outline) = (checked_light(tab), numbers(tab, "#shadows path", "d"))

  // The shadows have to swing back from the peek before the sugar is stored.
  tab.press("g")
  wait(until_shadows_settle)
  expect numbers(tab, "#shadows path", "d") == previewed and stored_sugar(tab) == before
  wait(until_harvest - until_shadows_settle)
  light = checked_light(tab).filter(seen => not seen.leaves.is_empty())
  expect stored_sugar(tab) == List.filled_by(light.size, i => before[i] + light[i].touched.size)
  expect tab.count(css(".gain")) == light.sum(seen => seen.touched.size)

  wait(until_next_round)
  expect checked_light(tab) == peeked and numbers(tab, "#shadows path", "d") == peeked_outline
}
