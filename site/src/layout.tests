// How the page fits each screen. test/layout.mjs measures it word by word, with larger text too.
import test_tabs { BoundingBox, BrowserTab, css, wait }
import ./browsing {
  grow, open_game, open_with, prompt, prompt_lines, until_computer_moves, until_next_round,
}
import ./fixtures {
  game_at, morning_game, plant_with, played_until, seedling_with_sugar, seedlings, thicket,
  with_dot_leaning, with_hand, with_no_room, with_two_turns_to_pass,
}
import ./plant { Plant, Pot, seedling }

with test_tabs

const computer_misses = "The computer has no tile that fits, so it misses a turn."

// On a screen that may scroll, the buttons can be below the bottom edge.
table Screen   | width: Int | height: Int | may_scroll: Bool {
  zoomed_phone | 260        | 560         | true
  short_phone  | 320        | 640         | true
  narrow_phone | 320        | 800         | false
  squat_phone  | 360        | 740         | true
  small_phone  | 360        | 800         | false
  phone        | 390        | 800         | false
  tablet       | 768        | 1024        | false
  wide_tablet  | 1024       | 768         | false
  laptop       | 1366       | 650         | false
}

fn bottom(box: BoundingBox) -> F64 { box.y + box.height }

fn expect_apart(boxes: [BoundingBox], screen: Screen) {
  for i, box in boxes {
    expect 0.0 <= box.x and box.x + box.width <= F64(screen.width)
    expect not boxes[..i].any(other => other.overlaps(box))
  }
}

// Resizes the tab, and expects nothing to be cut off or to cover anything else.
fn expect_all_in_full(tab: BrowserTab, screen: Screen) {
  tab.resize(screen.width, screen.height)
  expect not tab.overflows_horizontally(
    css("html, .tag, .controls, .round, .cuts, .cuts li, .prompt, .tray h3, .turn-buttons, button")
  )

  parts = tab.bounding_boxes(
    css(".window, .round > :not(ul), .cuts li, .prompt, .tray h3, .controls button")
  )
  expect_apart(parts, screen)
  expect_apart(tab.bounding_boxes(css(".window, .round, .prompt, .tray, .turn-buttons")), screen)
  expect_apart(
    tab.bounding_boxes(css(".turns i, .cuts li, .tile span, .turn-buttons button")),
    screen,
  )
  expect bottom(tab.bounding_box(css(".turn-buttons"))) <= bottom(tab.bounding_box(css("main")))

  (frame, lines) = (tab.bounding_box(css(".prompt")), tab.bounding_boxes(css(".prompt > *")))
  expect_apart(lines, screen)
  expect lines.all(line => frame.y <= line.y and bottom(line) <= bottom(frame))
}

fn needs_scrolling(tab: BrowserTab, screen: Screen) -> Bool {
  tab.bounding_boxes(css(".window, .controls button")).any(box => bottom(box) > F64(screen.height))
}

test "late in a game, the window and the buttons fit on one screen" {
  set_time_limit(120s)
  tab = open_game(played_until(8, 1))
  for screen in Screen.all {
    expect_all_in_full(tab, screen)
    expect screen.may_scroll or not needs_scrolling(tab, screen)
  }
}

test "the shears, Pass, both cuts and tiles with no room show in full, and fit on one screen" {
  set_time_limit(120s)
  stuck = each(with_no_room(), with_two_turns_to_pass())
  late = game_at(:afternoon, stuck.sill.plants, turn: stuck.turns_taken + 1, round: 14)
  tab = open_game(each(stuck, with_hand(late, :you, stuck.seat(:you).hand)))
  if each(false, true) { tab.press("x") }
  expect tab.texts(css(".tile")) == ["no room", "no room"] and tab.is_visible("Pass")
  for screen in Screen.all {
    expect_all_in_full(tab, screen)
    expect screen.may_scroll or not needs_scrolling(tab, screen)
    expect tab.bounding_boxes(css(".turns i, .cuts li, .tile span, .turn-buttons button")).size
      == 4 + 2 + 2 + 5
  }
}

test "a long forecast shows in full" {
  set_time_limit(120s)
  tab = open_game(morning_game(with_dot_leaning(34, 39), turn: 2))
  tab.click("Dot's stem tile")
  expect tab.count(css(".bloom")) == 1 and tab.count(css(".peril")) == 1
  for screen in Screen.all { expect_all_in_full(tab, screen) }
}

test "a race and missed turns show in full, and from 360 wide up, move no button" {
  set_time_limit(120s)

  // The first ends in a race and the computer's missed turn, and the second in one each.
  (plants, round) = each(
    (seedlings([(:pip, 38), (:dot, 38), (:lurch, 39)]), 2),
    (seedlings([(:pip, 0), (:lurch, 0)]), 1),
  )

  tab = open_game(morning_game(plants, turn: 1, round: round))
  tab.set_frame_rate(2)
  wait(until_computer_moves)
  grow(tab, "Pip's stem tile")
  wait(until_computer_moves)
  expect prompt(tab).size == 5 and prompt(tab).has(computer_misses)
  quiet = open_with([seedling(:pip), seedling(:lurch)], :noon)
  for screen in Screen.all {
    expect_all_in_full(tab, screen)
    quiet.resize(screen.width, screen.height)
    expect screen.width < 360 or tab.bounding_box("Grow") == quiet.bounding_box("Grow")
  }
}

test "the prompt stretches for a very long race and news, until you pick a tile" {
  set_time_limit(120s)
  plants = [
    seedling_with_sugar(:pip, 36),
    plant_with(:spike, :right, [:swoon, :swoon, :stub]),
    Plant { ..thicket(:bea, :lurch), sugar: 20 },
    seedling(:lurch),
  ]

  tab = open_game(morning_game(plants, turn: 5, round: 1))
  small = Screen.short_phone
  tab.resize(small.width, small.height)
  usual = tab.bounding_box(css(".prompt")).height
  tab.set_frame_rate(2)
  wait(until_next_round)
  expect prompt_lines(tab) == [
    "The sun moved, and Spike toppled!",
    "Shade gave Bea spindly tiles.",
    computer_misses,
    "Pip and Bea can bloom in this light!",
    "As things stand, Bea would bloom, and you would win!",
  ]

  for screen in Screen.all { expect_all_in_full(tab, screen) }
  tab.resize(small.width, small.height)
  expect tab.bounding_box(css(".prompt")).height > usual
  tab.click("Pip's stem tile")
  expect tab.bounding_box(css(".prompt")).height == usual
}

test "a dead heat of all six plants shows in full" {
  set_time_limit(120s)
  tab = open_game(morning_game(seedlings(Pot.all.map(pot => (pot, 38)))))
  expect prompt(tab)[2]
    == "As things stand, Pip, Spike, Dot, Vera, Bea and Lurch would bloom, in a draw."
  for screen in Screen.all { expect_all_in_full(tab, screen) }
}
