import test_tabs { BoundingBox, BrowserTab, css, open_tab, wait }
import ./browsing { open_game, open_with, until_shadows_settle }
import ./fixtures { game_at, plant_with, seedling_with_sugar, seedlings }
import ./grid
import ./plant { seedling }

with test_tabs

// Where the browser shows each match, measured in the grid's squares. A hidden one isn't listed.
fn shown_in_squares(tab: BrowserTab, selector: Str) -> List<BoundingBox> {
  // Otherwise a leaf might still be unfurling.
  tab.set_reduced_motion(true)
  side = tab.bounding_box(css(".scene")).width * F64(grid.cell_size) / F64(outlines.view_width)
  tab.bounding_boxes(css(selector)).map(box => {
    BoundingBox {
      x: box.x / side,
      y: box.y / side,
      width: box.width / side,
      height: box.height / side,
    }
  })
}

fn middle_x(box: BoundingBox) -> F64 { box.x + box.width / 2.0 }

fn is_about(squares: F64, expected: F64) -> Bool { (squares - expected).abs() < 0.05 }

test "a picked tile's striped shadow shows, from its new leaf down to the sill" {
  tab = open_with([seedling(:dot), seedling(:lurch)], :noon)
  tab.click("Dot's stem tile")
  [_, _, leaf] = shown_in_squares(tab, ".in-sun [data-leaves=dot] .leaf") else panic("no new leaf")
  [shadow] = shown_in_squares(tab, ".trial-shadow") else panic("not one shadow")
  expect is_about(shadow.width, 1.0) and is_about(shadow.height, 4.0)
  expect is_about(middle_x(shadow), middle_x(leaf))
  expect is_about(shadow.y, leaf.y + leaf.height / 2.0)
  expect tab.attribute(css(".trial-shadow"), "fill") == "url(#stripes)"
}

test "a new game shows twelve sparkles, one at each leaf" {
  tab = open_tab("/")
  sparkles = shown_in_squares(tab, ".sparkle")
  leaves = shown_in_squares(tab, ".in-sun .leaf")
  expect sparkles.size == 12 and leaves.size == 12
  for i, leaf in leaves {
    expect sparkles[i].overlaps(leaf) and is_about(middle_x(sparkles[i]), middle_x(leaf))
  }
}

test "a browser shows a rim round each leaf that a cut leaves, and marks the one that it takes" {
  set_time_limit(120s)
  tab = open_with([plant_with(:dot, :right, [:swoon]), seedling(:lurch)], :noon)
  leaves = shown_in_squares(tab, ".in-sun [data-leaves=dot] .leaf")
  tab.click("Dot's shears")
  marked = shown_in_squares(tab, ".in-sun .picked-out .blade, .trial-cut .cut-line .blade")
  expect leaves.size == 3 and marked.size == 3
  for i, leaf in leaves {
    expect marked[i].overlaps(leaf) and is_about(middle_x(marked[i]), middle_x(leaf))
  }

  // With less motion, the cutting stays where it was until it goes.
  tab.click("Cut")
  expect shown_in_squares(tab, ".dropping .cut-line .blade") == marked[2..]
}

test "the peek's banner clears the noon sun" {
  tab = open_with([seedling(:dot), seedling(:lurch)], :morning)
  tab.click("Next sun")
  wait(until_shadows_settle)
  expect not tab.bounding_box(css(".peek")).overlaps(tab.bounding_box(css(".sun")))
}

test "under any sun, a wide banner holds its words, and covers no sun, leaf or tag" {
  set_time_limit(120s)

  // Dot reaches the top row, and Lurch is about to bloom.
  tall = plant_with(:dot, :left, [:stub; 10])
  tab = open_with([tall, seedling_with_sugar(:lurch, 39)], Sun.all[each(0..5)], leaf: 1)
  tab.click("Next sun")
  wait(until_shadows_settle)
  expect tab.has_text(css(".peek"), "if nobody blooms first")
  banner = tab.bounding_box(css(".peek rect"))
  expect tab.bounding_box(css(".peek text")).width < banner.width
  expect not tab.bounding_boxes(css(".sun, .next-sun, .leaf, .tag"))
    .any(box => box.overlaps(banner))
}

test "the banners for a sun that ends the game hold their words" {
  set_time_limit(120s)
  (sugar, words) = each((0, "As things stand"), (39, "would end the game, if nobody blooms first"))
  doomed = plant_with(:vera, :right, [:swoon, :swoon, :stub])
  tab = open_with([seedling_with_sugar(:pip, sugar), doomed], :morning)
  tab.click("Next sun")
  expect tab.has_text(css(".peek"), words)
  expect tab.bounding_box(css(".peek text")).width < tab.bounding_box(css(".peek rect")).width
}

test "the banners for a plain peek and for no next round hold their words" {
  set_time_limit(120s)

  // Afternoon is the longest of the suns' names.
  (sugar, words) =
    each((0, "A peek at next round: afternoon"), (39, "No next round: the game would end first"))
  tab = open_game(game_at(:noon, seedlings([(:dot, sugar), (:lurch, 0)])))
  tab.click("Dot's stem tile")
  tab.click("Next sun")
  expect tab.texts(css(".peek")) == [words]
  expect tab.bounding_box(css(".peek text")).width < tab.bounding_box(css(".peek rect")).width
}
