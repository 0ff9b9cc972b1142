import test_tabs { css, wait }
import ./browsing { open_with }
import ./fixtures { plant_with }
import ./plant { seedling }

with test_tabs

test "the peek's banner clears the noon sun" {
  tab = open_with([seedling(:dot), seedling(:lurch)], :morning)
  tab.click("Next sun")
  wait(800ms)
  expect not tab.bounding_box(css(".peek")).overlaps(tab.bounding_box(css(".sun")))
}

test "under any sun, a wide banner holds its words, and covers no sun, leaf or tag" {
  set_time_limit(120s)

  // Dot reaches the top row, and Lurch is about to bloom.
  tall = plant_with(:dot, :left, [:stub; 10])
  tab = open_with([tall, plant_with(:lurch, :left, [], sugar: 39)], Sun.all[each(0..5)], leaf: 1)
  tab.click("Next sun")
  wait(800ms)
  expect tab.has_text(css(".peek"), "if nobody blooms first")
  banner = tab.bounding_box(css(".peek rect"))
  expect tab.bounding_box(css(".peek text")).width < banner.width
  expect not tab.bounding_boxes(css(".sun, .next-sun, .leaf, .tag"))
    .any(box => box.overlaps(banner))
}

test "the banners for a sun that ends the game hold their words" {
  set_time_limit(120s)
  (sugar, words) = each((0, "As things stand"), (39, "would end the game, if nobody blooms first"))
  doomed = plant_with(:vera, :right, [:swoon, :swoon, :stub])
  tab = open_with([plant_with(:pip, :left, [], sugar: sugar), doomed], :morning)
  tab.click("Next sun")
  expect tab.has_text(css(".peek"), words)
  expect tab.bounding_box(css(".peek text")).width < tab.bounding_box(css(".peek rect")).width
}
