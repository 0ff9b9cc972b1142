import test_tabs { BrowserTab, becomes_true, css, wait }
import ./browsing { grow, open_with, prompt_lines, until_computer_moves }
import ./fixtures { plant_with }
import ./plant { seedling }

with test_tabs

// Dot leans by 14. Its knee adds 5 if it faces left and 11 if it faces right, and noon adds 6.
fn open_leaning() -> BrowserTab {
  open_with(
    [seedling(:pip), plant_with(:dot, :right, [:swoon, :swoon]), seedling(:lurch)],
    :morning,
    stem: 2,
  )
}

test "a pot that's overloaded falls at once, and leaves shards" {
  tab = open_leaning()
  tab.click("Dot's stem tile")
  tab.click("Next spot")
  tab.click("Grow")
  expect tab.count(css(".fall:not(.leftward)")) == 1 and tab.count(css(".in-sun .pot")) == 2

  // The pot takes a while to land.
  wait(3s)
  expect tab.count(css(".fall")) == 0 and tab.count(css(".in-sun .shards")) == 4
  expect tab.texts(css("[data-hand=dot]")) == ["Dot Toppled"]
}

test "a pot that's overloaded on the left tips over to the left" {
  plants = [seedling(:pip), plant_with(:dot, :left, [:swoon, :swoon]), seedling(:lurch)]
  tab = open_with(plants, :noon, stem: 2)
  tab.click("Dot's stem tile")
  expect prompt_lines(tab).has("Strain: ←31 now, ←25 next (limit 24)")
  tab.click("Grow")
  expect tab.count(css(".fall.leftward")) == 1 and tab.texts(css(".crash")) == ["CRASH!"]
  expect tab.count(css("#tag-dot.fallen")) == 1
}

test "a doomed pot tilts and trembles through the harvest, and falls when the sun moves" {
  tab = open_leaning()
  grow(tab, "Dot's stem tile")
  expect tab.count(css(".in-sun .pot .doomed")) == 1
  expect tab.attribute(css(".in-sun [data-pot=dot] .pot"), "transform")
    == "translate(408 90) rotate(7 29 0)"
  wait(until_computer_moves)
  grow(tab, "Pip's stem tile")
  expect becomes_true(5s, () => tab.count(css(".fall")) == 1)
  expect tab.is_visible("Round 2 · Noon")
}
