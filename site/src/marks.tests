import test_tabs { css, wait }
import ./browsing { open_with }
import ./plant { seedling }

with test_tabs

test "the peek's banner clears the noon sun" {
  tab = open_with([seedling(:dot), seedling(:lurch)], :morning)
  tab.click("Next sun")
  wait(800ms)
  expect not tab.bounding_box(css(".peek")).overlaps(tab.bounding_box(css(".sun")))
}
