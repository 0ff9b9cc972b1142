import test_tabs { css, open_tab }

with test_tabs

test "the page opens on six sunlit seedlings at dawn, and shows where the sun goes next" {
  tab = open_tab("/")
  expect tab.count(css(".in-sun .pot")) == 6 and tab.count(css(".sparkle")) == 12
  expect tab.attribute(css(".sun"), "transform") == "translate(80.0 -586.0)"
  expect tab.attribute(css(".next-sun"), "transform") == "translate(280.0 -598.0)"
}
