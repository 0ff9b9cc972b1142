import test_tabs { css, open_tab, wait }
import ./browsing { open_game }
import ./fixtures { played_until }

with test_tabs

test "the page opens on six sunlit seedlings at dawn, and shows where the sun goes next" {
  tab = open_tab("/")
  expect tab.count(css(".in-sun .pot")) == 6 and tab.count(css(".sparkle")) == 12
  expect tab.attribute(css(".sun"), "transform") == "translate(80.0 -586.0)"
  expect tab.attribute(css(".next-sun"), "transform") == "translate(280.0 -598.0)"
}

test "you and the computer each grow two plants, and then the sun moves" {
  tab = open_tab("/")
  tab.click("Dot's stem tile")
  tab.click("Grow")
  expect tab.texts(css("[data-hand=dot]")) == ["Dot Grown this round"]
  expect tab.is_disabled("Pip's stem tile") and tab.count(css(".in-sun .leaf")) == 13
  wait(2s)
  tab.click("Pip's stem tile")
  tab.click("Grow")
  wait(5s)
  expect tab.is_visible("Round 2 · Morning") and tab.is_enabled("Dot's stem tile")
}

test "on a phone, a tablet or a laptop, the window and the Grow button fit on one screen" {
  set_time_limit(120s)
  (width, height) = each((390, 800), (768, 1024), (1024, 768), (1366, 650))
  tab = open_game(played_until(8, 1))
  tab.resize(width, height)
  for part in ["html", ".tag", ".controls"] { expect not tab.overflows_horizontally(css(part)) }
  button = tab.bounding_box("Grow")
  expect button.y + button.height <= F64(height)
}

test "muting outlasts a reload" {
  tab = open_tab("/")
  tab.click("Mute")
  tab.reload()
  tab.click("Unmute")
  expect tab.is_visible("Mute")
}
