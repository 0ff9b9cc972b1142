import test_tabs { css, open_tab, wait }
import ./browsing { grow, open_game, open_with, prompt, until_computer_moves, until_next_round }
import ./fixtures { played_until }

with test_tabs

test "the page opens on six sunlit seedlings at dawn, and shows where the sun goes next" {
  tab = open_tab("/")
  expect tab.count(css(".in-sun .pot")) == 6 and tab.count(css(".sparkle")) == 12
  expect tab.attribute(css(".sun"), "transform") == "translate(80.0 -586.0)"
  expect tab.attribute(css(".next-sun"), "transform") == "translate(280.0 -598.0)"
}

test "README.md's first move goes as it says, whichever stem tile Dot has drawn" {
  tab = open_with(game.opening().plants, :dawn, stem: each(0, 1, 2))
  expect prompt(tab)[0] == "Your turn: pick a tile"
  for key in ["2", "g"] { tab.press(key) }
  expect prompt(tab) == ["The computer is choosing…", "Dot inched up."]
}

test "you and the computer each grow two plants, and then the sun moves" {
  tab = open_tab("/")
  tab.click("Dot's stem tile")
  tab.click("Grow")
  expect tab.texts(css("[data-hand=dot]")) == ["Dot Grown this round"]
  expect tab.is_disabled("Pip's stem tile") and tab.count(css(".in-sun .leaf")) == 13
  wait(until_computer_moves)
  tab.click("Pip's stem tile")
  tab.click("Grow")

  // The computer takes this round's last turn, and the next one's first.
  wait(until_computer_moves * 2 + until_next_round)
  expect tab.is_visible("Round 2 · Morning") and tab.is_enabled("Dot's stem tile")
}

test "muting outlasts a reload" {
  tab = open_tab("/")
  tab.click("Mute")
  tab.reload()
  tab.click("Unmute")
  expect tab.is_visible("Mute")
}

test "muting or unmuting one tab does the same to another" {
  (first, second) = (open_tab("/"), open_tab("/"))
  second.click("Mute")
  expect first.is_visible("Unmute") and not first.is_visible("Mute")
  first.click("Unmute")
  expect second.is_visible("Mute") and not second.is_visible("Unmute")
}

test "a whole game can be played to its end, and the next sun always shows" {
  set_time_limit(120s)
  suns = ["Dawn", "Morning", "Noon", "Afternoon", "Evening"]
  places = ["80.0 -586.0", "280.0 -598.0", "480.0 -602.0", "680.0 -598.0", "880.0 -586.0"]
  tab = open_game(played_until(1, 1))
  tab.set_frame_rate(2)
  for _ in 0..40 {
    if tab.is_visible("Sow another sill?") { break }
    title = tab.texts(css(".round b"))[0]
    round = title.words().list()[1].to_int() else panic("no round number")
    expect title.ends_with(suns[(round - 1) % 5]) and tab.is_visible("{suns[round % 5]} is next")
    expect tab.attribute(css(".sun"), "transform") == "translate({places[(round - 1) % 5]})"
    expect tab.attribute(css(".next-sun"), "transform") == "translate({places[round % 5]})"
    if tab.is_visible("Pass") {
      tab.click("Pass")
    } else {
      grow(tab, css(".column:nth-child(1 of :has(.tile:enabled)) :nth-child(1 of .tile:enabled)"))
    }

    wait(30s)
  }

  expect tab.is_visible("Sow another sill?")
}

test "random clicks, keys and reloads never break the page" {
  set_time_limit(120s)
  open_game(played_until(each(1, 8), 2)).run_random_steps(60)
}
