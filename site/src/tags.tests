import test_tabs { css }
import ./browsing { open_game, open_with }
import ./fixtures { morning_game, plant_with, played_until, seedling_with_sugar, with_dot_leaning }

with test_tabs

test "a tag gives its plant's sugar, light and strain" {
  plants = [plant_with(:spike, :right, [:knee], sugar: 10), seedling_with_sugar(:dot, 7)]
  tab = open_with(plants, :noon)
  expect tab.texts(css("#tag-spike")) == ["Spike rival 10/40 sugar +3 Sunny 3/3 Strain 3→ next 3→"]
  expect tab.texts(css("#tag-dot")) == ["Dot yours 7/40 sugar +1 Shaded 1/2 Strain 0 next 0"]
  expect tab.texts(css("#tag-pip")) == ["Pip yours Toppled"]
  expect tab.attribute(css("#tag-spike .stored"), "style") == "width: 25%;"
  expect tab.attribute(css("#tag-spike .to-come"), "style") == "width: 32%;"
}

test "in the evening, a tag warns of a pot that the dawn will pull over" {
  tab = open_with([plant_with(:dot, :left, [:bolt, :bolt]), plant.seedling(:lurch)], :evening)
  expect tab.texts(css("#tag-dot .strain.steady")) == ["Strain 2→ next ←22"]
  expect tab.attribute(css("#tag-dot .now"), "style") == "left: 53%;"
  expect tab.attribute(css("#tag-dot .next"), "style") == "left: 14%;"

  worse = open_with([plant_with(:dot, :left, [:bolt, :swoon]), plant.seedling(:lurch)], :evening)
  expect worse.texts(css("#tag-dot .strain.doomed")) == ["Strain ←1 next ←25"]
}

test "on a phone, a tag with a short strain line is level with one that has a long one" {
  tab = open_with(with_dot_leaning(35, 20), :morning)
  tab.resize(390, 800)
  expect tab.bounding_box(css("#tag-pip .level")).y == tab.bounding_box(css("#tag-dot .level")).y
}

test "at any width, each row is at one height in all the tags, and fits its tag" {
  set_time_limit(120s)

  // One game has large figures, and in the other's peek, Dot's tag has the most words.
  tab = open_game(each(played_until(8, 1), morning_game(with_dot_leaning(35, 20), turn: 2)))
  tab.click("Dot's stem tile")
  tab.click("Next sun")
  for width in [360, 390, 480, 570, 600, 690, 768, 900, 1024, 1366] {
    tab.resize(width, 800)
    tag = tab.bounding_box(css("#tag-dot"))
    for row in [".sugar", ".jar", ".exposure", ".level", ".strain > b", ".strain > span"] {
      boxes = tab.bounding_boxes(css(".tag {row}"))
      expect boxes.size > 1 and boxes.all(box => box.y == boxes[0].y)
      expect boxes.all(box => box.y + box.height <= tag.y + tag.height)
    }

    expect not tab.overflows_horizontally(css(".tag"))
  }
}

test "on the narrowest phones, a two-digit next strain stays inside its tag, even in bold" {
  set_time_limit(120s)
  tab = open_with(
    [
      plant_with(:dot, :left, [:bolt, :bolt], sugar: 30),
      plant_with(:lurch, :left, [:bolt, :swoon], sugar: 30),
    ],
    :evening,
  )

  expect tab.texts(css(".strain > span")) == ["next ←22", "next ←25"]
  for width in [320, 340, 360, 375, 390] {
    tab.resize(width, 640)
    expect not tab.overflows_horizontally(css(".tag, .tag h3, .tag p"))
  }
}
