import test_tabs { css }
import ./browsing { open_with }
import ./fixtures { plant_with, with_dot_leaning }

with test_tabs

test "a tag gives its plant's sugar, light and strain" {
  plants = [plant_with(:spike, :right, [:knee], sugar: 10), plant_with(:dot, :left, [], sugar: 7)]
  tab = open_with(plants, :noon)
  expect tab.texts(css("#tag-spike")) == ["Spike rival 10/40 sugar +3 Sunny 3/3 Strain 3→ next 3→"]
  expect tab.texts(css("#tag-dot")) == ["Dot yours 7/40 sugar +1 Shaded 1/2 Strain 0 next 0"]
  expect tab.texts(css("#tag-pip")) == ["Pip yours Toppled"]
  expect tab.attribute(css("#tag-spike .stored"), "style") == "width: 25%;"
  expect tab.attribute(css("#tag-spike .to-come"), "style") == "width: 32%;"
}

test "in the evening, a tag warns of a pot that the dawn will pull over" {
  tab = open_with([plant_with(:dot, :left, [:bolt, :bolt]), plant.seedling(:lurch)], :evening)
  expect tab.texts(css("#tag-dot .strain.steady")) == ["Strain 2→ next ←22"]
  expect tab.attribute(css("#tag-dot .now"), "style") == "left: 53%;"
  expect tab.attribute(css("#tag-dot .next"), "style") == "left: 14%;"

  worse = open_with([plant_with(:dot, :left, [:bolt, :swoon]), plant.seedling(:lurch)], :evening)
  expect worse.texts(css("#tag-dot .strain.doomed")) == ["Strain ←1 next ←25"]
}

test "on a phone, a tag with a short strain line is level with one that has a long one" {
  tab = open_with(with_dot_leaning(35, 20), :morning)
  tab.resize(390, 800)
  expect tab.bounding_box(css("#tag-pip .level")).y == tab.bounding_box(css("#tag-dot .level")).y
}
