import test_tabs { css }
import ./browsing { open_with }
import ./fixtures { plant_with }
import ./plant { seedling }

with test_tabs

test "each button pictures the tile that was drawn, and says if it has no room" {
  tab = open_with([seedling(:pip), plant_with(:spike, :left, [:knee])], :dawn, stem: 2)
  expect tab.texts(css(".tile")) == ["stem", "no room"] and tab.is_disabled("Pip's leaf tile")
  expect tab.attribute(css(".tile:enabled .leaf"), "transform") == "translate(120 -48) scale(1 1)"
  expect tab.count(css(".tile:disabled .leaf")) == 2
}
