import test_tabs { BrowserTab, css }
import ./browsing { open_game }
import ./fixtures { played_until }

with test_tabs

fn numbers(tab: BrowserTab, selector: Str, name: Str) -> List<F64> {
  text = tab.attribute(css(selector), name) else panic("no such attribute")
  text.replace("(", " ").replace(")", " ").words().list().filter_map(word => word.to_float())
}

fn positions(tab: BrowserTab, within: Str, class: Str) -> List<(F64, F64)> {
  List.filled_by(tab.count(css("{within} {class}")), i => {
    moved = numbers(tab, "{within} :nth-child({i + 1} of {class})", "transform")
    (moved[0], moved[1])
  })
}

// Each shadow in the outline is "M left top H right L foot_right bottom H foot_left Z".
fn is_sunlit(x: F64, y: F64, outline: [F64]) -> Bool {
  not outline.chunks(6).any(corners => {
    [left, top, right, foot_right, bottom, foot_left] = corners else panic("a corner is missing")
    down = (y - top) / (bottom - top)
    down > 0.0 and left + (foot_left - left) * down <= x <= right + (foot_right - right) * down
  })
}

// This reads only the SVG, and uses none of the rules.
test "under every sun, the leaves that score are those that the drawn sunlight touches" {
  set_time_limit(120s)
  played = played_until(each(4..=8), 1)
  tab = open_game(played)
  expect tab.attribute(css(".in-shade"), "clip-path") == "url(#shadows)"
  outline = numbers(tab, "#shadows path", "d")
  var all_touched = List<(F64, F64)>()
  for plant in played.sill.plants {
    leaves = positions(tab, ".in-sun [data-leaves={plant.pot.name}]", ".leaf")
    touched = leaves.filter(((x, y)) => {
      [-21.0, -7.0, 7.0, 21.0].any(along => is_sunlit(x + along, y, outline))
    })

    expect tab.texts(css("#tag-{plant.pot.name} .exposure > :last-child"))
      == ["{touched.size}/{leaves.size}"]
    all_touched.append(touched)
  }

  expect positions(tab, ".scene", ".sparkle") == all_touched
  expect 0 < all_touched.size < tab.count(css(".in-sun .leaf"))
}
