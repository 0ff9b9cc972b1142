import test_tabs { BrowserTab, css }
import ./browsing { open_game, open_with }
import ./game
import ./fixtures { at, game_at, with_dot_leaning }
import ./grid { Cell }
import ./outlines
import ./plant { seedling }
import ./tiles { Piece, Tile }

with test_tabs

fn open_at_noon() -> BrowserTab { open_game(game_at(:noon, with_dot_leaning(0, 0))) }

// Whether just these pieces have the rim.
fn shows_only(tab: BrowserTab, pieces: [Piece], starved: [Cell] = []) -> Bool {
  leaves = pieces.filter(piece => piece.part == :leaf)
  tab.count(css(".in-sun .picked-out path")) == pieces.size + leaves.size
    and pieces.all(piece => {
      path = outlines.stem(piece, held: outlines.posture(piece, starved))
      tab.count(css(".picked-out [d='{path}']")) == 2
    })
    and leaves.all(leaf => {
      tab.count(css(".picked-out [transform='{outlines.leaf_position(leaf)}']")) == 2
    })
}

fn light_and_figures(tab: BrowserTab) -> (Text?, Int, List<Text>) {
  (tab.attribute(css("#shadows path"), "d"), tab.count(css(".sparkle")), tab.texts(css(".tag")))
}

test "pointing at a tag picks out just its plant, until you point away, and changes nothing else" {
  set_time_limit(120s)
  tab = open_at_noon()
  before = light_and_figures(tab)
  tab.hover(css("#tag-vera"))
  if each(false, true) { tab.click(css("#tag-vera")) }
  expect shows_only(tab, seedling(:vera).pieces) and light_and_figures(tab) == before
  tab.hover(css(each("h1", "#tag-bea")))
  expect shows_only(tab, [])
}

test "a tapped tag's plant stays picked out until you tap something else" {
  set_time_limit(120s)
  tab = open_at_noon()
  for pot in [Pot.vera, Pot.vera, Pot.pip] {
    tab.tap(css("#tag-{pot.name}"))
    expect shows_only(tab, seedling(pot).pieces)
  }

  tab.tap(css("h1"))
  expect shows_only(tab, [])
}

test "the keyboard reaches each standing pot's tag in turn" {
  set_time_limit(120s)
  tab = open_at_noon()
  tab.focus("How to play")
  for standing in with_dot_leaning(0, 0) {
    tab.press("tab")
    expect shows_only(tab, standing.pieces)
  }

  tab.press("tab")
  expect shows_only(tab, [])
}

test "holding a tile or the shears picks out their plant, except while you point at another" {
  set_time_limit(120s)
  (key, pieces) = each(
    ("q", seedling(:pip).pieces + Tile.pair.pieces(at(2, 1), :left)),
    ("x", with_dot_leaning(0, 0)[1].pieces.filter(piece => piece.at != at(13, 7))),
  )

  // The pair starves Pip's lower leaves.
  starved = [at(1, 1), at(3, 1)]
  tab = open_at_noon()
  tab.focus(css("#tag-lurch"))
  tab.press(key)
  expect shows_only(tab, pieces, starved: starved)
  tab.hover(css("#tag-vera"))
  expect shows_only(tab, seedling(:vera).pieces)
  tab.hover(css(".prompt"))
  expect shows_only(tab, pieces, starved: starved)
  tab.press("escape")
  expect shows_only(tab, [])
}

fn open_new_game() -> BrowserTab { open_with(game.opening().plants, :dawn) }

fn outlined_tags(tab: BrowserTab) -> List<Pot> {
  Pot.all.filter(pot => tab.count(css("#tag-{pot.name}.picked")) == 1)
}

// A browser tells the focused element that it has lost the focus, and then that it has it again.
fn switch_tabs_and_back(tab: BrowserTab) {
  focused = Pot.all.map(pot => css("#tag-{pot.name}")).filter(tag => tab.is_focused(tag))
  for tag in focused { tab.fire_event(tag, "blur") }
  tab.hide()
  tab.show()
  for tag in focused { tab.fire_event(tag, "focus") }
}

test "a tag can be tapped again after you've picked up a tile, or put it back" {
  set_time_limit(120s)
  tab = open_new_game()
  tab.tap(css("#tag-vera"))
  tab.press("1")
  tab.tap(css("#tag-vera"))
  expect shows_only(tab, seedling(:vera).pieces)
  expect tab.attribute("Pip's stem tile", "aria-pressed") == "true"
  tab.press("escape")
  tab.tap(css("#tag-vera"))
  expect shows_only(tab, seedling(:vera).pieces)
}

test "a tag can be tapped after you've clicked it and pointed away" {
  set_time_limit(120s)
  tab = open_new_game()
  tab.click(css("#tag-vera"))
  tab.hover(css("h1"))
  expect shows_only(tab, [])
  tab.tap(css("#tag-vera"))
  expect shows_only(tab, seedling(:vera).pieces)
}

test "coming back from another browser tab doesn't pick out a plant that you'd left" {
  set_time_limit(120s)
  is_holding = each(false, true)
  tab = open_new_game()
  tab.click(css("#tag-vera"))
  tab.hover(css("h1"))
  if is_holding { tab.press("1") }
  switch_tabs_and_back(tab)
  expect outlined_tags(tab) == (if is_holding { [:pip] } else { [] })
  expect is_holding or shows_only(tab, [])
}
