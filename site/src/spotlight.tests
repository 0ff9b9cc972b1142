import random
import test_tabs { BrowserTab, css, wait }
import ./browsing { open_at_noon, open_game, open_new_game, until_next_round }
import ./fixtures { at, game_at, with_dot_leaning }
import ./grid { Cell }
import ./outlines
import ./plant { seedling }
import ./tiles { Piece, Tile }

with test_tabs

// Whether just these pieces have the rim.
fn shows_only(tab: BrowserTab, pieces: [Piece], starved: [Cell] = []) -> Bool {
  leaves = pieces.filter(piece => piece.part == :leaf)
  tab.count(css(".in-sun .picked-out path")) == pieces.size + leaves.size
    and pieces.all(piece => {
      path = outlines.stem(piece, held: outlines.posture(piece, starved))
      tab.count(css(".picked-out [d='{path}']")) == 2
    })
    and leaves.all(leaf => {
      tab.count(css(".picked-out [transform='{outlines.leaf_position(leaf)}']")) == 2
    })
}

fn light_and_figures(tab: BrowserTab) -> (Text?, Int, List<Text>) {
  (tab.attribute(css("#shadows path"), "d"), tab.count(css(".sparkle")), tab.texts(css(".tag")))
}

test "pointing at a tag picks out just its plant, until you point away, and changes nothing else" {
  set_time_limit(120s)
  tab = open_at_noon()
  before = light_and_figures(tab)
  tab.hover(css("#tag-vera"))
  if each(false, true) { tab.click(css("#tag-vera")) }
  expect shows_only(tab, seedling(:vera).pieces) and light_and_figures(tab) == before
  tab.hover(css(each("h1", "#tag-bea")))
  expect shows_only(tab, [])
}

test "a tapped tag's plant stays picked out until you tap something else" {
  set_time_limit(120s)
  tab = open_at_noon()
  for pot in [Pot.vera, Pot.vera, Pot.pip] {
    tab.tap(css("#tag-{pot.name}"))
    expect shows_only(tab, seedling(pot).pieces)
  }

  tab.tap(css("h1"))
  expect shows_only(tab, [])
}

test "the keyboard reaches each standing pot's tag in turn" {
  set_time_limit(120s)
  tab = open_at_noon()
  tab.focus("How to play")
  for standing in with_dot_leaning(0, 0) {
    tab.press("tab")
    expect shows_only(tab, standing.pieces)
  }

  tab.press("tab")
  expect shows_only(tab, [])
}

test "holding a tile or the shears picks out their plant, except while you point at another" {
  set_time_limit(120s)
  (key, pieces) = each(
    ("q", seedling(:pip).pieces + Tile.pair.pieces(at(2, 1), :left)),
    ("x", with_dot_leaning(0, 0)[1].pieces.filter(piece => piece.at != at(13, 7))),
  )

  // The pair starves Pip's lower leaves.
  starved = [at(1, 1), at(3, 1)]
  tab = open_at_noon()
  tab.focus(css("#tag-lurch"))
  tab.press(key)
  expect shows_only(tab, pieces, starved: starved)
  tab.hover(css("#tag-vera"))
  expect shows_only(tab, seedling(:vera).pieces)
  tab.hover(css(".prompt"))
  expect shows_only(tab, pieces, starved: starved)
  tab.press("escape")
  expect shows_only(tab, [])
}

fn outlined_tags(tab: BrowserTab) -> List<Pot> {
  Pot.all.filter(pot => tab.count(css("#tag-{pot.name}.picked")) == 1)
}

// A browser tells the focused element that it has lost the focus, and then that it has it again.
fn switch_tabs_and_back(tab: BrowserTab) {
  focused = Pot.all.map(pot => css("#tag-{pot.name}")).filter(tag => tab.is_focused(tag))
  for tag in focused { tab.fire_event(tag, "blur") }
  tab.hide()
  tab.show()
  for tag in focused { tab.fire_event(tag, "focus") }
}

test "a tag can be tapped again after you've picked up a tile, or put it back" {
  set_time_limit(120s)
  tab = open_new_game()
  tab.tap(css("#tag-vera"))
  tab.press("1")
  tab.tap(css("#tag-vera"))
  expect shows_only(tab, seedling(:vera).pieces)
  expect tab.attribute("Pip's stem tile", "aria-pressed") == "true"
  tab.press("escape")
  tab.tap(css("#tag-vera"))
  expect shows_only(tab, seedling(:vera).pieces)
}

test "a tag can be tapped after you've clicked it and pointed away" {
  set_time_limit(120s)
  tab = open_new_game()
  tab.click(css("#tag-vera"))
  tab.hover(css("h1"))
  expect shows_only(tab, [])
  tab.tap(css("#tag-vera"))
  expect shows_only(tab, seedling(:vera).pieces)
}

test "coming back from another browser tab doesn't pick out a plant that you'd left" {
  set_time_limit(120s)
  is_holding = each(false, true)
  tab = open_new_game()
  tab.click(css("#tag-vera"))
  tab.hover(css("h1"))
  if is_holding { tab.press("1") }
  switch_tabs_and_back(tab)
  expect outlined_tags(tab) == (if is_holding { [:pip] } else { [] })
  expect is_holding or shows_only(tab, [])
}

test "a tapped plant that topples isn't picked out in the next game, until you reach it again" {
  set_time_limit(120s)
  tab = open_game(game_at(:noon, with_dot_leaning(0, 0), turn: 5))
  tab.tap(css("#tag-dot"))
  expect outlined_tags(tab) == [:dot]
  wait(until_next_round)
  expect tab.count(css("#tag-dot.fallen")) == 1
  tab.tap(css("#tag-dot"))
  for button in ["New game", "Play Hasty"] { tab.click(button) }
  expect outlined_tags(tab) == []
  tab.focus("How to play")
  for _ in 0..3 { tab.press("tab") }
  expect outlined_tags(tab) == [:dot]
}

// A step with no pot is on the title.
type Step =
  | point(Pot?)
  | click(Pot?)
  | tap(Pot?)
  | tab_key(is_back: Bool)
  | pick_up_pip
  | put_back
  | switch_tabs
  | read_help

const steps: List<Step> = [
  :point(:vera), :point(:bea), :point(none), :click(:vera), :click(none),
  :tap(:vera), :tap(:bea), :tap(none), :tab_key(is_back: false), :tab_key(is_back: true),
  :pick_up_pip, :pick_up_pip, :put_back, :switch_tabs, :switch_tabs, :read_help,
]

fn place(pot: Pot?) -> Text {
  css(if pot is some(tagged) { "#tag-{tagged.name}" } else { "h1" })
}

fn take_step(tab: BrowserTab, step: Step) {
  match step {
    :point(pot) => tab.hover(place(pot))
    :click(pot) => tab.click(place(pot))
    :tap(pot) => tab.tap(place(pot))
    :tab_key(is_back) => tab.press(if is_back { "shift+tab" } else { "tab" })
    :pick_up_pip => tab.press("1")
    // If Tab has brought up a tooltip, the first Esc only closes that.
    :put_back => for _ in 0..2 { tab.press("escape") }
    :switch_tabs => switch_tabs_and_back(tab)
    :read_help => {
      tab.press("?")
      wait(300ms)
      tab.press("escape")
      wait(300ms)
    }
  }
}

// How a plant came to be chosen, which says what ends the choice.
type Way = by_mouse | by_tap_or_key | by_tile

// The earlier choices that a step ends, and the one that it makes.
fn effect(step: Step, mouse: Pot?, focused: Pot?, is_holding: Bool) -> (List<Way>, Way, Pot?) {
  match step {
    :point(pot) if pot != mouse => ([:by_mouse], :by_mouse, pot)
    :click(pot) => ([:by_mouse, :by_tap_or_key], :by_mouse, pot)
    :tap(none) => ([:by_tap_or_key], :by_tap_or_key, none)
    :tap(pot) => ([:by_mouse, :by_tap_or_key], :by_tap_or_key, pot)
    :tab_key(_) if focused is none => ([:by_tap_or_key], :by_tap_or_key, none)
    :tab_key(_) => ([:by_mouse, :by_tap_or_key], :by_tap_or_key, focused)
    :pick_up_pip => (Way.all, :by_tile, if is_holding { none } else { some(Pot.pip) })
    :put_back => ([:by_tile], :by_tile, none)
    :point(_) | :switch_tabs | :read_help => ([], :by_mouse, none)
  }
}

test "whatever you do, the plant that's picked out is the last that you chose and haven't left" {
  set_time_limit(120s)
  var rng = random.new(each(0..12))
  tab = open_new_game()
  tab.set_frame_rate(10)
  var choices = List<(Way, Pot)>(), mouse: Pot? = none
  for _ in 0..40 {
    step = steps[rng.below(steps.size)]
    take_step(tab, step)
    is_holding = choices.any(choice => choice.0 == :by_tile)
    focused = Pot.all.first_where(pot => tab.is_focused(place(pot)))
    (ended, way, made) = effect(step, mouse, focused, is_holding)
    if step is :point(pot) | :click(pot) { mouse = pot }
    choices.retain(((earlier, _)) => not ended.has(earlier))
    if made is some(pot) { choices.push((way, pot)) }
    expect outlined_tags(tab) == (if choices.last() is some((_, pot)) { [pot] } else { [] })
  }
}
