// Starved leaves on the page.
import test_tabs { BrowserTab, css, open_tab, wait }
import ./browsing {
  drawn_leaves, numbers, open_game, open_with, outlined_leaves, until_computer_moves,
}
import ./fixtures { at, game_at, plant_with, with_hand }
import ./grid { Cell }
import ./hand { Draw }
import ./plant { Plant, Pot, seedling }
import ./tiles { Facing, Tile }
import ./outlines

with test_tabs

// A drooping leaf's plant and the middle of its square, and the side that its tip points to.
data Droop { pot: Pot, middle: (F64, F64), side: Facing }

fn droop(pot: Pot, cell: Cell, side: Facing) -> Droop {
  Droop { pot, middle: (F64(cell.x()), F64(cell.y())), side }
}

const veras_left = droop(:vera, at(10, 1), :left)
const dots_lower_right = droop(:dot, at(9, 1), :right)

// Each leaf that isn't level has to hang at 45 degrees, from the end of its stalk.
fn droops(tab: BrowserTab) -> List<Droop> {
  var found = List<Droop>()
  for pot in Pot.all {
    blades = drawn_leaves(tab, ".in-shade [data-leaves={pot.name}]")
    expect blades == drawn_leaves(tab, ".in-sun [data-leaves={pot.name}]")
    for i, blade in blades {
      if blade.is_level() { continue }
      (across, down) = blade.reach()
      expect down == across.abs()

      stalk = numbers(tab, ".in-shade [data-pot={pot.name}] :nth-child({i + 1} of .to-leaf)", "d")
      (base_x, base_y) = blade.outline[0]
      expect (stalk[4] - base_x).hypot(stalk[5] - base_y) < 3.0
      found.push(Droop {
        pot,
        middle: blade.middle,
        side: if across < 0.0 { :left } else { :right },
      })
    }
  }

  found
}

// Six seedlings, of which Dot has these tiles added, facing right.
fn with_dot(added: [Tile]) -> List<Plant> {
  Pot.all.map(pot => if pot == :dot { plant_with(pot, :right, added) } else { seedling(pot) })
}

fn are_all_level(tab: BrowserTab, within: Str) -> Bool {
  leaves = tab.count(css("{within} .blade"))
  leaves > 0 and tab.count(css("{within} .blade[d='{outlines.blade(:level)}']")) == leaves
}

test "in a new game, all twelve leaves are level" {
  tab = open_tab("/")
  expect tab.count(css(".in-sun .leaf")) == 12 and droops(tab) == []
}

test "a rival's smothered leaf droops, and still does after a reload" {
  tab = open_with(with_dot([:knee]), :noon)
  expect droops(tab) == [veras_left]
  expect tab.texts(css("#tag-vera .sugar")) == ["0/40 sugar +1"]
  expect tab.texts(css("#tag-vera .exposure > :last-child")) == ["1/2"]
  tab.reload()
  expect droops(tab) == [veras_left]
}

test "leaves droop and lift as a tile is aimed, but those on the tiles stay level" {
  set_time_limit(120s)
  tab = open_with(with_dot([]), :noon, stem: 1)
  tab.click("Dot's stem tile")
  tab.point_at(css(".scene"), 456.0, -144.0)
  expect droops(tab) == [dots_lower_right] and are_all_level(tab, ".tray")
  tab.point_at(css(".scene"), 360.0, -144.0)
  expect droops(tab) == [droop(:dot, at(7, 1), :left)] and are_all_level(tab, ".tray")
  tab.press("escape")
  expect tab.count(css(".in-sun .leaf")) == 12 and droops(tab) == []
  expect are_all_level(tab, ".tray")
}

test "leaves droop and lift to match a peek, and go back after it" {
  tab = open_with(with_dot([:post]), :morning)
  expect droops(tab) == [veras_left]
  tab.click("Next sun")
  expect droops(tab) == [dots_lower_right]
  tab.click("Next sun")
  expect droops(tab) == [veras_left]
}

test "a leaf lifts when the shears are aimed at the one that shades it, and stays up after the cut" {
  set_time_limit(120s)
  tab = open_with(with_dot([:post]), :noon)
  expect droops(tab) == [dots_lower_right]
  tab.click("Dot's shears")
  tab.point_at(css(".scene"), 456.0, -144.0)
  expect droops(tab) == []
  tab.click("Cut")
  expect tab.count(css(".in-sun .leaf")) == 12 and droops(tab) == []
}

test "starved leaves go on drooping once the game is over" {
  var plants = with_dot([:knee])
  plants[Int(Pot.lurch)].sugar = 38
  tab = open_game(with_hand(game_at(:noon, plants), :you, [
    Draw { pot: :pip, stem: :post, leaf: :pair },
  ]))

  tab.click("Pip's stem tile")
  tab.click("Grow")
  for _ in 0..2 {
    wait(10s)
    expect tab.is_visible("Lurch bloomed in round 2, with 40 sugar.")
    expect droops(tab) == [droop(:pip, at(1, 1), :left), veras_left]
  }
}

// Whether the rim goes round just this plant's leaves from `first` on, and round their stalks.
fn follows_leaves(tab: BrowserTab, rim: Str, pot: Pot, first: Int = 0) -> Bool {
  blades = drawn_leaves(tab, ".in-shade [data-leaves={pot.name}]")
  for i in first..blades.size {
    stalk = css(".in-shade [data-pot={pot.name}] :nth-child({i + 1} of .to-leaf)")
    path = tab.attribute(stalk, "d") else panic("no stalk")
    if tab.count(css(".in-shade {rim} [d='{path}']")) != 1 { return false }
  }

  outlined_leaves(tab, ".in-shade {rim}") == blades[first..]
}

test "the rim of a plant that's picked out follows its drooping leaf" {
  set_time_limit(120s)
  tab = open_with(with_dot([:knee]), :noon)
  tab.hover(css("#tag-vera"))
  expect droops(tab) == [veras_left] and follows_leaves(tab, ".picked-out", :vera)
}

test "the rims of a tile that's being tried follow its leaf as it droops and lifts" {
  // Dot's stub puts a leaf at (9, 2), under Vera's at (9, 4).
  played = game_at(:noon, [seedling(:dot), plant_with(:vera, :left, [:bolt])])
  tab = open_game(with_hand(played, :you, [Draw { pot: :dot, stem: :stub, leaf: :pair }]))
  tab.click("Dot's stem tile")
  tab.press("right")
  expect droops(tab) == [dots_lower_right, droop(:dot, at(9, 2), :right)]
  expect follows_leaves(tab, ".halo", :dot, first: 2) and follows_leaves(tab, ".picked-out", :dot)
  tab.click("Next sun")
  expect droops(tab) == []
  expect follows_leaves(tab, ".halo", :dot, first: 2) and follows_leaves(tab, ".picked-out", :dot)
}

test "the glow of the computer's tile follows its drooping leaf" {
  // Whichever tile Vera grows, its leaves are under those that Dot and Bea hold over her.
  plants = [plant_with(:dot, :right, [:bolt]), seedling(:vera), plant_with(:bea, :left, [:bolt])]
  held = [Draw { pot: :vera, stem: :stub, leaf: :pair }]
  tab = open_game(with_hand(game_at(:noon, plants, round: 1), :computer, held))
  wait(until_computer_moves)
  expect outlined_leaves(tab, ".in-shade .last-move").any(blade => not blade.is_level())
  expect follows_leaves(tab, ".last-move", :vera, first: 2)
}

test "a starved leaf is level once it's marked as a cutting, and as it drops" {
  set_time_limit(120s)
  tab = open_with([plant_with(:dot, :right, [:stub, :stub]), seedling(:lurch)], :noon)
  expect droops(tab) == [dots_lower_right, droop(:dot, at(9, 2), :right)]
  tab.click("Dot's shears")
  tab.point_at(css(".scene"), 456.0, -96.0)
  expect droops(tab) == [dots_lower_right] and are_all_level(tab, ".trial-cut")
  tab.click("Cut")
  expect droops(tab) == [dots_lower_right] and are_all_level(tab, ".dropping")
}

test "a toppling or falling plant's leaves are level, though one was starved" {
  tab = open_with([plant_with(:dot, :right, [:post, :swoon, :swoon]), seedling(:lurch)], :noon)
  expect droops(tab) == [dots_lower_right]
  tab.click("Dot's stem tile")
  expect are_all_level(tab, ".doom") and are_all_level(tab, ".picked-out")
  tab.click("Grow")
  expect droops(tab) == [] and are_all_level(tab, ".fall")
}

test "the help says what a drooping leaf means, and its pictures keep their level leaves" {
  // This starves the leaf at (1, 1), which is where the picture of a pair has one too.
  tab = open_with([plant_with(:pip, :left, [:post]), seedling(:lurch)], :noon)
  expect droops(tab) == [droop(:pip, at(1, 1), :left)]
  tab.click("How to play")
  expect tab.has_text(css(".help"), "A drooping leaf is starved: no sunlight touches it")
  expect are_all_level(tab, ".help") and are_all_level(tab, ".tray")
}
