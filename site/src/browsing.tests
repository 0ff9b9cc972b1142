// Helpers for the page tests.
import json
import test_tabs { BrowserTab, css, open_blank_tab }
import ./computer { Level }
import ./fixtures { game_at, same_luck, with_dot_leaning }
import ./game { Game }
import ./plant { Plant }
import ./session
import ./sill { Move, Sill }
import ./sun { Sun }
import ./tiles { Roll }

// Each of these is a little longer than the page takes. They're written out, and not taken from
// the page's own constants, so that a slower pace is noticed.
pub const until_computer_moves = 1200ms
pub const until_shadows_settle = 800ms

// These two count from a round's last turn.
pub const until_harvest = 1s
pub const until_next_round = 2500ms

// Opens the page on your first turn, with these plants. The rolls choose everybody's tiles.
pub fn open_with(plants: [Plant], sun: Sun, stem: Roll = 0, leaf: Roll = 0) -> BrowserTab {
  open_game(Game(Sill(plants, sun), same_luck(stem, leaf)))
}

pub fn open_new_game() -> BrowserTab { open_with(game.opening().plants, :dawn) }

// It's the round's last turn. Dot has two swoons, and will fall in the afternoon.
pub fn open_at_noon(sugar: Int = 0) -> BrowserTab {
  open_game(game_at(:noon, with_dot_leaning(sugar, 0)))
}

pub fn open_game(saved: Game, level: Level = :hasty) -> BrowserTab {
  open_saved(json.encode(session.Session { game: saved, level }))
}

// The page is muted, since sound would take the test out of the quick simulated browser.
pub fn open_saved(text: Str) -> BrowserTab {
  tab = open_blank_tab()
  tab.store(:tab, "game", text)
  tab.store(:local, "muted", "true")
  tab.visit("/")
  tab
}

pub fn saved_text(tab: BrowserTab) -> Text {
  tab.stored(:tab, "game") else panic("no game was saved")
}

pub fn saved_game(tab: BrowserTab) -> Game { json.decode<session.Session>(saved_text(tab)).game }

// The prompt's heading, if it has one, and then its lines.
pub fn prompt(tab: BrowserTab) -> List<Text> { tab.texts(css(".prompt > *")) }

pub fn prompt_lines(tab: BrowserTab) -> List<Text> { tab.texts(css(".prompt p")) }

// Picks up the tile or the shears that this move is made with.
pub fn pick_up(tab: BrowserTab, move: Move) {
  tool = if move.tool() is :tile(tile) { "{tile.kind.name} tile" } else { "shears" }
  tab.click("{move.pot.label}'s {tool}")
}

pub fn grow(tab: BrowserTab, tile: Str) {
  tab.click(tile)
  tab.click(css("#grow"))
}

pub fn numbers(tab: BrowserTab, selector: Str, name: Str) -> List<F64> {
  text = tab.attribute(css(selector), name) else panic("no such attribute")
  text.replace("(", " ").replace(")", " ").words().list().filter_map(word => word.to_float())
}

// A blade as it's drawn. `outline` has the control points of its curves, starting at its base.
pub data Blade { middle: (F64, F64), outline: List<(F64, F64)> }

// How far its tip is to the right of its base, and how far below.
pub fn Blade.reach(self) -> (F64, F64) {
  (base_x, base_y) = @outline[0]
  @outline.map(((x, y)) => (x - base_x, y - base_y)).max_by(((across, down)) => across.hypot(down))
    else panic("no outline")
}

pub fn Blade.is_level(self) -> Bool { @reach().1 == 0.0 }

pub fn drawn_leaves(tab: BrowserTab, within: Str) -> List<Blade> {
  List.filled_by(tab.count(css("{within} .leaf")), i => {
    leaf = "{within} :nth-child({i + 1} of .leaf)"
    placed_blade(numbers(tab, leaf, "transform"), numbers(tab, "{leaf} .blade", "d"))
  })
}

// The blades in a rim, or in the outline of a cutting or a toppling plant.
pub fn outlined_leaves(tab: BrowserTab, within: Str) -> List<Blade> {
  List.filled_by(tab.count(css("{within} .blade")), i => {
    blade = "{within} :nth-child({i + 1} of .blade)"
    placed_blade(numbers(tab, blade, "transform"), numbers(tab, blade, "d"))
  })
}

fn placed_blade(transform: [F64], path: [F64]) -> Blade {
  [x, y, wide, tall] = transform else panic("not just a translation and a scale")
  Blade {
    middle: (x, y),
    outline: path.chunks(2).map(point => (x + wide * point[0], y + tall * point[1])),
  }
}
