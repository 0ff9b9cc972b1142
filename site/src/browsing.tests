// Helpers for the page tests.
import json
import test_tabs { BrowserTab, css, open_blank_tab }
import ./computer { Level }
import ./fixtures { same_luck }
import ./game { Game }
import ./plant { Plant }
import ./session
import ./sill { Move, Sill }
import ./sun { Sun }
import ./tiles { Roll }

// Opens the page on your first turn, with these plants. The rolls choose everybody's tiles.
pub fn open_with(plants: [Plant], sun: Sun, stem: Roll = 0, leaf: Roll = 0) -> BrowserTab {
  open_game(Game(Sill(plants, sun), same_luck(stem, leaf)))
}

// The page is muted, since sound would take the test out of the quick simulated browser.
pub fn open_game(saved: Game, level: Level = :hasty) -> BrowserTab {
  tab = open_blank_tab()
  tab.store(:tab, "game", json.encode(session.Saved { game: saved, level }))
  tab.store(:local, "muted", "true")
  tab.visit("/")
  tab
}

// Picks up the tile or the shears that this move is made with.
pub fn pick_up(tab: BrowserTab, move: Move) {
  tool = if move.tool() is :tile(tile) { "{tile.kind.name} tile" } else { "shears" }
  tab.click("{move.pot.label}'s {tool}")
}

pub fn grow(tab: BrowserTab, tile: Str) {
  tab.click(tile)
  tab.click(css("#grow"))
}

pub fn saved_game(tab: BrowserTab) -> Game {
  json.decode<session.Saved>(tab.stored(:tab, "game") else panic("no game was saved")).game
}
