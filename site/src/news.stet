// Puts what has just happened into sentences.
import ./hand { Seat }
import ./plant { Pot, Side }
import ./preview
import ./sill { Move, Sill }
import ./tiles

// Such as "Pip, Dot and Bea".
pub fn names(pots: [Pot]) -> Text {
  last = pots.last() else return ""
  others = pots[..pots.size - 1].map(pot => pot.label)
  if others.is_empty() { "{last.label}" } else { "{others.join(", ")} and {last.label}" }
}

pub fn of_move(before: Sill, move: Move) -> Text {
  name = move.pot.label
  is_standing = before.after_move(move).has(move.pot)
  :tile(tile) = move.tool() else {
    return if is_standing { "{name} was pruned." } else { "{name} lost its balance, and toppled!" }
  }

  if not is_standing { return "{name} reached too far, and toppled!" }
  grew = "{name} {verb(tile.build, tile.kind)}"
  shaded =
    preview.effects(before, move).filter(effect => effect.sugar < 0 and effect.pot != move.pot)
  if shaded.is_empty() { return "{grew}." }
  "{grew}, shading {names(shaded.map(effect => effect.pot))}."
}

table verb(build: tiles.Build, kind: tiles.Kind) -> Str {
  :sturdy  | :stem => "inched up"
  :sturdy  | :leaf => "filled out"
  :spindly | :stem => "shot up"
  :spindly | :leaf => "lunged out"
}

pub fn of_sun_step(before: Sill, yours: Seat) -> List<Text> {
  fallen = yours.sill.missing(before.plants).map(plant => plant.pot)
  leggy = yours.hand.filter(drawn => drawn.stem.build == :spindly).map(drawn => drawn.pot)
  var lines = List<Text>()
  if not fallen.is_empty() { lines.push("The sun moved, and {names(fallen)} toppled!") }
  if not leggy.is_empty() { lines.push("Shade gave {names(leggy)} spindly tiles.") }
  lines
}

pub table of_pass(side: Side) -> Str {
  :you      => "You passed."
  :computer => "The computer passed."
}

pub table of_missed_turn(side: Side) -> Str {
  :you      => "You have no tile that fits, so you miss a turn."
  :computer => "The computer has no tile that fits, so it misses a turn."
}

expect names([:pip, :dot, :bea]) == "Pip, Dot and Bea"
