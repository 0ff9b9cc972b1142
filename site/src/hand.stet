// The draw. Both players' hands come from the one function here.
import json { Json }
import random
import ./plant { Plant, Pot, Side }
import ./sill { Move, Sill, Tool }
import ./tiles { Kind, Roll, Tile }

// The two tiles that a plant has earned for this round, of which it can grow one.
pub data Draw { key pot: Pot, stem: Tile, leaf: Tile }

Draw is Json

pub fn Draw.tile(self, kind: Kind) -> Tile {
  if kind == :stem { @stem } else { @leaf }
}

// Which tile each pot takes from the bag of stems and from the bag of leaves.
pub data Luck { stems: [Roll; 6], leaves: [Roll; 6] }

pub fn roll_luck(edit rng: random.Rng) -> Luck {
  // Whoever owns a pot, each of its rolls is one throw of the same die, which no other roll shares.
  claim before random.Rng.below(_, sides) { sides == 3 }
  claim random.Rng.below.calls.size == 12
  claim every pot in 0..6 {
    random.Rng.below.calls[pot].result == result.stems[pot]
      and random.Rng.below.calls[6 + pot].result == result.leaves[pot]
  }

  var luck = Luck { stems: [0; 6], leaves: [0; 6] }
  for edit roll in luck.stems { roll = rng.below(tiles.bag_size) }
  for edit roll in luck.leaves { roll = rng.below(tiles.bag_size) }

  luck
}

pub fn deal(sill: Sill, side: Side, luck: Luck) -> List<Draw> {
  claim every drawn in result { drawn.pot.side == side and was_earned(drawn, sill) }
  claim every drawn in result { was_rolled(drawn, luck) }
  claim every plant in sill.plants {
    if plant.pot.side == side {
      any drawn in result { drawn.pot == plant.pot }
    }
  }

  var hand = List<Draw>()
  for plant in sill.plants {
    if plant.pot.side == side { hand.push(draw_for(plant, sill, luck)) }
  }

  hand
}

// Whether both tiles have the build that their plant's light earns.
pub spec fn was_earned(drawn: Draw, sill: Sill) -> Bool {
  any plant in sill.plants {
    plant.pot == drawn.pot
      and drawn.stem.build == sill.earned_build(plant)
      and drawn.leaf.build == sill.earned_build(plant)
  }
}

// Whether they're the stem tile and the leaf tile that their pot's own rolls pick from the bags.
pub spec fn was_rolled(drawn: Draw, luck: Luck) -> Bool {
  drawn.stem == tiles.from_bag(drawn.stem.build, :stem, luck.stems[Int(drawn.pot)])
    and drawn.leaf == tiles.from_bag(drawn.leaf.build, :leaf, luck.leaves[Int(drawn.pot)])
}

fn draw_for(plant: Plant, sill: Sill, luck: Luck) -> Draw {
  build = sill.earned_build(plant)
  Draw {
    pot: plant.pot,
    stem: tiles.from_bag(build, :stem, luck.stems[Int(plant.pot)]),
    leaf: tiles.from_bag(build, :leaf, luck.leaves[Int(plant.pot)]),
  }
}

// All that one player goes by: the sill, their own hand, and whether their cut is unspent.
pub data Seat { sill: Sill, hand: List<Draw>, has_cut: Bool }

// A plant has tiles in the hand until it has grown, or been pruned, this round.
pub fn Seat.drawn_for(self, pot: Pot) -> Draw? { @hand.first_where(drawn => drawn.pot == pot) }

// Whether the player has this tile or the shears for this plant, even if there's no spot for it.
pub fn Seat.has_tool(self, pot: Pot, tool: Tool) -> Bool {
  @hand.any(drawn => drawn.pot == pot and @offers(drawn, tool))
}

pub fn Seat.allows(self, move: Move) -> Bool {
  spec is_held = any drawn in @hand {
    drawn.pot == move.pot
      and (if move.tool() is :tile(held) { [drawn.stem, drawn.leaf].has(held) } else { @has_cut })
  }

  claim result == (is_held and @sill.allows(move))

  @has_tool(move.pot, move.tool()) and @sill.allows(move)
}

fn Seat.offers(self, drawn: Draw, tool: Tool) -> Bool {
  match tool {
    :tile(tile) => drawn.stem == tile or drawn.leaf == tile
    :shears => @has_cut
  }
}

pub fn Seat.moves(self) -> List<Move> {
  claim every move in result { @allows(move) }
  claim every move: Move {
    if @allows(move) { result.has(move) }
  }

  @growths() + @cuts()
}

pub fn Seat.growths(self) -> List<Move> {
  claim every move in result { @allows(move) and not move.is_cut() }
  claim every move: Move {
    if @allows(move) and not move.is_cut() { result.has(move) }
  }

  @hand.flat_map(drawn => @sill.moves(drawn.pot, drawn.stem) + @sill.moves(drawn.pot, drawn.leaf))
}

pub fn Seat.cuts(self) -> List<Move> {
  claim every move in result { @allows(move) and move.is_cut() }
  claim every move: Move {
    if @allows(move) and move.is_cut() { result.has(move) }
  }

  if @has_cut { @hand.flat_map(drawn => @sill.cuts(drawn.pot)) } else { [] }
}

// So that nobody is made to cut, a player whose only moves are cuts may pass.
pub fn Seat.may_pass(self) -> Bool {
  claim result
    == ((any move: Move { @allows(move) })
      and (every move: Move {
        if @allows(move) { move.is_cut() }
      }))

  @growths().is_empty() and not @cuts().is_empty()
}
