// What the window shows while you try a tile or a cut out, or peek at the next sun.
import ./grid { Cell }
import ./light
import ./plant { Plant, Pot }
import ./sill { Move, Sill }
import ./tiles { Piece }

// `toppling` has the plants that would fall, and so aren't on `sill`. `darkened` has the leaves
// that the move would put in the shade.
pub data Preview {
  sill: Sill,
  added: List<Piece> = [],
  cuttings: List<Piece> = [],
  toppling: List<Plant>,
  darkened: List<Cell> = [],
}

pub fn Preview.new(board: Sill, aim: Move?, is_peeking: Bool) -> Preview {
  // It shows just the sill that committing to the move would make, or in a peek, what the harvest
  // and the sun's step would then make of that.
  spec committed = if aim is some(move) { board.after_move(move) } else { board }
  claim if not is_peeking { result.sill == committed }
  claim if is_peeking { result.sill == committed.after_harvest().under_next_sun() }

  // The plants that it topples are just those that can't stand under a sun that it looks at.
  spec grown = if aim is some(move) { board.plants_with(move) } else { board.plants }
  claim result.toppling == grown.filter(plant => {
    not plant.can_stand(board.sun) or (is_peeking and not plant.can_stand(board.sun.next()))
  })

  // The tile is outlined unless its plant falls.
  claim if aim is some(move) and result.sill.has(move.pot) {
    result.added == move.pieces()
  } else {
    result.added.is_empty()
  }

  // What a cut takes is marked, even if its plant falls.
  claim if aim is some(move) {
    result.cuttings == board.cuttings(move)
  } else {
    result.cuttings.is_empty()
  }

  // A leaf is darkened exactly if it's shown in the shade, and would be lit without the move.
  spec without = if is_peeking { board.after_harvest().under_next_sun() } else { board }
  claim every leaf: Cell {
    result.darkened.has(leaf)
      == (without.lit_leaves().has(leaf)
        and result.sill.canopy().has(leaf)
        and not result.sill.lit_leaves().has(leaf))
  }

  before = as_seen(board, is_peeking)
  move = aim else return Preview { sill: before, toppling: before.missing(board.plants) }
  after = as_seen(board.after_move(move), is_peeking)
  prove every plant in grown { committed.has(plant.pot) == plant.can_stand(board.sun) }

  prove every plant in grown {
    after.has(plant.pot)
      == (plant.can_stand(board.sun) and (not is_peeking or plant.can_stand(board.sun.next())))
  }

  was_lit = before.lit_leaves()
  still_lit = after.lit_leaves()
  Preview {
    sill: after,
    added: if after.has(move.pot) { move.pieces() } else { [] },
    cuttings: board.cuttings(move),
    toppling: after.missing(board.plants_with(move)),
    darkened: after.canopy().filter(leaf => was_lit.has(leaf) and not still_lit.has(leaf)),
  }
}

fn as_seen(board: Sill, is_peeking: Bool) -> Sill {
  claim every pot: Pot {
    if result.has(pot) { board.has(pot) }
  }

  claim every plant in board.plants {
    result.has(plant.pot) == (not is_peeking or plant.can_stand(board.sun.next()))
  }

  if is_peeking { board.after_harvest().under_next_sun() } else { board }
}

// What a move would do to one plant's harvest this round. A smothered plant would go leggy.
pub data Effect { key pot: Pot, sugar: Int, is_smothered: Bool }

pub fn effects(board: Sill, move: Move) -> List<Effect> {
  // Each figure is the whole difference that the move makes to that pot's harvest.
  spec committed = board.after_move(move)
  claim every effect in result {
    effect.sugar == harvest_of(effect.pot, committed) - harvest_of(effect.pot, board)
  }

  claim every effect in result {
    effect.is_smothered == goes_leggy(effect.pot, board, committed)
  }

  // A pot is listed exactly if it has one of those to tell.
  claim every pot: Pot {
    (any effect in result { effect.pot == pot })
      == (harvest_of(pot, committed) != harvest_of(pot, board) or goes_leggy(pot, board, committed))
  }

  after = board.after_move(move)
  all = board.plants.map(plant => effect_on(plant, board, after))
  prove every pot: Pot {
    if after.has(pot) { board.has(pot) }
  }

  all.filter(effect => effect.sugar != 0 or effect.is_smothered)
}

fn effect_on(plant: Plant, before: Sill, after: Sill) -> Effect {
  proved require before.plants.has(plant)
  claim result.pot == plant.pot
  claim result.sugar == harvest_of(plant.pot, after) - harvest_of(plant.pot, before)
  claim result.is_smothered == goes_leggy(plant.pot, before, after)

  // A plant that topples stores nothing.
  grown = after.plant(plant.pot)
    else return Effect { pot: plant.pot, sugar: -before.lit_count(plant), is_smothered: false }

  Effect {
    pot: plant.pot,
    sugar: after.lit_count(grown) - before.lit_count(plant),
    is_smothered: before.earned_build(plant) == :sturdy
      and after.earned_build(grown) == :spindly
      and grown.can_stand(after.sun.next()),
  }
}

spec fn harvest_of(pot: Pot, sill: Sill) -> Int {
  plant = sill.plant(pot) else return 0
  light.count_touched(plant.leaves(), sill.shadows())
}

// Whether a plant that was sunny is now shaded, and would still be standing to draw its tiles.
spec fn goes_leggy(pot: Pot, before: Sill, after: Sill) -> Bool {
  (any plant in before.plants { plant.pot == pot and before.earned_build(plant) == :sturdy })
    and (any plant in after.plants {
      plant.pot == pot
        and after.earned_build(plant) == :spindly
        and plant.can_stand(after.sun.next())
    })
}
