// What the window shows while you try a tile out, or peek at the next sun.
import ./grid { Cell }
import ./plant { Plant, Pot }
import ./sill { Move, Sill }
import ./tiles { Piece }

// `toppling` has the plants that would fall, and so aren't on `sill`. `darkened` has the leaves
// that the tile would put in the shade.
pub data Preview {
  sill: Sill,
  added: List<Piece> = [],
  toppling: List<Plant>,
  darkened: List<Cell> = [],
}

pub fn Preview.new(board: Sill, aim: Move?, is_peeking: Bool) -> Preview {
  // It shows just the sill that committing to the tile would make.
  claim if not is_peeking {
    result.sill == (if aim is some(move) { board.after_move(move) } else { board })
  }

  before = as_seen(board, is_peeking)
  move = aim else return Preview { sill: before, toppling: before.missing(board.plants) }
  after = as_seen(board.after_move(move), is_peeking)
  was_lit = before.lit_leaves()
  still_lit = after.lit_leaves()
  Preview {
    sill: after,
    added: if after.has(move.pot) { move.pieces() } else { [] },
    toppling: after.missing(board.plants_with(move)),
    darkened: after.canopy().filter(leaf => was_lit.has(leaf) and not still_lit.has(leaf)),
  }
}

fn as_seen(board: Sill, is_peeking: Bool) -> Sill {
  if is_peeking { board.after_harvest().under_next_sun() } else { board }
}

// What a tile would do to one plant's harvest this round.
pub data Effect { key pot: Pot, sugar: Int, is_smothered: Bool }

pub fn effects(board: Sill, move: Move) -> List<Effect> {
  after = board.after_move(move)
  all = board.plants.filter_map(plant => {
    // A plant that topples stores nothing.
    grown = after.plant(plant.pot)
      else return Effect { pot: plant.pot, sugar: -board.lit_count(plant), is_smothered: false }

    Effect {
      pot: plant.pot,
      sugar: after.lit_count(grown) - board.lit_count(plant),
      is_smothered: board.earned_build(plant) == :sturdy and after.earned_build(grown) == :spindly,
    }
  })

  all.filter(effect => effect.sugar != 0 or effect.is_smothered)
}
