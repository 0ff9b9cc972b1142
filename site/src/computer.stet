// The computer player. It's handed a Seat, which holds neither your hand nor any draw to come.
import json { Json }
import ./hand { Seat }
import ./outcome
import ./plant { Plant, Side }
import ./sill { Move, Sill }

// The levels differ only in how many positions of the sun they think about.
pub table Level | label: Str | foresight: Int {
  hasty         | "Hasty"    | 1
  wary          | "Wary"     | 2
  wily          | "Wily"     | 3
}

Level is Json

// What a standing pot is worth, in sugar.
const pot_worth = 10

// A win outweighs anything else.
const win_worth = 100_000

// Returns none to pass.
pub fn choose(seat: Seat, level: Level) -> Move? {
  claim if result is none { seat.may_pass() or seat.moves().is_empty() }
  claim if result is some(move) { seat.allows(move) }

  // It keeps its cut unless that beats every tile, or passing if it may.
  claim if result is some(cut) and cut.is_cut() {
    gain = rating(cut, seat.sill, level)
    (every move in seat.growths() { gain > rating(move, seat.sill, level) })
      and (not seat.may_pass() or gain > outlook(seat.sill, cut.pot.side, level))
  }

  // No tile or cut is better than its move, or than its pass. A hand is all one side's.
  claim if result is some(move) {
    every other in seat.moves() {
      rating(other, seat.sill, level) <= rating(move, seat.sill, level)
    }
  }

  claim every cut in seat.cuts() {
    if result is none and (every drawn in seat.hand { drawn.pot.side == cut.pot.side }) {
      rating(cut, seat.sill, level) <= outlook(seat.sill, cut.pot.side, level)
    }
  }

  growth = best_of(seat.growths(), seat.sill, level)
  cut = best_of(seat.cuts(), seat.sill, level) else return growth
  uncut = if growth is some(move) {
    rating(move, seat.sill, level)
  } else {
    outlook(seat.sill, cut.pot.side, level)
  }

  if rating(cut, seat.sill, level) > uncut { cut } else { growth }
}

fn best_of(moves: [Move], sill: Sill, level: Level) -> Move? {
  moves.max_by(move => rating(move, sill, level))
}

fn rating(move: Move, sill: Sill, level: Level) -> Int {
  outlook(sill.after_move(move), move.pot.side, level)
}

// Adds up the sill's worth after each of the next few harvests, as if nobody made another move.
// Each of them counts, so a loss that's put off is better than a loss now.
fn outlook(sill: Sill, side: Side, level: Level) -> Int {
  var future = sill.after_harvest()
  var total = worth(future, side)
  for _ in 1..level.foresight {
    if outcome.judge(future) is none { future = future.under_next_sun().after_harvest() }
    total += worth(future, side)
  }

  total
}

fn worth(sill: Sill, side: Side) -> Int {
  lead = sill.plants.sum(plant => sign(plant.pot.side, side) * promise(plant))
  winner = outcome.judge(sill)?.winner else return lead
  lead + sign(winner, side) * win_worth
}

fn sign(owner: Side, side: Side) -> Int {
  if owner == side { 1 } else { -1 }
}

// Only one plant has to flower, so this is squared to make one strong plant beat two fair ones.
fn promise(plant: Plant) -> Int { (pot_worth + plant.sugar + plant.tip().row).pow(2) }
