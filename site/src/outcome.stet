// How a game ends.
import ./light
import ./plant { Plant, Side }
import ./sill { Sill }

pub const flower_price = 40

// A game with no winner is a draw.
pub data Outcome { cause: Cause, winner: Side? }

pub type Cause = bloom | no_pots_left

// If several plants can pay for a flower in the same round, the one with most sugar opens first.
pub fn is_in_bloom(plant: Plant, sill: Sill) -> Bool {
  plant.sugar >= flower_price and sill.plants.all(other => other.sugar <= plant.sugar)
}

// Whether a harvest in this light would pay for the plant's flower.
pub fn is_ripe(plant: Plant, sill: Sill) -> Bool {
  claim result == (plant.sugar + light.count_touched(plant.leaves(), sill.shadows()) >= 40)

  plant.sugar + sill.lit_count(plant) >= flower_price
}

pub fn flowers(sill: Sill) -> List<Plant> {
  claim result == sill.plants.filter(plant => {
    plant.sugar >= 40 and not sill.plants.any(other => other.sugar > plant.sugar)
  })

  sill.plants.filter(plant => is_in_bloom(plant, sill))
}

// Whether there's a flower, and they all belong to the winner, or in a draw, both players have one.
pub spec fn is_won_by(flowers: [Plant], winner: Side?) -> Bool {
  every side: Side {
    (any flower in flowers { flower.pot.side == side }) == (winner is none or winner == side)
  }
}

// Returns none while the game goes on.
pub fn judge(sill: Sill) -> Outcome? {
  claim (result is none)
    == ((every plant in sill.plants { plant.sugar < flower_price })
      and (every side: Side {
        any plant in sill.plants { plant.pot.side == side }
      }))

  // A flower with more sugar than any rival plant wins.
  claim every plant in sill.plants {
    is_sweetest = every other in sill.plants {
      other.pot.side == plant.pot.side or other.sugar < plant.sugar
    }

    if plant.sugar >= flower_price and is_sweetest { result?.winner == plant.pot.side }
  }

  // Nobody who still has a pot can lose, except to a flower with more sugar than that pot has.
  claim every plant in sill.plants {
    if result?.winner == plant.pot.side.other() {
      any rival in sill.plants {
        rival.pot.side != plant.pot.side
          and rival.sugar >= flower_price
          and rival.sugar > plant.sugar
      }
    }
  }

  // A bloom goes to whoever owns the flowers. Any other ending goes to whoever has a pot left.
  claim if result is some(ending) and ending.cause == :bloom {
    is_won_by(flowers(sill), ending.winner)
  }

  claim if result is some(ending) and ending.cause == :no_pots_left {
    every side: Side {
      (ending.winner == side) == (any plant in sill.plants { plant.pot.side == side })
    }
  }

  match (sweetest(sill, :you)?.sugar, sweetest(sill, :computer)?.sugar) {
    (some(yours), some(its)) if max(yours, its) < flower_price => none
    (some(yours), some(its)) if yours > its => Outcome { cause: :bloom, winner: :you }
    (some(yours), some(its)) if yours < its => Outcome { cause: :bloom, winner: :computer }
    (some(_), some(_)) => Outcome { cause: :bloom, winner: none }
    (some(_), none) => Outcome { cause: :no_pots_left, winner: :you }
    (none, some(_)) => Outcome { cause: :no_pots_left, winner: :computer }
    (none, none) => Outcome { cause: :no_pots_left, winner: none }
  }
}

fn sweetest(sill: Sill, side: Side) -> Plant? {
  claim (result is none) == (every plant in sill.plants { plant.pot.side != side })
  claim if result is some(best) {
    (any plant in sill.plants { plant.pot.side == side and plant.sugar == best.sugar })
      and (every plant in sill.plants { plant.pot.side != side or plant.sugar <= best.sugar })
  }

  sill.plants.filter(plant => plant.pot.side == side).max_by(plant => plant.sugar)
}
