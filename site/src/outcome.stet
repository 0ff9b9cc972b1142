// How a game ends.
import ./plant { Plant, Side }
import ./sill { Sill }

pub const flower_price = 40

// A game with no winner is a draw.
pub data Outcome { cause: Cause, winner: Side? }

pub type Cause = bloom | no_pots_left

// If several plants can pay for a flower in the same round, the one with most sugar opens first.
pub fn is_in_bloom(plant: Plant, sill: Sill) -> Bool {
  plant.sugar >= flower_price and sill.plants.all(other => other.sugar <= plant.sugar)
}

// Whether a harvest in this light would pay for the plant's flower.
pub fn is_ripe(plant: Plant, sill: Sill) -> Bool {
  plant.sugar + sill.lit_count(plant) >= flower_price
}

pub fn flowers(sill: Sill) -> List<Plant> { sill.plants.filter(plant => is_in_bloom(plant, sill)) }

// Returns none while the game goes on.
pub fn judge(sill: Sill) -> Outcome? {
  claim (result is none)
    == ((every plant in sill.plants { not is_in_bloom(plant, sill) })
      and (every side: Side {
        any plant in sill.plants { plant.pot.side == side }
      }))

  // Nobody who still has a pot can lose, except to a flower with more sugar than that pot has.
  claim every plant in sill.plants {
    if result?.winner == plant.pot.side.other() {
      any rival in sill.plants {
        rival.pot.side != plant.pot.side
          and rival.sugar >= flower_price
          and rival.sugar > plant.sugar
      }
    }
  }

  you_bloom = has_bloom(sill, :you)
  computer_blooms = has_bloom(sill, :computer)
  if you_bloom or computer_blooms {
    return Outcome { cause: :bloom, winner: only_one(you_bloom, computer_blooms) }
  }

  you_stand = has_pot(sill, :you)
  computer_stands = has_pot(sill, :computer)
  if you_stand and computer_stands { return none }
  Outcome { cause: :no_pots_left, winner: only_one(you_stand, computer_stands) }
}

fn has_bloom(sill: Sill, side: Side) -> Bool {
  sill.plants.any(plant => plant.pot.side == side and is_in_bloom(plant, sill))
}

fn has_pot(sill: Sill, side: Side) -> Bool { sill.plants.any(plant => plant.pot.side == side) }

table only_one(you: Bool, computer: Bool) -> Side? {
  true  | false => Side.you
  false | true  => Side.computer
  _     | _     => none
}
