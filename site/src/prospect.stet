// Whether the game would end before the sun next moves.
import ./game { Game, turns_per_round }
import ./outcome
import ./plant { Plant, Side }
import ./sill { Move }

// A bloom with no winner is a draw.
pub data Bloom { flowers: List<Plant>, winner: Side? }

// A possible bloom is one that a move still to come could prevent. `over` needs no harvest: the
// game has ended, or would as soon as the move toppled its player's last pot.
pub type Prospect = next_sun | possible_bloom(Bloom) | certain_bloom(Bloom) | over

// `aim` is the tile or the cut that's being tried, if there is one.
pub fn Prospect.new(game: Game, aim: Move?) -> Prospect {
  claim if game.stage() is :over(_) and aim is none { result.is_last_sun() }

  // A bloom is never called certain while another turn is to come.
  claim if result is :certain_bloom(_) {
    game.turns_taken >= (if aim is none { 4 } else { 3 })
  }

  // On any turn, it tells of a bloom exactly if the previewed sill's harvest would bring one, and
  // of just that harvest's flowers and their owner.
  spec previewed = if aim is some(move) { game.sill.after_move(move) } else { game.sill }
  spec blooming = outcome.flowers(previewed.after_harvest())
  claim if game.stage() != :sun_step { (result == :over) == (outcome.judge(previewed) is not none) }
  claim match result {
    :possible_bloom(bloom) | :certain_bloom(bloom) =>
      bloom.flowers == blooming and outcome.is_won_by(blooming, bloom.winner)
    :next_sun => game.stage() == :sun_step or blooming.is_empty()
    :over => game.stage() != :sun_step
  }

  // This round's sugar is stored already, and mustn't be counted twice.
  if game.stage() == :sun_step { return :next_sun }
  sill = if aim is some(move) { game.sill.after_move(move) } else { game.sill }
  if outcome.judge(sill) is not none { return :over }
  harvested = sill.after_harvest()
  ending = outcome.judge(harvested) else return :next_sun
  bloom = Bloom { flowers: outcome.flowers(harvested), winner: ending.winner }
  turns_taken = game.turns_taken + (if aim is none { 0 } else { 1 })
  if turns_taken < turns_per_round { :possible_bloom(bloom) } else { :certain_bloom(bloom) }
}

// Until a move is aimed, a plant can bloom in this light exactly if there's a result to tell.
// That's never certain, and has no flower that wasn't named as a threat.
pub proof fn a_race_has_a_result(game: Game) {
  require game.stage() is :turn(_)
  require Prospect(game, none) returns _
  require every plant in game.sill.plants { outcome.is_ripe(plant, game.sill) returns _ }

  spec told = Prospect(game, none)
  claim (told is :possible_bloom(_))
    == (any plant in game.sill.plants { outcome.is_ripe(plant, game.sill) })

  claim if told is :possible_bloom(bloom) {
    every flower in bloom.flowers {
      any plant in game.sill.plants {
        plant.pot == flower.pot and outcome.is_ripe(plant, game.sill)
      }
    }
  }
}

// Whether the game is sure to end in this round, either under this sun or by its step.
pub fn is_last_round(game: Game, aim: Move) -> Bool {
  Prospect(game, aim).is_last_sun()
    or (game.turns_taken + 1 == turns_per_round
      and outcome.judge(game.sill.after_move(aim).under_next_sun()) is not none)
}

pub fn Prospect.is_last_sun(self) -> Bool { self is :certain_bloom(_) | :over }

pub fn Prospect.bloom(self) -> Bloom? {
  match self {
    :possible_bloom(bloom) | :certain_bloom(bloom) => bloom
    :next_sun | :over => none
  }
}
