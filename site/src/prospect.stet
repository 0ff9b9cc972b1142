// Whether the game is about to end. After a round's turns come the harvest, the sun's step and the
// next round, and the page promises nothing of one that won't come. So each `ends_before` is named
// for the step that won't, and is true whenever one for an earlier step is.
import ./game { Game, Stage, turns_per_round }
import ./outcome
import ./plant { Plant, Side }
import ./sill { Move, Sill }
import ./strain { Strain }
import ./sun { Sun }

// A bloom with no winner is a draw.
pub data Bloom { flowers: List<Plant>, winner: Side? }

// A possible bloom is one that a move still to come could prevent. `over` needs no harvest: the
// game has ended, or would as soon as the move toppled its player's last pot.
pub type Prospect = next_sun | possible_bloom(Bloom) | certain_bloom(Bloom) | over

// `aim` is the tile or the cut that's being tried, if there is one.
pub fn Prospect.new(game: Game, aim: Move?) -> Prospect {
  claim if game.stage() is :over(_) and aim is none { result.ends_before_sun_moves() }

  // A bloom is never called certain while another turn is to come.
  claim if result is :certain_bloom(_) {
    game.turns_taken >= (if aim is none { 4 } else { 3 })
  }

  // On any turn, it tells of a bloom exactly if the previewed sill's harvest would bring one, and
  // of just that harvest's flowers and their owner.
  spec previewed = if aim is some(move) { game.sill.after_move(move) } else { game.sill }
  spec blooming = outcome.flowers(previewed.after_harvest())
  claim if game.stage() != :sun_step { (result == :over) == (outcome.judge(previewed) is not none) }
  claim match result {
    :possible_bloom(bloom) | :certain_bloom(bloom) =>
      bloom.flowers == blooming and outcome.is_won_by(blooming, bloom.winner)
    :next_sun => game.stage() == :sun_step or blooming.is_empty()
    :over => game.stage() != :sun_step
  }

  // This round's sugar is stored already, and mustn't be counted twice.
  if game.stage() == :sun_step { return :next_sun }
  sill = if aim is some(move) { game.sill.after_move(move) } else { game.sill }
  if outcome.judge(sill) is not none { return :over }
  harvested = sill.after_harvest()
  ending = outcome.judge(harvested) else return :next_sun
  bloom = Bloom { flowers: outcome.flowers(harvested), winner: ending.winner }
  turns_taken = game.turns_taken + (if aim is none { 0 } else { 1 })
  if turns_taken < turns_per_round { :possible_bloom(bloom) } else { :certain_bloom(bloom) }
}

// A player's last pot falls at once, or the game is over already.
pub fn Prospect.ends_before_harvest(self) -> Bool { self == :over }

// That, or the harvest is sure to bring a bloom.
pub fn Prospect.ends_before_sun_moves(self) -> Bool { self is :certain_bloom(_) | :over }

// Either of those, or this is the round's last move, and the sun's step will topple a last pot.
pub fn ends_before_next_round(game: Game, aim: Move) -> Bool {
  Prospect(game, aim).ends_before_sun_moves()
    or (game.turns_taken + 1 == turns_per_round
      and outcome.judge(game.sill.after_move(aim).under_next_sun()) is not none)
}

// The harvest would bring a bloom as things stand, but a move is still to come. So the sun may or
// may not move, and what the page says of either has to carry that condition.
pub fn Prospect.is_in_doubt(self) -> Bool { self is :possible_bloom(_) }

// Whether the sill that's shown has a harvest still to come. This asks about the picture and not
// the round, so in a peek it's about the next round's harvest, which only a last pot's fall stops.
pub fn awaits_harvest(shown: Sill, stage: Stage) -> Bool {
  stage is :turn(_) | :harvest and outcome.judge(shown)?.cause != :no_pots_left
}

// Every warning of a fall comes from here, so they all agree on whether the sun will move.
pub fn Prospect.strain_on(self, plant: Plant, sun: Sun) -> Strain {
  Strain(plant, sun, @ends_before_sun_moves())
}

pub fn Prospect.bloom(self) -> Bloom? {
  match self {
    :possible_bloom(bloom) | :certain_bloom(bloom) => bloom
    :next_sun | :over => none
  }
}

// Until a move is aimed, a plant can bloom in this light exactly if there's a result to tell.
// That's never certain, and has no flower that wasn't named as a threat.
pub proof fn a_race_has_a_result(game: Game) {
  require game.stage() is :turn(_)
  require Prospect(game, none) returns _
  require every plant in game.sill.plants { outcome.is_ripe(plant, game.sill) returns _ }

  spec told = Prospect(game, none)
  claim (told is :possible_bloom(_))
    == (any plant in game.sill.plants { outcome.is_ripe(plant, game.sill) })

  claim if told is :possible_bloom(bloom) {
    every flower in bloom.flowers {
      any plant in game.sill.plants {
        plant.pot == flower.pot and outcome.is_ripe(plant, game.sill)
      }
    }
  }
}
