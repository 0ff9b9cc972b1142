// The order of play. A round is four turns, then the harvest, and then the sun's step.
import json { Json }
import ./hand { Draw, Luck, Seat }
import ./outcome { Outcome }
import ./plant { Pot, Side }
import ./prospect { Prospect }
import ./sill { Move, Sill }
import ./strain { Strain }

pub const turns_per_round = 4

pub type Stage = turn(Side) | harvest | sun_step | over(Outcome)

// The hands are private, so other modules can only get at them one Seat at a time.
pub type Game {
  pub readonly sill: Sill,
  pub readonly round: Int = 1,
  pub readonly turns_taken: Int = 0,
  is_harvested: Bool = false,
  your_hand: List<Draw>,
  computer_hand: List<Draw>,
}
  claim if @is_harvested { @turns_taken >= turns_per_round }

pub Game is Json

pub fn opening() -> Sill { Sill(Pot.all.map(plant.seedling), :dawn) }

pub fn Game.new(sill: Sill, luck: Luck) -> Game {
  var game = Game {
    sill,
    your_hand: hand.deal(sill, :you, luck),
    computer_hand: hand.deal(sill, :computer, luck),
  }

  game.skip_blocked_turns()
  game
}

pub fn Game.stage(self) -> Stage {
  if outcome.judge(@sill) is some(ending) { return :over(ending) }
  if @turns_taken < turns_per_round { return :turn(@side_at(@turns_taken)) }
  if @is_harvested { :sun_step } else { :harvest }
}

// The last tile of a round can't be answered, so the players take it in turns to go first.
pub fn Game.side_at(self, turn: Int) -> Side {
  if (@round + turn) % 2 == 1 { :you } else { :computer }
}

pub fn Game.seat(self, side: Side) -> Seat {
  Seat { sill: @sill, hand: if side == :you { @your_hand } else { @computer_hand } }
}

// Whatever you hold, the computer's seat looks the same.
pub proof fn your_hand_is_hidden(game: Game, other_hand: List<Draw>) {
  claim identical(Game { ..game, your_hand: other_hand }.seat(:computer), game.seat(:computer))
}

// Returns false, and changes nothing, if this isn't a move that this side can make now.
pub fn Game.play(edit self, side: Side, move: Move) -> Bool {
  claim result == (old @stage() == :turn(side) and old @seat(side).allows(move))
  claim if result { @sill == old @sill.after_move(move) } else { identical(self, old self) }

  // Growing a round's fourth tile leaves just the prospect that it was previewed with.
  claim if result and old @turns_taken == 3 {
    foretold = Prospect(old self, move)
    Prospect(self, none) == foretold
      and (if foretold == :over { @stage() is :over(_) } else { @stage() == :harvest })
  }

  if @stage() != :turn(side) or not @seat(side).allows(move) { return false }
  @sill = @sill.after_move(move)
  edit held = if side == :you { @your_hand } else { @computer_hand }
  held.retain(drawn => drawn.pot != move.pot)
  @turns_taken += 1
  @skip_blocked_turns()
  true
}

pub fn Game.harvest(edit self) {
  require @stage() == :harvest
  claim @sill == old @sill.after_harvest()

  // Once the tiles are all grown, the prospect comes true.
  claim match Prospect(old self, none) {
    :next_sun => @stage() == :sun_step
    :certain_bloom(bloom) => @stage() == :over(Outcome { cause: :bloom, winner: bloom.winner })
      and outcome.flowers(@sill) == bloom.flowers
    :possible_bloom(_) | :over => false
  }

  // So the warnings of a fall are off exactly if the sun won't move.
  claim Prospect(old self, none).is_last_sun() == (@stage() != :sun_step)

  @sill = @sill.after_harvest()
  @is_harvested = true
}

pub fn Game.step_sun(edit self, luck: Luck) {
  require @stage() == :sun_step
  claim @sill.sun == old @sill.sun.next()
  claim @sill.plants == (old @sill.plants).filter(plant => plant.can_stand(@sill.sun))

  // No pot falls without having been warned of.
  claim every plant in old @sill.plants {
    pull = Strain(plant, old @sill.sun, Prospect(old self, none).is_last_sun())
    @sill.has(plant.pot) or pull.danger() == :doomed
  }

  // Both players draw by the light that they have just harvested in.
  claim every drawn in @your_hand { hand.was_earned(drawn, old @sill) }
  claim every drawn in @computer_hand { hand.was_earned(drawn, old @sill) }
  claim every plant in @sill.plants {
    any drawn in @seat(plant.pot.side).hand { drawn.pot == plant.pot }
  }

  next = @sill.under_next_sun()
  self = Game {
    sill: next,
    round: @round + 1,
    your_hand: hand.deal(@sill, :you, luck).filter(drawn => next.has(drawn.pot)),
    computer_hand: hand.deal(@sill, :computer, luck).filter(drawn => next.has(drawn.pot)),
  }

  @skip_blocked_turns()
}

// A player has to grow if they can, and only misses a turn if none of their tiles fits anywhere.
fn Game.skip_blocked_turns(edit self) {
  while @turns_taken < turns_per_round and @seat(@side_at(@turns_taken)).moves().is_empty() {
    @turns_taken += 1
  }
}
