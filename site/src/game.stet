// The order of play. A round is four turns, then the harvest, and then the sun's step.
import json { Json }
import ./hand { Draw, Luck, Seat }
import ./outcome { Outcome }
import ./plant { Pot, Side }
import ./prospect { Prospect }
import ./sill { Move, Sill }
import ./strain { Strain }

pub const turns_per_round = 4

pub type Stage = turn(Side) | harvest | sun_step | over(Outcome)

// Where and when a player spent their one cut.
pub data SpentCut is Json { pot: Pot, round: Int }

// The hands are private, so other modules can only get at them one Seat at a time.
pub type Game {
  pub readonly sill: Sill,
  pub readonly round: Int = 1,
  pub readonly turns_taken: Int = 0,
  is_harvested: Bool = false,
  your_hand: List<Draw>,
  computer_hand: List<Draw>,
  your_cut: SpentCut? = none,
  computer_cut: SpentCut? = none,
}
  claim if @is_harvested { @turns_taken >= turns_per_round }

pub Game is Json

pub fn opening() -> Sill { Sill(Pot.all.map(plant.seedling), :dawn) }

pub fn Game.new(sill: Sill, luck: Luck) -> Game {
  claim result.sill == sill and result.round == 1 and not result.is_harvested
  claim result.is_at_first_playable_turn(0)
  claim result.is_dealt(sill, luck)
  claim every side: Side { result.seat(side).has_cut }

  var game = Game {
    sill,
    your_hand: hand.deal(sill, :you, luck),
    computer_hand: hand.deal(sill, :computer, luck),
  }

  game.skip_blocked_turns()
  game
}

pub fn Game.stage(self) -> Stage {
  claim match result {
    :over(ending) => outcome.judge(@sill) == ending
    :turn(side) => @turns_taken < 4 and side == @side_at(@turns_taken)
    :harvest => @turns_taken >= 4 and not @is_harvested
    :sun_step => @is_harvested
  }

  claim (result is :over(_)) == (outcome.judge(@sill) is not none)

  if outcome.judge(@sill) is some(ending) { return :over(ending) }
  if @turns_taken < turns_per_round { return :turn(@side_at(@turns_taken)) }
  if @is_harvested { :sun_step } else { :harvest }
}

// The last move of a round can't be answered, so the players take it in turns to go first.
pub fn Game.side_at(self, turn: Int) -> Side {
  // You go first in the odd rounds, and the turns alternate.
  spec first = if @round % 2 == 1 { Side.you } else { Side.computer }
  claim if @round >= 1 and turn >= 0 { (result == first) == (turn % 2 == 0) }

  if (@round + turn) % 2 == 1 { :you } else { :computer }
}

// Nobody gets more of a round's turns than the other, or its last move twice running.
pub proof fn turns_are_shared(game: Game, next: Game, side: Side) {
  require 1 <= game.round <= Int.max_value() - 4 and next.round == game.round + 1
  claim [0, 1, 2, 3].count(turn => game.side_at(turn) == side) == 2
  claim game.side_at(3) != next.side_at(3)
}

// Whether the player whose turn this would be could grow or prune.
spec fn Game.is_playable(self, turn: Int) -> Bool {
  any move: Move { @seat(@side_at(turn)).allows(move) }
}

// Whether no turn from this one on was missed that could have been played, and the game isn't
// left waiting for a player who can't move.
spec fn Game.is_at_first_playable_turn(self, from: Int) -> Bool {
  from <= @turns_taken <= 4
    and (every turn in from..@turns_taken { not @is_playable(turn) })
    and (@turns_taken == 4 or @is_playable(@turns_taken))
}

// Who has missed a turn, where `from` is the one that was due after the latest turn or sun's step.
// Once the game is over, there are no turns left to miss.
pub fn Game.sides_skipped(self, from: Int) -> List<Side> {
  spec goes_on = outcome.judge(@sill) is none
  claim every side: Side {
    result.has(side) == (goes_on and any turn in from..@turns_taken { @side_at(turn) == side })
  }

  // Each is listed once, in the order of the turns.
  claim result == []
    or result == [@side_at(from)]
    or result == [@side_at(from), @side_at(from).other()]

  // After a turn or the sun's step, nobody who could grow or prune is listed.
  claim if @is_at_first_playable_turn(from) {
    every side in result {
      every move: Move { not @seat(side).allows(move) }
    }
  }

  if @stage() is :over(_) { return [] }
  var sides = List<Side>()
  for turn in from..@turns_taken {
    if not sides.has(@side_at(turn)) { sides.push(@side_at(turn)) }
  }

  sides
}

pub fn Game.seat(self, side: Side) -> Seat {
  claim result.sill == @sill and result.has_cut == (@spent_cut(side) is none)
  claim result.hand == (match side {
    :you => @your_hand
    :computer => @computer_hand
  })

  Seat {
    sill: @sill,
    hand: if side == :you { @your_hand } else { @computer_hand },
    has_cut: @spent_cut(side) is none,
  }
}

pub fn Game.spent_cut(self, side: Side) -> SpentCut? {
  if side == :you { @your_cut } else { @computer_cut }
}

// Whether no cut has been spent or given back since then.
spec fn Game.has_cuts_of(self, earlier: Game) -> Bool {
  every side: Side { @spent_cut(side) == earlier.spent_cut(side) }
}

// Whether each player holds tiles for just their own standing plants, earned in this light and
// picked by these rolls.
spec fn Game.is_dealt(self, light: Sill, luck: Luck) -> Bool {
  (every side: Side {
    every drawn in @seat(side).hand {
      drawn.pot.side == side
        and @sill.has(drawn.pot)
        and hand.was_earned(drawn, light)
        and hand.was_rolled(drawn, luck)
    }
  })
    and (every plant in @sill.plants {
      any drawn in @seat(plant.pot.side).hand { drawn.pot == plant.pot }
    })
}

// Whatever you hold, the computer's seat looks the same.
pub proof fn your_hand_is_hidden(game: Game, other_hand: List<Draw>) {
  claim identical(Game { ..game, your_hand: other_hand }.seat(:computer), game.seat(:computer))
}

// Returns false, and changes nothing, if this isn't a move that this side can make now.
pub fn Game.play(edit self, side: Side, move: Move) -> Bool {
  claim result == (old @stage() == :turn(side) and old @seat(side).allows(move))
  claim if result { @sill == old @sill.after_move(move) } else { identical(self, old self) }

  // It uses up one turn and that plant's tiles, and no others.
  claim if result {
    @round == old @round and @is_at_first_playable_turn(old @turns_taken + 1)
  }

  claim if result {
    @seat(side).hand == (old @seat(side).hand).filter(drawn => drawn.pot != move.pot)
  }

  claim @seat(side.other()).hand == old @seat(side.other()).hand

  // Nobody cuts twice: a cut needs its player's own, and spends it. Nothing else does.
  claim if result and move.is_cut() {
    old @seat(side).has_cut and not @seat(side).has_cut
  } else {
    @has_cuts_of(old self)
  }

  claim @spent_cut(side.other()) == old @spent_cut(side.other())

  // A round's fourth move leaves just the prospect that it was previewed with.
  claim if result and old @turns_taken == 3 {
    foretold = Prospect(old self, move)
    Prospect(self, none) == foretold
      and (if foretold == :over { @stage() is :over(_) } else { @stage() == :harvest })
  }

  if @stage() != :turn(side) or not @seat(side).allows(move) { return false }
  @sill = @sill.after_move(move)
  edit held = if side == :you { @your_hand } else { @computer_hand }
  held.retain(drawn => drawn.pot != move.pot)
  if move.is_cut() {
    spent = SpentCut { pot: move.pot, round: @round }
    if side == :you { @your_cut = spent } else { @computer_cut = spent }
  }

  @turns_taken += 1
  @skip_blocked_turns()
  true
}

// Returns false, and changes nothing, if this side can't pass now.
pub fn Game.pass(edit self, side: Side) -> Bool {
  claim result == (old @stage() == :turn(side) and old @seat(side).may_pass())

  // It uses up one turn, and changes nothing else.
  claim if result {
    @is_at_first_playable_turn(old @turns_taken + 1)
  } else {
    identical(self, old self)
  }

  claim identical(self, Game { ..old self, turns_taken: @turns_taken })

  if @stage() != :turn(side) or not @seat(side).may_pass() { return false }
  @turns_taken += 1
  @skip_blocked_turns()
  true
}

// Whoever could cut could also grow or pass instead.
pub proof fn nobody_is_made_to_cut(seat: Seat, cut: Move) {
  require seat.allows(cut), seat.may_pass() returns _
  claim seat.may_pass() or any move: Move { seat.allows(move) and not move.is_cut() }
}

pub fn Game.harvest(edit self) {
  require @stage() == :harvest
  claim @sill == old @sill.after_harvest()
  claim @round == old @round and @has_cuts_of(old self)

  // Once the turns are all taken, the prospect comes true.
  claim match Prospect(old self, none) {
    :next_sun => @stage() == :sun_step
    :certain_bloom(bloom) => @stage() == :over(Outcome { cause: :bloom, winner: bloom.winner })
      and outcome.flowers(@sill) == bloom.flowers
    :possible_bloom(_) | :over => false
  }

  // So the warnings of a fall are off exactly if the sun won't move.
  claim Prospect(old self, none).ends_before_sun_moves() == (@stage() != :sun_step)

  @sill = @sill.after_harvest()
  @is_harvested = true
}

pub fn Game.step_sun(edit self, luck: Luck) {
  require @stage() == :sun_step
  claim @round == old @round + 1 and not @is_harvested and @is_at_first_playable_turn(0)
  claim @has_cuts_of(old self)
  claim @sill.sun == old @sill.sun.next()
  claim @sill.plants == (old @sill.plants).filter(plant => plant.can_stand(@sill.sun))

  // With the harvest before it, this makes the sill that a peek shows.
  claim @sill == old @sill.under_next_sun()

  // No pot falls without having been warned of.
  claim every plant in old @sill.plants {
    pull = Strain(plant, old @sill.sun, Prospect(old self, none).ends_before_sun_moves())
    @sill.has(plant.pot) or pull.danger() == :doomed
  }

  // Both players draw by the light that they have just harvested in.
  claim @is_dealt(old @sill, luck)

  next = @sill.under_next_sun()
  self = Game {
    sill: next,
    round: @round + 1,
    your_hand: hand.deal(@sill, :you, luck).filter(drawn => next.has(drawn.pot)),
    computer_hand: hand.deal(@sill, :computer, luck).filter(drawn => next.has(drawn.pot)),
    your_cut: @your_cut,
    computer_cut: @computer_cut,
  }

  @skip_blocked_turns()
}

// A player only misses a turn if they can neither grow nor prune.
fn Game.skip_blocked_turns(edit self) {
  claim if old @turns_taken <= 4 { @is_at_first_playable_turn(old @turns_taken) }

  while @turns_taken < turns_per_round and @seat(@side_at(@turns_taken)).moves().is_empty() {
    @turns_taken += 1
  }
}
