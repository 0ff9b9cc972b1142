// The game that's being played. Every change to it is made here, and is then passed on to the
// modules that show it, sound it and count it.
import json { Json }
import page
import random
import ./aiming
import ./computer { Level }
import ./debris
import ./game { Game }
import ./hand { Luck }
import ./plant { Pot, Side }
import ./recap
import ./record { GameId }
import ./saving
import ./sill { Move }
import ./sound

// A game, with its opponent. It's saved just as it is. One that's new, or was saved before there
// were ids, gets an id as it's taken up.
pub data Session is Json { game: Game, level: Level = :hasty, id: GameId? = none }

pub var current = with_id(saving.load() else new_session(:hasty))

pub live your_seat = @current.game.seat(:you)
pub live board = @current.game.sill
pub live round = @current.game.round
pub live turns_taken = @current.game.turns_taken
pub live turn_order = List.filled_by(game.turns_per_round, turn => @current.game.side_at(turn))
pub live stage = @current.game.stage()
pub live is_your_turn = @stage == :turn(:you)
pub live may_pass = @is_your_turn and @your_seat.may_pass()

pub fn has_cut(side: Side) -> Bool { @current.game.spent_cut(side) is none }

pub fn was_just_pruned(pot: Pot) -> Bool {
  @current.game.spent_cut(pot.side) == game.SpentCut { pot, round: @round }
}

fn fresh_luck() -> Luck {
  var rng = random.new(Random.below(1 << 48))
  hand.roll_luck(edit rng)
}

fn new_session(level: Level) -> Session {
  Session { game: Game(game.opening(), fresh_luck()), level }
}

fn with_id(take found: Session) -> Session { Session { ..found, id: found.id else page.uuid() } }

pub fn start(opponent: Level) { take_up(new_session(opponent)) }

// Goes over to another game, or to a later state of this one, and leaves no trace of the last.
pub fn take_up(other: Session) {
  aiming.cancel()
  @current = with_id(other)
  debris.clear()
  recap.clear()
}

pub fn play(side: Side, move: Move) {
  before = @current.game
  if not @current.game.play(side, move) { panic("only legal moves are offered") }
  debris.show_move(before.sill, move, @board)
  sound.growth(move.pieces())
  recap.tell_move(before, move, @current.game)
  record_if_over()
}

pub fn pass(side: Side) {
  before = @current.game
  if not @current.game.pass(side) { panic("a pass is only offered when it's legal") }
  recap.tell_pass(before, @current.game)
}

pub fn harvest() {
  @current.game.harvest()
  sound.harvest(has_bloomed: @stage is :over(_))
  record_if_over()
}

pub fn step_sun() {
  before = @current.game
  @current.game.step_sun(fresh_luck())
  debris.show_sun_step(before.sill, @board)
  recap.tell_sun_step(before, @current.game)
  record_if_over()
}

fn record_if_over() {
  :over(ending) = @stage else return
  id = @current.id else panic("a game gets an id as it's taken up")
  record.add(id, @current.level, ending.winner == :you)
}
