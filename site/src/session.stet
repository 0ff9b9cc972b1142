// The game that's being played, and the pace at which it moves on by itself.
import json { Json }
import page
import random
import ./aiming
import ./computer { Level }
import ./game { Game }
import ./hand { Luck }
import ./news
import ./plant { Plant, Pot, Side }
import ./prospect { Prospect }
import ./record { GameId }
import ./saving
import ./sill { Move }
import ./sound
import ./sun { Sun }
import ./tiles { Piece }

const thinking_time = 1100ms
const settling_time = 900ms
const harvest_time = 1500ms
const falling_time = 2600ms

pub data Fall { plant: Plant, sun: Sun }
pub data Cuttings { key pot: Pot, pieces: List<Piece> }

// A game, with its opponent. It's saved just as it is. One that's new, or was saved before there
// were ids, gets an id as it's taken up.
pub data Session is Json { game: Game, level: Level = :hasty, id: GameId? = none }

pub var current = with_id(saving.load() else new_session(:hasty))

// The plants and cuttings that have just left the sill, and are still on their way down.
pub var falls = List<Fall>()
pub var cuttings = List<Cuttings>()

// What has happened since your last move, or since the sun's if that came later.
pub var latest = List<Text>()
pub var last_move: Move? = none

pub live your_seat = @current.game.seat(:you)
pub live board = @current.game.sill
pub live round = @current.game.round
pub live turns_taken = @current.game.turns_taken
pub live turn_order = List.filled_by(game.turns_per_round, turn => @current.game.side_at(turn))
pub live stage = @current.game.stage()
pub live is_your_turn = @stage == :turn(:you)
pub live may_pass = @is_your_turn and @your_seat.may_pass()

pub fn has_cut(side: Side) -> Bool { @current.game.spent_cut(side) is none }

pub fn was_just_pruned(pot: Pot) -> Bool {
  @current.game.spent_cut(pot.side) == game.SpentCut { pot, round: @round }
}

pub fn prospect_with(aim: Move?) -> Prospect { Prospect(@current.game, aim) }

pub fn is_last_round_with(aim: Move) -> Bool { prospect.is_last_round(@current.game, aim) }

fn fresh_luck() -> Luck {
  var rng = random.new(Random.below(1 << 48))
  hand.roll_luck(edit rng)
}

fn new_session(level: Level) -> Session {
  Session { game: Game(game.opening(), fresh_luck()), level }
}

fn with_id(take found: Session) -> Session { Session { ..found, id: found.id else page.uuid() } }

pub fn start(opponent: Level) { take_up(new_session(opponent)) }

// Goes over to another game, or to a later state of this one, and leaves no trace of the last.
pub fn take_up(other: Session) {
  aiming.cancel()
  @current = with_id(other)
  @falls.clear()
  @cuttings.clear()
  @latest.clear()
  @last_move = none
}

pub fn play(move: Move) {
  sound.wake()
  play_as(:you, move)
}

fn play_as(side: Side, move: Move) {
  before = @current.game
  if not @current.game.play(side, move) { panic("only legal moves are offered") }
  drop_missing(before.sill.plants_with(move))
  sound.growth(move.pieces())
  if move.is_cut() {
    drop_cuttings(Cuttings { pot: move.pot, pieces: before.sill.cuttings(move) })
  }

  @last_move = move
  report_turn(side, before.turns_taken, news.of_move(before.sill, move))
  record_if_over()
}

pub fn pass() { pass_as(:you) }

fn pass_as(side: Side) {
  turn = @current.game.turns_taken
  if not @current.game.pass(side) { panic("a pass is only offered when it's legal") }
  @last_move = none
  report_turn(side, turn, news.of_pass(side))
}

fn report_turn(side: Side, turn: Int, line: Str) {
  if side == :you { @latest.clear() }
  @latest.push(line)
  report_missed_turns(turn + 1)
}

fn harvest() {
  @current.game.harvest()
  sound.sugar()
  if @stage is :over(_) { sound.bloom() }
  record_if_over()
}

fn step_sun() {
  before = @board
  @current.game.step_sun(fresh_luck())
  drop_missing(before.plants)
  @last_move = none
  @latest = news.of_sun_step(before, @your_seat)
  report_missed_turns(0)
  record_if_over()
}

fn record_if_over() {
  :over(ending) = @stage else return
  id = @current.id else panic("a game gets an id as it's taken up")
  record.add(id, @current.level, ending.winner == :you)
}

// The rules skip a blocked turn at once, so it takes a word to explain where it went.
fn report_missed_turns(expected_turn: Int) {
  for side in @current.game.sides_skipped(expected_turn) { @latest.push(news.of_missed_turn(side)) }
}

fn drop_missing(plants: [Plant]) {
  for plant in @board.missing(plants) { show_fall(plant) }
}

action show_fall(plant: Plant) {
  overlap if running

  sound.crash()
  @falls.push(Fall { plant, sun: @board.sun })
  await sleep(falling_time)
  @falls.retain(fall => fall.plant != plant)
}

action drop_cuttings(dropped: Cuttings) {
  overlap if running

  sound.snip()
  @cuttings.push(dropped)
  await sleep(falling_time)
  @cuttings.retain(other => other != dropped)
}

task move_on {
  restart on @current

  match @stage {
    :turn(:computer) => {
      await sleep(thinking_time)
      play_for_computer()
    }
    :harvest => {
      await sleep(settling_time)
      harvest()
    }
    :sun_step => {
      await sleep(harvest_time)
      step_sun()
    }
    :turn(:you) | :over(_) => {}
  }
}

fn play_for_computer() {
  match computer.choose(@current.game.seat(:computer), @current.level) {
    some(move) => play_as(:computer, move)
    none => pass_as(:computer)
  }
}
