import random
import ./fixtures { plant_with, seedling_with_sugar, self_play, take_turn }
import ./game { Game, opening }
import ./hand { Draw }
import ./plant { seedling }

test "it shades a leaf that would win you the game" (level: Level) {
  sill = Sill([seedling(:spike), seedling_with_sugar(:dot, 38)], :noon)
  move = choose(
    Seat { sill, hand: [Draw { pot: :spike, stem: :knee, leaf: :pair }], has_cut: true },
    level,
  )
  expect move is some(Move { deed: :grow(:knee, _, :right), .. })
}

test "it doesn't topple its own pot when it has a safe move" (level: Level) {
  sill = Sill([seedling(:pip), plant_with(:vera, :right, [:swoon, :swoon])], :noon)
  seat = Seat {
    sill,
    hand: [Draw { pot: :vera, stem: :bolt, leaf: :reach }],
    has_cut: each(false, true),
  }

  expect choose(seat, level) is some(move) and sill.after_move(move).has(:vera)
}

// A side with no level grows at random.
fn winner(seed: Int, yours: Level?, its: Level) -> Side? {
  var rng = random.new(seed)
  var played = Game(opening(), hand.roll_luck(edit rng))
  loop {
    match played.stage() {
      :turn(side) => {
        seat = played.seat(side)
        level = if side == :you { yours } else { some(its) }
        move = if level is some(known) { choose(seat, known) } else { rng.choice(seat.growths()) }
        take_turn(edit played, side, move)
      }
      :harvest => played.harvest()
      :sun_step => played.step_sun(hand.roll_luck(edit rng))
      :over(ending) => return ending.winner
    }
  }
}

fn computer_wins(games: Int, yours: Level?, its: Level) -> Int {
  List.filled_by(games, seed => winner(seed, yours, its)).count(side => side == :computer)
}

test "the easiest level beats random play" {
  set_time_limit(120s)
  expect computer_wins(20, none, :hasty) >= 15
}

test "the hardest level beats the easiest" {
  set_time_limit(120s)
  expect computer_wins(30, Level.hasty, :wily) >= 20
}

test "it keeps its cut when a cut is just as good as passing, and no better" {
  seat = fixtures.with_no_room().seat(:you)
  ratings = seat.cuts().map(move => rating(move, seat.sill, :hasty))
  expect ratings.max() == outlook(seat.sill, :you, :hasty) and choose(seat, :hasty) is none
}

test "when no tile fits, it cuts if that beats passing" {
  // The afternoon sun would pull Dot over. A crane has no room above it.
  dot = plant_with(:dot, :right, [:stub, :swoon, :swoon])
  sill = Sill([dot, seedling(:lurch)], :noon)
  seat = Seat { sill, hand: [Draw { pot: :dot, stem: :crane, leaf: :crane }], has_cut: true }
  expect seat.may_pass() and choose(seat, :hasty) is none
  expect choose(seat, :wary) is some(move) and sill.after_move(move).under_next_sun().has(:dot)
}

test "in real games, it cuts just when that's strictly best, and otherwise plays as if it had no cut" {
  set_time_limit(120s)
  var cuts = 0
  for played in List.filled_by(6, seed => self_play(seed)).flat_map(positions => positions) {
    :turn(side) = played.stage() else continue
    seat = played.seat(side)
    without = choose(Seat { ..seat, has_cut: false }, :wary)
    to_beat = outlook(
      if without is some(move) { seat.sill.after_move(move) } else { seat.sill },
      side,
      :wary,
    )
    if seat.cuts().any(move => rating(move, seat.sill, :wary) > to_beat) {
      expect choose(seat, :wary)?.is_cut() == true
      cuts += 1
    } else {
      expect choose(seat, :wary) == without
    }
  }

  expect cuts > 0
}
