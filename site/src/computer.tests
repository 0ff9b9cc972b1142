import random
import ./fixtures { plant_with }
import ./game { Game, opening }
import ./hand { Draw }
import ./plant { seedling }

test "it shades a leaf that would win you the game" (level: Level) {
  sill = Sill([seedling(:spike), plant_with(:dot, :left, [], sugar: 38)], :noon)
  move = choose(Seat { sill, hand: [Draw { pot: :spike, stem: :knee, leaf: :pair }] }, level)
  expect move is some(Move { deed: :grow(:knee, _, :right), .. })
}

test "it doesn't topple its own pot when it has a safe move" (level: Level) {
  sill = Sill([seedling(:pip), plant_with(:vera, :right, [:swoon, :swoon])], :noon)
  seat = Seat { sill, hand: [Draw { pot: :vera, stem: :bolt, leaf: :reach }] }
  expect choose(seat, level) is some(move) and sill.after_move(move).has(:vera)
}

// A side with no level plays at random.
fn winner(seed: Int, yours: Level?, its: Level) -> Side? {
  var rng = random.new(seed)
  var played = Game(opening(), hand.roll_luck(edit rng))
  loop {
    match played.stage() {
      :turn(side) => {
        seat = played.seat(side)
        level = if side == :you { yours } else { some(its) }
        move = if level is some(known) { choose(seat, known) } else { rng.choice(seat.moves()) }
        expect played.play(side, move else panic("no move"))
      }
      :harvest => played.harvest()
      :sun_step => played.step_sun(hand.roll_luck(edit rng))
      :over(ending) => return ending.winner
    }
  }
}

fn computer_wins(games: Int, yours: Level?, its: Level) -> Int {
  List.filled_by(games, seed => winner(seed, yours, its)).count(side => side == :computer)
}

test "the easiest level beats random play" {
  set_time_limit(120s)
  expect computer_wins(20, none, :hasty) >= 15
}

test "the hardest level beats the easiest" {
  set_time_limit(120s)
  expect computer_wins(30, Level.hasty, :wily) >= 20
}
