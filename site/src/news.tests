import ./fixtures { at, plant_with }
import ./plant { seedling }

test "a move's news names the plants that it shades" {
  before = Sill([seedling(:spike), seedling(:dot)], :noon)
  move = Move { pot: :spike, tile: :knee, joint: at(5, 1), facing: :right }
  expect of_move(before, move) == "Spike inched up, shading Dot."
}

test "a fall's news says what caused it" {
  before = Sill([plant_with(:dot, :right, [:swoon, :swoon])], :noon)
  move = Move { pot: :dot, tile: :knee, joint: at(12, 7), facing: :right }
  expect of_move(before, move) == "Dot reached too far, and toppled!"
  expect of_sun_step(before, Seat { sill: before.under_next_sun(), hand: [] })
    == ["The sun moved, and Dot toppled!"]
}
