import ./fixtures { at, plant_with, with_counterweight }
import ./plant { seedling }
import ./sill { cutting, growing }

test "a move's news names the plants that it shades" {
  before = Sill([seedling(:spike), seedling(:dot)], :noon)
  move = growing(:spike, :knee, at(5, 1), :right)
  expect of_move(before, move) == "Spike inched up, shading Dot."
}

test "a fall's news says what caused it" {
  before = Sill([plant_with(:dot, :right, [:swoon, :swoon])], :noon)
  move = growing(:dot, :knee, at(12, 7), :right)
  expect of_move(before, move) == "Dot reached too far, and toppled!"
  expect of_sun_step(before, Seat { sill: before.under_next_sun(), hand: [], has_cut: true })
    == ["The sun moved, and Dot toppled!"]
}

test "a cut's news says whether the pot still stands" {
  before = Sill(with_counterweight(), :afternoon)
  pieces = before.plants[1].pieces
  expect of_move(before, cutting(:dot, pieces[11])) == "Dot was pruned."
  expect of_move(before, cutting(:dot, pieces[12])) == "Dot lost its balance, and toppled!"
}
