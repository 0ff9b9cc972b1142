import ./fixtures { seedlings }
import ./plant { Pot }

fn sill_with(sugars: [(Pot, Int)]) -> Sill { Sill(seedlings(sugars), :noon) }

fn judged(sugars: [(Pot, Int)]) -> Outcome? { judge(sill_with(sugars)) }

fn blooming(sugars: [(Pot, Int)]) -> List<Pot> {
  flowers(sill_with(sugars)).map(plant => plant.pot)
}

test blooming {
  []                                     => []
  [(:pip, 39), (:spike, 39)]             => []
  [(:pip, 40), (:spike, 39)]             => [:pip]
  [(:pip, 40), (:spike, 41), (:dot, 42)] => [:dot]
  [(:pip, 41), (:spike, 40), (:dot, 41)] => [:pip, :dot]
  [(:lurch, 41), (:dot, 40), (:pip, 41)] => [:lurch, :pip]
}

test "a tie between two of your own plants is a win" {
  expect judged([(:pip, 41), (:spike, 40), (:dot, 41)]) == Outcome { cause: :bloom, winner: :you }
}

test "plants can't pool their sugar" {
  expect judged([(:pip, 39), (:spike, 39), (:dot, 39)]) is none
}

test "the flower with most sugar wins, and equal flowers draw" {
  expect judged([(:pip, 40), (:spike, 39)]) == Outcome { cause: :bloom, winner: :you }
  expect judged([(:pip, 40), (:spike, 41)]) == Outcome { cause: :bloom, winner: :computer }
  expect judged([(:pip, 41), (:spike, 41)]) == Outcome { cause: :bloom, winner: none }
}

test "a player with no pots left loses" {
  expect judged([(:spike, 0)]) == Outcome { cause: :no_pots_left, winner: :computer }
  expect judged([]) == Outcome { cause: :no_pots_left, winner: none }
}
