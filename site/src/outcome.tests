import ./plant { Pot, seedling }

fn judged(sugars: [(Pot, Int)]) -> Outcome? {
  judge(Sill(sugars.map(((pot, sugar)) => Plant { ..seedling(pot), sugar }), :noon))
}

test "plants can't pool their sugar" {
  expect judged([(:pip, 39), (:spike, 39), (:dot, 39)]) is none
}

test "the flower with most sugar wins, and equal flowers draw" {
  expect judged([(:pip, 40), (:spike, 39)]) == Outcome { cause: :bloom, winner: :you }
  expect judged([(:pip, 40), (:spike, 41)]) == Outcome { cause: :bloom, winner: :computer }
  expect judged([(:pip, 41), (:spike, 41)]) == Outcome { cause: :bloom, winner: none }
}

test "a player with no pots left loses" {
  expect judged([(:spike, 0)]) == Outcome { cause: :no_pots_left, winner: :computer }
  expect judged([]) == Outcome { cause: :no_pots_left, winner: none }
}
