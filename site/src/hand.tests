import ./game

test "every pot draws each pair of tiles as often, whatever the next pot draws" {
  sill = game.opening()
  var counts = Map<(Draw, Tile), Int>()
  for seed in 0..8100 {
    var rng = random.new(seed)
    luck = roll_luck(edit rng)
    (yours, its) = (deal(sill, :you, luck), deal(sill, :computer, luck))
    for i in 0..3 {
      counts.get_or_insert((yours[i], its[i].stem), 0) += 1
      counts.get_or_insert((its[i], yours[i].leaf), 0) += 1
    }
  }

  // Each of a pot's 27 cases should come up 300 times, with a standard deviation of 17.
  expect counts.size == 6 * 27
  expect counts.all((_, count) => 230 <= count <= 370)
}
