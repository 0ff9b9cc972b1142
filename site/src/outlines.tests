import ./grid

fn numbers_in(path: Str) -> List<Int> { path.words().list().filter_map(word => word.to_int()) }

// A curve lies within its control points, so it's enough to look at those.
test "a drawn leaf is as wide as the rules say, and stays inside its own rays" {
  points = numbers_in(blade(:level)).chunks(2)
  expect points.all(point => point[0].abs() + point[1].abs() < grid.cell_size / 2)
  expect points.map(point => point[0]).min() == -light.leaf_reach
  expect points.map(point => point[0]).max() == light.leaf_reach
}

test "a drooping leaf stays inside its own rays too" {
  points = (numbers_in(blade(:drooping)) + numbers_in(veins(:drooping))).chunks(2)
  expect points.all(point => point[0].abs() + point[1].abs() < grid.cell_size / 2)
}

test "a shadow swings about its leaf while the sun glides" {
  at_morning = [Shadow { left: 48, right: 96, top: -96, drift: 96 }]
  expect shadows(at_morning, 0.0) == "M 48 -96 H 96 L 192.0 96 H 144.0 Z"
  expect shadows(at_morning, -1.0) == "M 48 -96 H 96 L 288.0 96 H 240.0 Z"
}
