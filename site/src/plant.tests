import ./fixtures { plant_with }
import ./tiles { Facing }

test "sturdy pieces pull by their distance, whatever the sun does" (sun: Sun) {
  expect plant_with(:dot, :right, [:knee]).lean(sun) == 1 + 2
  expect plant_with(:dot, :left, [:knee, :knee]).lean(sun) == -(1 + 2 + 2 + 3)
}

test "a spindly stem also bends toward the sun" {
  expect Sun.all.map(sun => plant_with(:dot, :right, [:swoon]).lean(sun)) == [0, 3, 6, 9, 12]
}

test "a pot bears a strain of 24, and not 25" (facing: Facing) {
  at_limit = plant_with(:dot, facing, [:knee, :knee, :knee, :knee])
  expect at_limit.lean(:noon).abs() == 24 and at_limit.can_stand(:noon)
  beyond = plant_with(:dot, facing, [:stub, :knee, :knee, :knee, :knee])
  expect beyond.lean(:noon).abs() == 25 and not beyond.can_stand(:noon)
}

test "stem tiles grow from the tip, and leaf tiles from the stalk but not from a shoot" {
  plant = plant_with(:dot, :right, [:knee, :lunge])
  expect plant.joints(:stem) == [Cell { column: 9, row: 2 }]
  expect plant.joints(:leaf).map(joint => (joint.column, joint.row)) == [(8, 0), (8, 1), (9, 2)]
}
