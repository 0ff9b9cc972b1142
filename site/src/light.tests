import ./fixtures { at }

test "a leaf shades the one under it at noon, and at no other time" {
  canopy = [at(5, 1), at(5, 3)]
  expect Sun.all.filter(sun => not is_lit(at(5, 1), canopy, sun)) == [:noon]
  expect Sun.all.all(sun => is_lit(at(5, 3), canopy, sun))
}

test "shadows fall away from the sun" {
  canopy = [at(5, 4), at(2, 1), at(8, 1)]
  expect canopy.filter(leaf => not is_lit(leaf, canopy, :dawn)) == [at(8, 1)]
  expect canopy.filter(leaf => not is_lit(leaf, canopy, :evening)) == [at(2, 1)]
}

test "a leaf that's half in shadow is lit until its other half is covered too" {
  expect is_lit(at(5, 1), [at(5, 2)], :morning)
  expect is_lit(at(5, 1), [at(3, 4)], :morning)
  expect not is_lit(at(5, 1), [at(5, 2), at(3, 4)], :morning)
}

test "leaves in the same row never shade each other" (sun: Sun) {
  expect is_lit(at(5, 1), [at(4, 1), at(5, 1), at(6, 1)], sun)
}

expect shadows([at(1, 2)], :dawn) == [Shadow { left: 48, right: 96, top: -96, drift: 192 }]
