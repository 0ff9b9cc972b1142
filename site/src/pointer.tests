test "a pen that hovers across the window on its way to Grow leaves the tile where it was tapped" {
  expect response(:pen, :click) == :aim and response(:pen, :move) == :nothing
}
