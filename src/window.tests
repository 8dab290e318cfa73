test "a window gives each of its states once, in rows" {
  radius = each(0, 1, 4, 31, 32)
  var window = Window(radius)
  for y in -radius..=radius {
    for x in -radius..=radius {
      state = State { x: i32(x), y: i32(y) }
      expect window.first_unvisited() == state
      expect window.visit(state) == :first
      expect window.visit(state) == :again
    }
  }

  expect window.first_unvisited() is none
}

test "a state just past an edge doesn't wrap onto another row" {
  var window = Window(2)
  (x, y) = each((3, 0), (-3, 0), (0, 3), (0, -3), (2_147_483_647, -2_147_483_648))
  expect window.visit(State { x: i32(x), y: i32(y) }) == :outside
  expect window == Window(2)
}
