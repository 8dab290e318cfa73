import ./plain

fn step_in_lane<T: Word>(tuning: Tuning, state: State) -> State {
  var x = [T.narrowed(state.x)], y = [T.narrowed(state.y)]
  Rule(tuning).specialized(known => known.step(edit x, edit y))
  State { x: x[0].widened(), y: y[0].widened() }
}

test "a lane takes the plain step, if that fits" (tuning: Tuning, state: State, x: i16, y: i16) {
  if plain.step(tuning, state) is some(next) { expect step_in_lane<i32>(tuning, state) == next }
  if plain.step(tuning, State { x, y }) is some(next)
      and i16.of(next.x) is not none
      and i16.of(next.y) is not none {
    expect step_in_lane<i16>(tuning, State { x, y }) == next
  }
}

test "a rough lens is within its error" (tuning: Tuning, state: State) {
  lens = Lens(tuning)
  (rough, exact, radius) = (RoughLens(lens), lens.view(state), lens.radius_of(state))
  error = rough_error(lens, radius)
  expect (F64(rough.x_of(state.x, state.y)) - exact.x).abs() <= error
  expect (F64(rough.y_of(state.y)) - exact.y).abs() <= error
  expect (F64(rough.squared_radius(state.x, state.y).sqrt()) - radius).abs() <= error
}

test "a span can be longer than the largest number of its lane" {
  wide = span<i16>(-30_000, 60_001)
  expect wide.has(-30_000) and wide.has(30_000) and not wide.has(30_001) and not wide.has(-30_001)
}
