import ./plain { tuned }

test "a large orbit looks like a circle" {
  tuning = tuned(each("0,0", "1,4", "0+1,0+1", "0-3,2+5"))
  lens = Lens(tuning)
  origin = Point { x: 0.0, y: 0.0 }
  var state = State { x: 1_000_000, y: 0 }
  radius = lens.view(state).distance_to(origin)
  for _ in 0..100 {
    state = plain.step(tuning, state) else panic("it's far inside the range")
    expect (lens.view(state).distance_to(origin) - radius).abs() < 20.0
  }
}

test "the centre is the middle of the states that don't move" {
  expect Lens(tuned("3,2")).rest == Point { x: 1.5, y: 3.5 }
}

test "a step changes a radius by no more than the drift" (tuning: Tuning, x: i16, y: i16) {
  lens = Lens(tuning)
  state = State { x, y }
  next = plain.step(tuning, state) else panic("it's far inside the range")
  radius = lens.radius_of(state)
  expect (lens.radius_of(next) - radius).abs() <= lens.drift + 1e-12 * (radius + 1.0)
}
