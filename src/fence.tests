import ./hunt
import ./plain { tuned }

// A fence that allowed nothing would meet its claims.
test "narrow lanes have room for the corners of a large window, for each tuning of the catalog" {
  for tuning in hunt.catalog() {
    for y in [-4096, 4096] {
      expect Fence(tuning, 32_767).allows(State { x: 4096, y: i32(y) }, 1040)
    }
  }
}

test "a state with a coordinate at the limit has no room" (tuning: Tuning, other: i16) {
  fence = Fence(tuning, 32_767)
  for edge in [i16.min_value(), i16.max_value()] {
    expect not fence.allows(State { x: edge, y: other }, 1)
    expect not fence.allows(State { x: other, y: edge }, 1)
  }
}

test "a long, thin ellipse has room along its length, and not across" {
  fence = Fence(tuned("0,21"), i32.max_value())
  expect fence.allows(State { x: 2_000_000_000, y: 0 }, 1040)
  expect not fence.allows(State { x: 0, y: 1_500_000 }, 1)
}

test "plain stepping stays within a fence for as long as it allows" (
  tuning: Tuning,
  x: i16,
  y: i16,
) {
  fence = Fence(tuning, 32_767)
  var state = State { x, y }
  if not fence.allows(state, 100) { return }
  for _ in 0..100 {
    state = plain.step(tuning, state) else panic("it's far from the 32-bit range")
    expect state.x.abs() <= 32_767 and state.y.abs() <= 32_767
  }
}
