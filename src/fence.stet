// Says, in exact integers, which states are sure to stay in range for some more steps.
//
// With gains a and b, a step that didn't round would keep b·x² - a·b·x·y + a·y² the same. Call that
// a state's energy. Rounding can only add so much to it in a step, and a state whose energy is
// under a limit lies in an ellipse that fits the range. Unlike the lens, this relies on no float.
part proofs/fence

import ./exact
import ./oscillator { Pull, State, Tuning }

// Gains count in 2^-31, so that they're whole.
const unit = 1 << 31

type Gain = Int where 0 < it <= 3 << 30
type Side = Int where 0 <= it < 1 << 31

fn gain_of(pull: Pull) -> Gain {
  match pull.trim {
    :plain => unit >> pull.shift
    :plus(finer) => (unit >> pull.shift) + (unit >> finer)
    :minus(finer) => (unit >> pull.shift) - (unit >> finer)
  }
}

// The most that rounding can change a pull by.
fn error_of(pull: Pull) -> Int {
  match pull.trim {
    :plain => Int(pull.shift > 0)
    :plus(_) => Int(pull.shift > 0) + 1
    :minus(_) => 1
  }
}

pub type Fence {
  pub readonly tuning: Tuning,
  pub readonly largest: Side,  // No coordinate gets further from 0.

  // The energy's three factors.
  by_xx: i128,
  by_xy: i128,
  by_yy: i128,

  // The ellipse is within these distances of 0.
  x_side: Side,
  y_side: Side,

  limit: i128,
  growth: i128,  // The most that a step adds to the energy.
}
  claim is_sound(self)

pub fn Fence.new(tuning: Tuning, largest: Side) -> Fence {
  claim result.tuning == tuning, result.largest == largest

  (a, b) = (gain_of(tuning.on_x), gain_of(tuning.on_y))
  (x_side, y_side) = (side_for(largest, a, b), side_for(largest, b, a))
  Fence {
    tuning,
    largest,
    by_xx: i128(unit) * b,
    by_xy: i128(a) * b,
    by_yy: i128(unit) * a,
    x_side,
    y_side,
    limit: min(limit_for(b, a, x_side), limit_for(a, b, y_side)),
    growth: most_added(error_of(tuning.on_x), b, x_side)
      + most_added(error_of(tuning.on_y), a, y_side),
  }
}

// Any side would be safe. This one makes the most of the range.
fn side_for(largest: Side, own: Gain, other: Gain) -> Side {
  claim result <= largest

  (F64(largest) * (F64(own) / F64(other)).sqrt()).to_int_clamped(0, largest)
}

// The most energy that keeps a coordinate within its side. It's pulled from with the first gain.
fn limit_for(gain: Gain, other: Gain, side: Side) -> i128 {
  claim is_within(result, gain, other, side)

  roundness = i128(4 * unit) * unit - i128(gain) * other
  scale = i128(gain) * side * side
  prove 4 * unit * (roundness / (4 * unit)) * scale <= roundness * scale
  roundness / (4 * unit) * scale
}

fn most_added(error: Int, gain: Gain, side: Side) -> i128 {
  i128(error) * unit * gain * (2 * side + error)
}

// That many steps from the state are sure to stay in range.
pub spec fn Fence.has_room(self, state: State, steps: Int) -> Bool {
  opaque

  energy(gain_of(@tuning.on_x), gain_of(@tuning.on_y), state.x, state.y) + steps * @growth <= @limit
}

pub inline fn Fence.allows(self, state: State, steps: u32) -> Bool {
  claim result == @has_room(state, steps)

  (x, y) = (Int(state.x), Int(state.y))
  @by_xx * (x * x) - @by_xy * (x * y) + @by_yy * (y * y) <= @limit - steps * @growth
}

// By induction, all those steps are in range.
pub proof fn room_for_a_step(fence: Fence, state: State, steps: Int) {
  require fence.has_room(state, steps), steps >= 1
  claim exact.step(fence.tuning, state) is some(next)
    and next.x.abs() <= fence.largest
    and next.y.abs() <= fence.largest
    and fence.has_room(next, steps - 1)

  (on_x, on_y) = (fence.tuning.on_x, fence.tuning.on_y)
  (a, b) = (gain_of(on_x), gain_of(on_y))
  x = state.x - exact.pulled(on_x, state.y)
  y = state.y + exact.pulled(on_y, x)
  prove steps * fence.growth >= fence.growth

  // The second half is the first with the coordinates swapped.
  rounding_is_bounded(on_x, state.y)
  half_step(a, b, state.x, state.y, x, error_of(on_x), fence.x_side, fence.y_side, fence.limit)
  prove energy(a, b, x, -state.y) == energy(b, a, state.y, -x)
  rounding_is_bounded(on_y, x)
  half_step(b, a, state.y, -x, y, error_of(on_y), fence.y_side, fence.x_side, fence.limit)
  prove energy(b, a, y, x) == energy(a, b, x, y)
  is_in_ellipse(a, b, x, y, fence.x_side, fence.y_side, fence.limit)
  is_in_ellipse(b, a, y, x, fence.y_side, fence.x_side, fence.limit)
}

pub proof fn room_for_fewer(fence: Fence, state: State, steps: Int, fewer: Int) {
  require fence.has_room(state, steps), fewer <= steps
  claim fence.has_room(state, fewer)
}
