// The step as the spec gives it, in exact arithmetic, for claims to be stated in. It divides where
// the program shifts, and calls none of the program's code.
import ./oscillator { Pull, Shift, State, Tuning }

pub spec fn halved(value: Int, times: Shift) -> Int { value.floor_div(1 << times) }

pub spec fn pulled(pull: Pull, value: Int) -> Int {
  match pull.trim {
    :plain => halved(value, pull.shift)
    :plus(finer) => halved(value, pull.shift) + halved(value, finer)
    :minus(finer) => halved(value, pull.shift) - halved(value, finer)
  }
}

spec fn fits(value: Int) -> Bool { -2_147_483_648 <= value <= 2_147_483_647 }

// None if the next state is outside the 32-bit range.
pub spec fn step(tuning: Tuning, state: State) -> State? {
  x = state.x - pulled(tuning.on_x, state.y)
  y = state.y + pulled(tuning.on_y, x)
  if fits(x) and fits(y) { State { x: i32(x), y: i32(y) } } else { none }
}
