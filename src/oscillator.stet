// The undamped oscillator, which everything else is built on:
//
//     x -= y >> a
//     y += x >> b
//
// Each line changes one number by an amount that depends only on the other. So however the shifts
// round, running the lines backward undoes them.
import ./exact

pub type Shift = Int where 0 <= it <= 31

// A second, finer shifted copy, which tunes a pull between two powers of two.
pub type Trim = plain | plus(Shift) | minus(Shift)

// How much of one coordinate is moved into the other. "1+4" is (v >> 1) + (v >> 4).
pub data Pull { shift: Shift, trim: Trim = :plain } where is_finer(trim, shift)

pub data Tuning { on_x: Pull, on_y: Pull }
pub data State { x: i32, y: i32 }

fn is_finer(trim: Trim, shift: Shift) -> Bool {
  match trim {
    :plain => true
    :plus(finer) | :minus(finer) => finer > shift
  }
}

inline fn Pull.of(self, value: i32) -> Int {
  claim result == exact.pulled(self, value)

  copied = Int(value) >> @shift
  match @trim {
    :plain => copied
    :plus(finer) => copied + (Int(value) >> finer)
    :minus(finer) => copied - (Int(value) >> finer)
  }
}

// Returns none if the next state is outside the integer range.
pub inline fn Tuning.step(self, state: State) -> State? {
  claim never panics
  claim result == exact.step(self, state)

  x = try i32.of(Int(state.x) - @on_x.of(state.y))
  y = try i32.of(Int(state.y) + @on_y.of(x))
  State { x, y }
}

// Returns none if the previous state is outside the integer range.
pub fn Tuning.step_back(self, state: State) -> State? {
  claim never panics

  y = try i32.of(Int(state.y) - @on_y.of(state.x))
  x = try i32.of(Int(state.x) + @on_x.of(y))
  State { x, y }
}

pub proof fn steps_are_undone_exactly(tuning: Tuning, before: State, after: State) {
  claim (tuning.step(before) == after) == (tuning.step_back(after) == before)
}

// If two states led to the same one, an orbit could end in a loop that its start isn't on.
pub proof fn orbits_never_merge(tuning: Tuning, one: State, other: State) {
  claim if one != other and tuning.step(one) is some(next) { tuning.step(other) != next }
}

// A step that refused everything would meet the claims above.
pub proof fn small_states_can_step(tuning: Tuning, state: State) {
  require -(1 << 28) <= state.x <= 1 << 28, -(1 << 28) <= state.y <= 1 << 28
  claim tuning.step(state) is not none, tuning.step_back(state) is not none
}

pub State is Shown {
  fn text(self) -> Text { "{@x} {@y}" }
}

pub Pull is Shown {
  fn text(self) -> Text {
    match @trim {
      :plain => "{@shift}"
      :plus(finer) => "{@shift}+{finer}"
      :minus(finer) => "{@shift}-{finer}"
    }
  }
}

pub Tuning is Shown {
  fn text(self) -> Text { "{@on_x},{@on_y}" }
}

pub Tuning is FromText {
  misfit = "must be like 2,3 or 0+3,1-5: shifts are 0 to 31, and larger after + or -"

  fn read(text: Str) -> Tuning? {
    (on_x, on_y) = text.cut(',')
    Tuning { on_x: try read_pull(on_x), on_y: try read_pull(try on_y) }
  }
}

fn read_pull(text: Str) -> Pull? {
  is_plus = text.has('+')
  (first, second) = if is_plus { text.cut('+') } else { text.cut('-') }
  shift = try read_shift(first)
  digits = second else return Pull { shift }
  finer = try read_shift(digits)
  if finer <= shift { return none }
  Pull { shift, trim: if is_plus { :plus(finer) } else { :minus(finer) } }
}

fn read_shift(digits: Str) -> Shift? { Shift.of(try digits.parse_digits(10)) }
