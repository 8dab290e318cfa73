// Steps many states side by side, one in each lane of a vector.
//
// A vector step has no range test. The tracer keeps every lane within a fence, where the true
// coordinates fit, and other callers only step the orbits that it has traced.
import masks
import ./exact
import ./lens { Lens }
import ./oscillator { Pull, Shift, State, Tuning }

// The integer in a lane. An i16 does twice as many steps with each instruction.
pub trait Word: Plain + Equal {
  largest() -> Int
  narrowed(number: Int) -> Self
  widened(self) -> i32
  plus(self, other: Self) -> Self
  minus(self, other: Self) -> Self
  shifted(self, shift: Shift) -> Self
  unsigned(self) -> u32
  is_below(self, limit: Self) -> Bool  // As unsigned numbers.
}

pub i16 is Word {
  inline fn largest() -> Int { i16.max_value() }
  inline fn narrowed(number: Int) -> i16 { i16(number) }
  inline fn widened(self) -> i32 { self }
  inline fn plus(self, other: i16) -> i16 { self +% other }
  inline fn minus(self, other: i16) -> i16 { self -% other }

  inline fn shifted(self, shift: Shift) -> i16 {
    claim result == exact.halved(self, shift)

    self >> min(shift, 15)
  }

  inline fn unsigned(self) -> u32 { u16.wrap(self) }
  inline fn is_below(self, limit: i16) -> Bool { u16.wrap(self) < u16.wrap(limit) }
}

pub i32 is Word {
  inline fn largest() -> Int { i32.max_value() }
  inline fn narrowed(number: Int) -> i32 { i32(number) }
  inline fn widened(self) -> i32 { self }
  inline fn plus(self, other: i32) -> i32 { self +% other }
  inline fn minus(self, other: i32) -> i32 { self -% other }

  inline fn shifted(self, shift: Shift) -> i32 {
    claim result == exact.halved(self, shift)

    self >> shift
  }

  inline fn unsigned(self) -> u32 { u32.wrap(self) }
  inline fn is_below(self, limit: i32) -> Bool { u32.wrap(self) < u32.wrap(limit) }
}

// The coordinates from `low` on. A lane's offset from `low` is unsigned, so one test covers both
// ends, and a span can be longer than the largest T.
pub data Span<T> { low: T, size: T }

pub fn span<T: Word>(low: Int, size: Size) -> Span<T> {
  Span { low: T.narrowed(low), size: T.narrowed(low + size).minus(T.narrowed(low)) }
}

pub inline fn Span.offset_of<T: Word>(self, value: T) -> T { value.minus(@low) }
pub inline fn Span.has<T: Word>(self, value: T) -> Bool { @offset_of(value).is_below(@size) }

type Sign = Int where -1 <= it <= 1

// A pull with its trim spelled out: the sign is 1 or -1 to add or subtract the finer copy, or 0.
pub data FlatPull { shift: Shift, finer: Shift, sign: Sign }
pub data Rule { on_x: FlatPull, on_y: FlatPull }

fn flat(pull: Pull) -> FlatPull {
  match pull.trim {
    :plain => FlatPull { shift: pull.shift, finer: 0, sign: 0 }
    :plus(finer) => FlatPull { shift: pull.shift, finer, sign: 1 }
    :minus(finer) => FlatPull { shift: pull.shift, finer, sign: -1 }
  }
}

spec fn FlatPull.is_for(self, pull: Pull) -> Bool {
  @shift == pull.shift and match pull.trim {
    :plain => @sign == 0
    :plus(finer) => @sign == 1 and @finer == finer
    :minus(finer) => @sign == -1 and @finer == finer
  }
}

pub spec fn Rule.is_for(self, tuning: Tuning) -> Bool {
  @on_x.is_for(tuning.on_x) and @on_y.is_for(tuning.on_y)
}

pub fn Rule.new(tuning: Tuning) -> Rule {
  claim result.is_for(tuning)

  Rule { on_x: flat(tuning.on_x), on_y: flat(tuning.on_y) }
}

inline fn FlatPull.with_known_sign(self, run: fn(FlatPull)) {
  if @sign == 0 {
    run(FlatPull { ..self, sign: 0 })
  } else if @sign > 0 {
    run(FlatPull { ..self, sign: 1 })
  } else {
    run(FlatPull { ..self, sign: -1 })
  }
}

// Calls `run` with this same rule. It's compiled once for each pair of signs, so that a loop in it
// doesn't test them at each step.
pub inline fn Rule.specialized(self, run: fn(Rule)) {
  @on_x.with_known_sign(on_x => @on_y.with_known_sign(on_y => run(Rule { on_x, on_y })))
}

inline fn FlatPull.plus_finer<T: Word>(self, sum: T, value: T, sign: Sign) -> T {
  if sign == 0 {
    sum
  } else if sign > 0 {
    sum.plus(value.shifted(@finer))
  } else {
    sum.minus(value.shifted(@finer))
  }
}

pub inline fn state_of<T: Word>(x: T, y: T) -> State { State { x: x.widened(), y: y.widened() } }

spec fn FlatPull.of<T: Word>(self, value: T) -> Int {
  claim every pull: Pull {
    if @is_for(pull) { result == exact.pulled(pull, value.widened()) }
  }

  value.shifted(@shift).widened() + @sign * value.shifted(@finer).widened()
}

spec fn fits<T: Word>(value: Int) -> Bool { -T.largest() - 1 <= value <= T.largest() }

// The copies are added one at a time, so that the first addition overlaps the second shift.
inline fn FlatPull.taken_from<T: Word>(self, x: T, y: T) -> T {
  claim if fits<T>(x.widened() - @of(y)) { result.widened() == x.widened() - @of(y) }

  @plus_finer(x.minus(y.shifted(@shift)), y, -@sign)
}

inline fn FlatPull.added_to<T: Word>(self, y: T, x: T) -> T {
  claim if fits<T>(y.widened() + @of(x)) { result.widened() == y.widened() + @of(x) }

  @plus_finer(y.plus(x.shifted(@shift)), x, @sign)
}

// Each lane takes the plain step if that ends in range, even if a sum wraps on the way.
pub inline fn Rule.step<T: Word, n>(self, edit x: [T; n], edit y: [T; n]) {
  claim every tuning: Tuning {
    every k in 0..n {
      if @is_for(tuning)
          and exact.step(tuning, state_of((old x)[k], (old y)[k])) is some(next)
          and fits<T>(next.x)
          and fits<T>(next.y) {
        state_of(x[k], y[k]) == next
      }
    }
  }

  for k in 0..n { x[k] = @on_x.taken_from(x[k], y[k]) }
  for k in 0..n { y[k] = @on_y.added_to(y[k], x[k]) }
}

// A lens in single precision, which is quicker but not exact.
pub data RoughLens { x_by_x: F32, x_by_y: F32, x_offset: F32, y_by_y: F32, y_offset: F32 }

// It enlarges by `scale`, and then adds `offset` to both coordinates.
pub inline fn RoughLens.new(lens: Lens, scale: F64 = 1.0, offset: F64 = 0.0) -> RoughLens {
  origin = lens.view(State { x: 0, y: 0 })
  RoughLens {
    x_by_x: F32(scale * lens.stretch),
    x_by_y: F32(-scale * lens.stretch * lens.shear),
    x_offset: F32(scale * origin.x + offset),
    y_by_y: F32(scale / lens.stretch),
    y_offset: F32(scale * origin.y + offset),
  }
}

pub inline fn RoughLens.x_of(self, x: i32, y: i32) -> F32 {
  F32(x).mul_add(@x_by_x, F32(y).mul_add(@x_by_y, @x_offset))
}

pub inline fn RoughLens.y_of(self, y: i32) -> F32 { F32(y).mul_add(@y_by_y, @y_offset) }

pub inline fn RoughLens.squared_radius(self, x: i32, y: i32) -> F32 {
  (across, up) = (@x_of(x, y), @y_of(y))
  across.mul_add(across, up * up)
}

// The most that a rough lens can misplace a state of this radius by. No term of its sums is over
// 2.2 times the radii of the state and the origin together, and each is rounded a few times.
pub inline fn rough_error(lens: Lens, radius: F64) -> F64 {
  (radius + lens.origin_radius) * 24.0 / F64(1 << 24)
}

// Visits the lanes whose bits are set.
pub inline fn each_lane<E>(mask: u64, visit: fn(masks.Lane64) fails E) {
  var left = mask
  while left != 0 {
    visit(left.trailing_zeros())
    left = masks.clear_first_set_bit(left)
  }
}
