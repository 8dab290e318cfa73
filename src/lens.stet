// Without rounding, an oscillator would trace a tilted ellipse. A lens maps those ellipses to
// circles around the origin, so that whatever isn't round is the work of rounding. It keeps areas,
// so neighbouring states stay about 1 apart. It's only for looking at states, and never moves one.
import ./canvas { Point }
import ./oscillator { Pull, State, Tuning }

pub type Lens {
  pub readonly rest: Point,
  pub readonly stretch: F64,
  pub readonly shear: F64,
  pub readonly drift: F64,  // The most that one step can change a state's radius by.
  pub readonly origin_radius: F64 = 0.0,
}

// On average, a pull turns v into gain * v - loss. It's never further from that than its wobble.
pub data Average { gain: F64, loss: F64, wobble: F64 }

pub fn average(pull: Pull) -> Average {
  gain = F64(0.5).powi(pull.shift)
  (sign, finer_gain) = match pull.trim {
    :plain => (0.0, 0.0)
    :plus(finer) => (1.0, F64(0.5).powi(finer))
    :minus(finer) => (-1.0, F64(0.5).powi(finer))
  }

  Average {
    gain: gain + sign * finer_gain,
    loss: (1.0 - gain) / 2.0 + sign * (1.0 - finer_gain) / 2.0,
    wobble: (1.0 - gain) / 2.0 + sign.abs() * (1.0 - finer_gain) / 2.0,
  }
}

// With gains a and b, an exact step keeps b·x² - a·b·x·y + a·y² the same. Gains are above 0 and at
// most 1.5, so that's always an ellipse.
pub fn Lens.new(tuning: Tuning) -> Lens {
  a = average(tuning.on_x)
  b = average(tuning.on_y)
  stretch = (b.gain / (a.gain * (1.0 - a.gain * b.gain / 4.0))).sqrt().sqrt()
  shear = a.gain / 2.0

  // The error in x is passed on to y, which adds its own, in the same direction or the other.
  var drift = 0.0
  for y in [b.gain * a.wobble + b.wobble, b.gain * a.wobble - b.wobble] {
    drift = max(drift, ((a.wobble - shear * y) * stretch).hypot(y / stretch))
  }

  lens = Lens { rest: Point { x: b.loss / b.gain, y: a.loss / a.gain }, stretch, shear, drift }
  Lens { ..lens, origin_radius: lens.radius_of(State { x: 0, y: 0 }) }
}

pub inline fn Lens.view(self, state: State) -> Point {
  x = F64(state.x) - @rest.x
  y = F64(state.y) - @rest.y
  Point { x: (x - @shear * y) * @stretch, y: y / @stretch }
}

pub fn Lens.radius_of(self, state: State) -> F64 {
  @view(state).distance_to(Point { x: 0.0, y: 0.0 })
}

// The space between two circles around the origin. It holds nothing until it includes a point.
pub type Band { least_squared: F64, most_squared: F64 }

pub fn Band.new() -> Band { Band { least_squared: F64.infinity(), most_squared: 0.0 } }

pub inline fn Band.include(edit self, point: Point) {
  squared = point.x * point.x + point.y * point.y
  if squared < @least_squared { @least_squared = squared }
  if squared > @most_squared { @most_squared = squared }
}

pub fn Band.inner(self) -> F64 { @least_squared.sqrt() }
pub fn Band.outer(self) -> F64 { @most_squared.sqrt() }

// How far out one of the band's points is, from 0 to 1. A thin band counts as one state wide.
pub fn Band.share(self, point: Point) -> F64 {
  (point.distance_to(Point { x: 0.0, y: 0.0 }) - @inner()) / max(@outer() - @inner(), 1.0)
}
