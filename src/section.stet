// A set of states that every orbit through the window has to pass, so a hunt need mark only these.
//
// Through the lens, a step turns a state by a fixed angle, and rounding nudges it by a bounded
// amount. So each state comes close to the x axis within a few dozen steps, forward or back, and a
// thin strip along that axis is such a set. If the turn is slow, or close to a simple fraction of a
// circle, the strip is too thick to help, and the window itself is used.
import math { pi }
import ./lens { Lens }
import ./oscillator { State, Tuning }
import ./window { Radius }

// Row n has y = n - half_height, and `width` values of x, starting from lefts[n].
pub type Section {
  pub readonly is_strip: Bool,
  pub readonly half_height: Size,
  pub readonly width: Size,
  pub readonly lefts: List<i32>,

  // Each state of the window is at most this many steps before or after one of the section.
  pub readonly lag: Size,
}

// A longer wait would let rounding add more to a strip than a finer aim takes off.
const longest_lag = 512

// The largest radius of a state in the window.
pub fn corner_radius(lens: Lens, radius: Radius) -> F64 {
  var largest = 0.0
  for x in [-radius, radius] {
    for y in [-radius, radius] {
      largest = max(largest, lens.radius_of(State { x: i32(x), y: i32(y) }))
    }
  }

  largest
}

// Item n is the most that rounding can add to y in n steps, forward or back. Each step's two errors
// turn with the state from then on, so only a part of each lies along y.
fn errors_in_y(tuning: Tuning, turn: F64) -> List<F64> {
  a = lens.average(tuning.on_x)
  b = lens.average(tuning.on_y)
  from_x = a.wobble * b.gain / turn.sin()
  from_y = b.wobble / (turn / 2.0).cos()
  var errors: List<F64> = [0.0]
  for n in 0..longest_lag {
    x_share = (F64(n + 1) * turn).sin().abs()
    y_share = ((F64(n) + 0.5) * turn).cos().abs()
    errors.push(errors[n] + from_x * x_share + from_y * y_share)
  }

  errors
}

// The angle from one state to another that's `steps` away, if half a circle counts as nothing.
type Gap { steps: Int, angle: F64 }
type Strip { half_height: F64, lag: Size }

// A run of `ahead.steps + behind.steps` states cuts the half circle into gaps of just those two
// kinds (the three-distance theorem). The axis lies in one, and the strip has to hold the state at
// one of its ends. The window's state is in the middle of the run, where the errors start from.
fn strip_for(ahead: Gap, behind: Gap, amplitude: F64, errors: [F64]) -> Strip {
  count = ahead.steps + behind.steps
  lag = count / 2
  var half_height = errors[lag]
  for (gap, pairs) in [(ahead, behind.steps), (behind, ahead.steps)] {
    miss = amplitude * (gap.angle / 2.0).sin()
    for first in -lag..pairs - lag {
      error = (errors[first.abs()] + errors[(first + gap.steps).abs()]) / 2.0
      half_height = max(half_height, miss + error)
    }
  }

  Strip { half_height, lag }
}

// The thinnest strip that's sure to catch a swing whose y has at most this amplitude.
fn thinnest_strip(tuning: Tuning, amplitude: F64) -> Strip {
  gains = lens.average(tuning.on_x).gain * lens.average(tuning.on_y).gain
  turn = 2.0 * (gains.sqrt() / 2.0).asin()
  errors = errors_in_y(tuning, turn)
  var ahead = Gap { steps: 1, angle: turn }, behind = Gap { steps: 1, angle: pi - turn }
  var best = Strip { half_height: amplitude, lag: 0 }
  loop {
    count = ahead.steps + behind.steps
    if count / 2 > longest_lag or errors[count / 2] >= best.half_height { return best }

    // Most runs can be ruled out by their widest gap alone.
    if amplitude * (max(ahead.angle, behind.angle) / 2.0).sin() < 0.9 * best.half_height {
      strip = strip_for(ahead, behind, amplitude, errors)
      if strip.half_height < best.half_height { best = strip }
    }

    if ahead.angle > behind.angle {
      ahead = Gap { steps: count, angle: ahead.angle - behind.angle }
    } else {
      behind = Gap { steps: count, angle: behind.angle - ahead.angle }
    }
  }
}

fn whole(number: F64) -> Int {
  number.to_int() else panic("a strip is smaller than its window")
}

pub fn Section.new(tuning: Tuning, radius: Radius) -> Section {
  lens = Lens(tuning)
  corner = corner_radius(lens, radius)
  strip = thinnest_strip(tuning, corner * lens.stretch)

  // Both have a margin for the errors of floats.
  half_height = (strip.half_height + lens.rest.y.abs() + 0.01).floor()
  half_width = ((corner + F64(strip.lag) * lens.drift) / lens.stretch + 1.01).floor()
  side = 2 * radius + 1
  if (2.0 * half_height + 1.0) * (2.0 * half_width + 1.0) >= F64(side * side) {
    lefts = List.filled(side, i32(-radius))
    return Section { is_strip: false, half_height: radius, width: side, lefts, lag: 0 }
  }

  // The strip leans as the ellipses do.
  lefts = List.filled_by(2 * whole(half_height) + 1, row => {
    middle = lens.rest.x + lens.shear * (F64(row) - half_height - lens.rest.y)
    i32(whole(middle.round() - half_width))
  })

  Section {
    is_strip: true,
    half_height: whole(half_height),
    width: 2 * whole(half_width) + 1,
    lefts,
    lag: strip.lag,
  }
}

pub fn Section.size(self) -> Int { @width * @lefts.size }

// No x in the section is further than this from 0.
pub fn Section.reach_x(self) -> Int {
  @lefts.map(left => max(-Int(left), left + @width - 1)).max() else 0
}

// No state of the section is further out than this.
pub fn Section.outer_radius(self, lens: Lens) -> F64 {
  var largest = 0.0
  for row, left in @lefts {
    for x in [left, i32(left + @width - 1)] {
      largest = max(largest, lens.radius_of(State { x, y: i32(row - @half_height) }))
    }
  }

  largest
}
