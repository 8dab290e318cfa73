// A set of states that every orbit through the window has to pass, so a hunt need mark only these.
//
// Through the lens, a step turns a state by a fixed angle, and rounding nudges it by a bounded
// amount. So each state comes close to the positive x axis within a few dozen steps, forward or
// back, and a thin strip along it is such a set. If the turn is slow, or close to a simple fraction
// of a circle, the strip is too thick to help, and the window itself is used.
import math { pi }
import ./lens { Lens }
import ./oscillator { State, Tuning }
import ./window { Radius }

// The states with x from `left` on, and y from `bottom` on.
pub type Section {
  pub readonly is_strip: Bool,
  pub readonly left: i32,
  pub readonly bottom: i32,
  pub readonly width: Size,

  // For each row, how many states traces have to start from. The rest are too far out to matter.
  pub readonly row_starts: List<Size>,

  // Each state of the window is at most this many steps before or after one of those starts.
  pub readonly lag: Size,
}

// A longer wait would let rounding add more to a strip than a finer aim takes off.
const longest_lag = 512

// The largest radius of a state in the window.
fn corner_radius(lens: Lens, radius: Radius) -> F64 {
  var largest = 0.0
  for x in [-radius, radius] {
    for y in [-radius, radius] {
      largest = max(largest, lens.radius_of(State { x: i32(x), y: i32(y) }))
    }
  }

  largest
}

// Item n is the most that rounding can add to y in n steps, forward or back. Each step's two errors
// turn with the state from then on, so only a part of each lies along y.
fn errors_in_y(tuning: Tuning, turn: F64) -> List<F64> {
  a = lens.average(tuning.on_x)
  b = lens.average(tuning.on_y)
  from_x = a.wobble * b.gain / turn.sin()
  from_y = b.wobble / (turn / 2.0).cos()
  var errors: List<F64> = [0.0]
  for n in 0..longest_lag {
    x_share = (F64(n + 1) * turn).sin().abs()
    y_share = ((F64(n) + 0.5) * turn).cos().abs()
    errors.push(errors[n] + from_x * x_share + from_y * y_share)
  }

  errors
}

// The angle between two states that are `steps` apart.
type Gap { steps: Int, angle: F64 }
type Strip { half_height: F64, lag: Size }

// A run of `ahead.steps + behind.steps` states cuts the circle into gaps of just those two
// kinds (the three-distance theorem). The axis lies in one, and the strip has to hold the state at
// one of its ends. The window's state is in the middle of the run, where the errors start from.
fn strip_for(ahead: Gap, behind: Gap, amplitude: F64, errors: [F64]) -> Strip {
  count = ahead.steps + behind.steps
  lag = count / 2
  var half_height = errors[lag]
  for (gap, pairs) in [(ahead, behind.steps), (behind, ahead.steps)] {
    miss = amplitude * (gap.angle / 2.0).sin()
    for first in -lag..pairs - lag {
      error = (errors[first.abs()] + errors[(first + gap.steps).abs()]) / 2.0
      half_height = max(half_height, miss + error)
    }
  }

  Strip { half_height, lag }
}

// The thinnest strip that's sure to catch a swing whose y has at most this amplitude.
fn thinnest_strip(tuning: Tuning, amplitude: F64) -> Strip? {
  gains = lens.average(tuning.on_x).gain * lens.average(tuning.on_y).gain
  turn = 2.0 * (gains.sqrt() / 2.0).asin()
  errors = errors_in_y(tuning, turn)
  var ahead = Gap { steps: 1, angle: turn }, behind = Gap { steps: 1, angle: 2.0 * pi - turn }
  var best: Strip? = none
  loop {
    count = ahead.steps + behind.steps
    thinnest = best?.half_height else F64.infinity()
    if count / 2 > longest_lag or errors[count / 2] >= thinnest { return best }

    // Across a wider gap, a state could have a small y and be on the wrong side. Most other runs
    // can be ruled out by their widest gap alone.
    widest = max(ahead.angle, behind.angle)
    if widest < pi / 2.0 and amplitude * (widest / 2.0).sin() < 0.9 * thinnest {
      strip = strip_for(ahead, behind, amplitude, errors)
      if strip.half_height < thinnest { best = strip }
    }

    if ahead.angle > behind.angle {
      ahead = Gap { steps: count, angle: ahead.angle - behind.angle }
    } else {
      behind = Gap { steps: count, angle: behind.angle - ahead.angle }
    }
  }
}

fn whole(number: F64) -> Int { number.to_int() else panic("a strip is near its window") }

// Returns none unless the strip would have fewer states than the window.
fn strip_section(tuning: Tuning, radius: Radius) -> Section? {
  lens = Lens(tuning)
  corner = corner_radius(lens, radius)
  strip = try thinnest_strip(tuning, corner * lens.stretch)

  // On the way to the strip, a state can drift outward, or a little past the centre. The axis leans
  // as the ellipses do. Each bound has a margin for the errors of floats.
  drift = F64(strip.lag) * lens.drift
  (lean, reach) = (lens.shear * strip.half_height, (corner + drift) / lens.stretch + 0.01)
  left = (lens.rest.x - drift / lens.stretch - lean - 0.01).ceil()
  width = (lens.rest.x + reach + lean).floor() + 1.0 - left
  bottom = (lens.rest.y - strip.half_height - 0.01).ceil()
  height = (lens.rest.y + strip.half_height + 0.01).floor() + 1.0 - bottom
  if width * height >= F64(2 * radius + 1).powi(2) { return none }

  row_starts = List.filled_by(whole(height), row => {
    right = lens.rest.x + reach + lens.shear * (bottom + F64(row) - lens.rest.y)
    Size(whole(min(right.floor() + 1.0 - left, width)))
  })

  Section {
    is_strip: true,
    left: try i32.of(whole(left)),
    bottom: try i32.of(whole(bottom)),
    width: whole(width),
    row_starts,
    lag: strip.lag,
  }
}

pub fn Section.new(tuning: Tuning, radius: Radius) -> Section {
  (side, low) = (2 * radius + 1, i32(-radius))
  strip_section(tuning, radius) else Section {
    is_strip: false,
    left: low,
    bottom: low,
    width: side,
    row_starts: List.filled(side, side),
    lag: 0,
  }
}

pub fn Section.height(self) -> Size { @row_starts.size }
pub fn Section.size(self) -> Int { @width * @height() }

pub inline fn Section.state_at(self, column: Int, row: Int) -> State {
  State { x: i32(@left + column), y: i32(@bottom + row) }
}

pub fn Section.corners(self) -> [State; 4] {
  (right, top) = (@width - 1, @height() - 1)
  [@state_at(0, 0), @state_at(right, 0), @state_at(0, top), @state_at(right, top)]
}

// No state of the section is further out than this.
pub fn Section.outer_radius(self, lens: Lens) -> F64 {
  var largest = 0.0
  for corner in @corners() { largest = max(largest, lens.radius_of(corner)) }
  largest
}
