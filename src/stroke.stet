// Turns a path of many tiny moves into a stroke of few straight segments.
import ./paper { Spot }

// In microns. It's under 0.05 mm, to leave room for the rounding of the path itself.
const tolerance = 45

// A share of a segment is counted in these parts, which are much shorter than a micron.
const whole = 1 << 24
type Share = Int where 0 <= it <= whole

// Whether a spot is within 0.045 mm of the point that's `share` / 2^24 of the way along a segment.
spec fn is_within(spot: Spot, from: Spot, to: Spot, share: Int) -> Bool {
  x = 16_777_216 * spot.x - ((16_777_216 - share) * from.x + share * to.x)
  y = 16_777_216 * spot.y - ((16_777_216 - share) * from.y + share * to.y)
  x * x + y * y <= (16_777_216 * 45) * (16_777_216 * 45)
}

// Whether a nib on the segment from path[first] to path[last] can be near each spot up to path[at]
// in turn, without ever going back, and then be at this share of the segment.
spec fn keeps_up(path: [Spot], first: Int, last: Int, at: Int, share: Int) -> Bool {
  decreases at

  if not (0 <= first <= at <= last < path.size) { return false }
  if at == first { return share == 0 }
  is_within(path[at], path[first], path[last], share)
    and any earlier in 0..=share { keeps_up(path, first, last, at - 1, earlier) }
}

// Between two spots both move in straight lines, so they're no further apart than at the ends.
spec fn is_followed(path: [Spot], first: Int, last: Int) -> Bool {
  keeps_up(path, first, last, last, 16_777_216)
}

// Whether a spot is within the tolerance of the point that's this share of the way along a segment.
fn is_near(spot: Spot, from: Spot, to: Spot, share: Share) -> Bool {
  claim if result { is_within(spot, from, to, share) }

  x = whole * (spot.x - from.x) - share * (to.x - from.x)
  y = whole * (spot.y - from.y) - share * (to.y - from.y)
  most = whole * tolerance
  -most <= x <= most and -most <= y <= most and x * x + y * y <= most * most
}

// The point of a segment that's nearest to a spot, of those that aren't before `least`.
fn nearest_share(spot: Spot, from: Spot, to: Spot, least: Share) -> Share {
  if from == to { return least }
  along = (spot.x - from.x) * (to.x - from.x) + (spot.y - from.y) * (to.y - from.y)
  (F64(whole) * F64(along) / F64(from.squared_distance_to(to))).to_int_clamped(least, whole)
}

// Whether a nib that goes straight from the first spot to the last, and never back, can stay near
// each spot in turn. Being near the segment isn't enough, since a path may double back along it.
fn is_straight(path: [Spot], first: Size, last: Size) -> Bool {
  require first < last < path.size
  claim if result { is_followed(path, first, last) }

  var share: Share = 0
  for at in first + 1..last {
    invariant keeps_up(path, first, last, at - 1, share)

    share = nearest_share(path[at], path[first], path[last], share)
    if not is_near(path[at], path[first], path[last], share) { return false }
  }

  true
}

// Doubles a segment until it strays, and then halves the difference.
fn segment_end(path: [Spot], first: Size) -> Size {
  require first + 1 < path.size
  claim first < result < path.size, is_followed(path, first, result)

  var good = first + 1, bad = path.size
  while good + 1 < bad {
    tried = min(2 * good - first, (good + bad) / 2)
    if is_straight(path, first, tried) { good = tried } else { bad = tried }
  }

  good
}

// The positions of the spots that a stroke keeps.
fn corners_of(path: [Spot]) -> List<Size> {
  require path.size > 0
  claim result.size > 0 and result[0] == 0 and result[result.size - 1] == path.size - 1
  claim every n in 1..result.size { is_followed(path, result[n - 1], result[n]) }

  var kept: List<Size> = [0], at: Size = 0
  while at + 1 < path.size {
    at = segment_end(path, at)
    kept.push(at)
  }

  kept
}

// A path is thinned this many spots at a time, so that only its corners take much memory.
const batch_size = 1 << 16

// `pending` is the path from the last corner on.
pub type Stroke { corners: List<Spot>, pending: List<Spot> }

pub fn Stroke.new(start: Spot) -> Stroke { Stroke { corners: [start], pending: [start] } }

fn Stroke.thin(edit self) {
  for at in corners_of(@pending)[1..] { @corners.push(@pending[at]) }
  @pending.remove_range(0, @pending.size - 1)
}

pub fn Stroke.line_to(edit self, spot: Spot) {
  if @pending.last() == spot { return }
  @pending.push(spot)
  if @pending.size == batch_size { @thin() }
}

// Returns the corners. A path that never moved has one segment, of no length.
pub fn Stroke.finish(take self) -> List<Spot> {
  @thin()
  if @corners.size == 1 { @corners.push(@corners[0]) }
  @corners
}
