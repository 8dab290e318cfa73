// A slow and obvious version of the spec, which tests compare the program with. It divides where
// the program shifts, and calls none of the program's arithmetic.
import ./canvas { Canvas, Point }
import ./hunt { Findings }
import ./orbit { Fate }
import ./oscillator { Pull, State, Tuning }
import ./pendulum { Pendulum }

pub fn tuned(text: Str) -> Tuning { Tuning.read(text) else panic("a test's tuning is valid") }

pub fn pendulums(text: Str) -> List<Pendulum> {
  text.words().map(word => Pendulum.read(word) else panic("a test's pendulum is valid"))
}

fn halved(value: Int, times: Int) -> Int { value.floor_div(Int(2).pow(times)) }

fn pulled(pull: Pull, value: Int) -> Int {
  halved(value, pull.shift) + match pull.trim {
    :plain => 0
    :plus(finer) => halved(value, finer)
    :minus(finer) => -halved(value, finer)
  }
}

pub fn step(tuning: Tuning, state: State) -> State? {
  x = Int(state.x) - pulled(tuning.on_x, state.y)
  y = Int(state.y) + pulled(tuning.on_y, x)
  if min(x, y) < -2_147_483_648 or max(x, y) > 2_147_483_647 { return none }
  State { x: i32(x), y: i32(y) }
}

pub fn fate(tuning: Tuning, start: State, budget: Int) -> Fate {
  var state = start, steps = 0
  while steps == 0 or state != start {
    if steps == budget { return :over_budget(steps) }
    steps += 1
    state = step(tuning, state) else return :out_of_range(steps)
  }

  :closed(steps)
}

// A sweep may name another of the longest orbits than the survey does, or another of its states.
// This checks the one that's named, and leaves only its period to compare.
pub fn comparable(findings: Findings) -> Findings {
  var same = findings
  if edit same.tally.longest is some(longest) {
    expect fate(longest.tuning, longest.start, longest.period) == :closed(longest.period)
    longest.start = State { x: 0, y: 0 }
  }

  same
}

pub fn total_ink(sheet: Canvas) -> F32 {
  var total: F32 = 0.0
  for y in 0..sheet.height {
    for pixel in sheet.row(y) { total += pixel.ink }
  }

  total
}

// The first place on a segment, at or after `least`, that's within 0.05 of a point. A place is from
// 0 at the segment's start to 1 at its end.
fn first_near(point: Point, from: Point, to: Point, least: F64) -> F64? {
  length = from.distance_to(to)
  if length == 0.0 {
    return if point.distance_to(from) <= 0.05 { least } else { none }
  }

  (dx, dy) = ((to.x - from.x) / length, (to.y - from.y) / length)
  along = (point.x - from.x) * dx + (point.y - from.y) * dy
  across = (point.x - from.x) * dy - (point.y - from.y) * dx
  if across.abs() > 0.05 { return none }
  half = (0.05 * 0.05 - across * across).sqrt()
  first = max((along - half) / length, least)
  if first <= min((along + half) / length, 1.0) { first } else { none }
}

// Whether two pens can go along a stroke and a path from end to end, with neither turning back, and
// always be within 0.05 mm of each other. This is Alt and Godau's test of the Fréchet distance.
pub fn follows(stroke: [Point], path: [Point]) -> Bool {
  if stroke[0].distance_to(path[0]) > 0.05 { return false }

  // The segments that the stroke's pen can be on, in order, and its earliest place on each.
  var places = Map.of_pairs([(0, 0.0)])
  for at, to in path {
    from = path[max(at - 1, 0)]
    segments = places.keys()
    [first, ..] = segments else return false
    var next = Map<Int, F64>(), at_corner: F64? = none  // The path's pen, as the other turns.
    for segment in first..stroke.size - 1 {
      before = places.get(segment)
      if before is none and at_corner is none {
        if segment > segments[segments.size - 1] { break }
        continue
      }

      least = if at_corner is none and before is some(place) { place } else { 0.0 }
      if first_near(to, stroke[segment], stroke[segment + 1], least) is some(place) {
        next[segment] = place
      }

      soonest = if before is none and at_corner is some(place) { place } else { 0.0 }
      at_corner = first_near(stroke[segment + 1], from, to, soonest)
    }

    places = next
  }

  places.has(stroke.size - 2) and stroke[stroke.size - 1].distance_to(path[path.size - 1]) <= 0.05
}
