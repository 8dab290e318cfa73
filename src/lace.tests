import ./orbit
import ./oscillator { Tuning }
import ./plain { tuned }

fn score_of(shifts: Str, x: i32, y: i32) -> Int {
  var states = List<State>()
  fate = orbit.follow(tuned(shifts), State { x, y }, 100_000, state => states.push(state))
  expect fate is :closed(_)
  score(Lens(tuned(shifts)), states)
}

test "a point and a plain ring score nothing" {
  expect score_of("3,3", 1, 1) == 0
  expect score_of("3,3", 200, 0) == 0
}

test "a snowflake beats a wavy ring, which beats a ring of dust" {
  expect score_of("0-3,1-4", -32, -32) > score_of("1,0-4", 28, -32)
  expect score_of("1,0-4", 28, -32) > score_of("0,1-4", 31, -32)
}

test "only cells that touch no other are dust" {
  var inked = [u64(0); 64]
  (inked[5], inked[6]) = (0b1000_0010, 0b0000_0100)
  kept = without_dust(inked)
  expect kept[5] == 0b0000_0010 and kept[6] == 0b0000_0100
}

test "any states can be scored" (tuning: Tuning, first: State, more: List<State>) {
  expect score(Lens(tuning), more + [first]) >= 0
}

// The rules of a score, one cell at a time.
fn plain_score(lens: Lens, states: [State]) -> Int {
  radii = states.map(state => lens.radius_of(state))
  (inner, outer) = (radii.min() else 0.0, radii.max() else 0.0)
  cell = max(2.0, outer / 30.0)
  if outer - inner < 2.0 * cell { return 0 }

  var inked = Set<(Int, Int)>(), open = Set<(Int, Int)>(), sides = 0
  for state in states {
    point = lens.view(state)
    column = (32.0 + point.x * (1.0 / cell)).to_int_clamped(0, 63)
    inked.add((column, (32.0 + point.y * (1.0 / cell)).to_int_clamped(0, 63)))
  }

  for y in 0..63 {
    for x in 0..63 {
      block = [(x, y), (x + 1, y), (x, y + 1), (x + 1, y + 1)]
      if block.all(at => is_in_disc(at, outer / cell) and not is_in_disc(at, inner / cell))
          and not block.any(at => inked.has(at)) {
        open.extend(block)
      }
    }
  }

  for (x, y) in inked {
    around = [(x - 1, y), (x + 1, y), (x, y - 1), (x, y + 1)]
    corners = [(x - 1, y - 1), (x + 1, y - 1), (x - 1, y + 1), (x + 1, y + 1)]
    if around.any(at => inked.has(at)) or corners.any(at => inked.has(at)) {
      sides += around.count(at => open.has(at))
    }
  }

  sides
}

fn is_in_disc(at: (Int, Int), radius: F64) -> Bool {
  (x, y) = (F64(at.0) - 31.5, F64(at.1) - 31.5)
  y.abs() < radius and x.abs() <= (radius * radius - y * y).sqrt()
}

test "a score follows its rules, cell by cell" (tuning: Tuning, x: i8, y: i8) {
  for one in [tuning, tuned("0-3,1-4"), tuned("0+2,1-5")] {
    var states = List<State>()
    _ = orbit.follow(one, State { x, y }, 3000, state => states.push(state))
    expect score(Lens(one), states) == plain_score(Lens(one), states)
  }
}
