import ./plain { tuned }

type SmallRadius = Int where 0 <= it <= 4
type SmallBudget = Int where 1 <= it <= 120

// Whether no state of this closed orbit comes before the start in the window's rows.
fn leads_its_orbit(tuning: Tuning, start: State, period: Int, radius: Int) -> Bool {
  var state = start
  for _ in 1..period {
    state = plain.step(tuning, state) else panic("the orbit is closed")
    is_inside = -radius <= state.x <= radius and -radius <= state.y <= radius
    if is_inside and (state.y, state.x) < (start.y, start.x) { return false }
  }

  true
}

// The model has no bitmap. It follows every starting point separately, to its end.
fn check_against_plain_stepping(tuning: Tuning, radius: Radius, budget: Budget) -> Tally {
  var closed = List<ClosedOrbit>(), unresolved = List<UnresolvedOrbit>(), closed_starts = 0
  for y in -radius..=radius {
    for x in -radius..=radius {
      start = State { x: i32(x), y: i32(y) }
      fate = plain.fate(tuning, start, budget)
      if fate is :closed(period) {
        closed_starts += 1
        if leads_its_orbit(tuning, start, period, radius) {
          closed.push(ClosedOrbit { tuning, start, period })
        }
      } else {
        unresolved.push(UnresolvedOrbit { tuning, start, fate })
      }
    }
  }

  var found = List<ClosedOrbit>()
  tally = survey(tuning, radius, budget, (one, trail) => {
    found.push(one)
    expect trail.size == one.period and trail[0] == one.start
    for index, state in trail {
      expect plain.step(tuning, state) == trail[(index + 1) % trail.size]
    }
  })

  expect found == closed
  expect tally == Tally {
    closed_orbits: closed.size,
    closed_starts,
    unresolved_starts: unresolved.size,
    steps: tally.steps,
    longest: closed.min_by(one => -one.period),
    first_unresolved: unresolved.first(),
  }

  // No step is spent on a closed orbit twice.
  periods = closed.sum(one => one.period)
  expect periods + unresolved.size <= tally.steps <= periods + unresolved.size * budget
  tally
}

test "any survey matches plain stepping" (
  tuning: Tuning,
  radius: SmallRadius,
  budget: SmallBudget,
) {
  _ = check_against_plain_stepping(tuning, radius, budget)
}

test "with a large budget, every orbit is traced exactly once" {
  tally = check_against_plain_stepping(tuned(each("0,0", "1,2", "0,5", "0-4,0+5")), 6, 100_000)
  expect tally.closed_starts == 13 * 13
}

test "a small budget leaves just the long orbits unresolved" {
  tally = check_against_plain_stepping(tuned(each("1,2", "0,1")), 6, each(18, 35, 36, 59))
  expect tally.closed_starts > 0 and tally.unresolved_starts > 0
}

test "an orbit whose period equals the budget is closed" {
  tally = check_against_plain_stepping(tuned("0,1"), 6, 60)
  expect tally.longest_period() == 60 and tally.unresolved_starts == 0
}

test "a walk stops where it meets an unresolved one" {
  tally = survey(tuned("0,0"), 1, 1, (_, _) => {})
  expect tally.unresolved_starts == 8 and tally.steps == 9

  var visited = Window(1), trail = List<State>()
  _ = walk(tuned("0,0"), State { x: 1, y: 1 }, 2, edit visited, edit trail)
  expect walk(tuned("0,0"), State { x: 1, y: 0 }, 2, edit visited, edit trail)
    == Walk { fate: none, steps: 1, new_starts: 1 }
}

test "an orbit that leaves the range is unresolved" {
  // Nothing raises y at this shift, so x grows until it doesn't fit.
  tuning = tuned("0,31")
  var visited = Window(0), trail = List<State>()
  walked = walk(tuning, State { x: 0, y: -32_767 }, 1_000_000, edit visited, edit trail)
  expect walked == Walk { fate: :out_of_range(65_539), steps: 65_539, new_starts: 0 }
}
