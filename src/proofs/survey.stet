// Why the survey's bitmap and its shortcut give what stepping from each start separately would.
part of survey

spec fn visited_count(visited: Window) -> Int {
  starts(visited.radius).count(s => visited.has_visited(s))
}

// The bitmap has gained just the window's states among a walk's first steps.
spec fn has_walked(
  tuning: Tuning,
  start: State,
  steps: Int,
  gained: Int,
  before: Window,
  now: Window,
) -> Bool {
  now.radius == before.radius
    and gained == visited_count(now) - visited_count(before)
    and every s: State {
      now.has_visited(s)
        == (before.has_visited(s) or (is_inside(now.radius, s) and passes(tuning, start, steps, s)))
    }
}

spec fn is_walk(
  walked: Walk,
  tuning: Tuning,
  start: State,
  budget: Int,
  before: Window,
  now: Window,
) -> Bool {
  has_walked(tuning, start, walked.steps, walked.new_starts, before, now)
    and 0 <= walked.steps <= budget
    and if walked.fate is some(fate) {
      orbit.is_true(fate, tuning, start, budget)
        and walked.steps > 0
        and if fate is :closed(period) { walked.steps == period }
    } else {
      orbit.stays_away(tuning, start, walked.steps)
        and orbit.after(tuning, start, walked.steps) is some(met)
        and before.has_visited(met)
    }
}

proof fn one_more_state(
  tuning: Tuning,
  start: State,
  steps: Int,
  state: State,
  before: Window,
  last: Window,
  now: Window,
) {
  require steps >= 0, orbit.after(tuning, start, steps) == state, now.radius == last.radius
  require has_walked(
    tuning,
    start,
    steps,
    visited_count(last) - visited_count(before),
    before,
    last,
  )
  require not last.has_visited(state)
  require every s: State {
    now.has_visited(s) == (last.has_visited(s) or (s == state and is_inside(now.radius, s)))
  }

  claim has_walked(
    tuning,
    start,
    steps + 1,
    visited_count(last) - visited_count(before) + Int(is_inside(now.radius, state)),
    before,
    now,
  )

  all = starts(now.radius)
  if is_inside(now.radius, state) {
    starts_differ(now.radius, state)
    count_differs_at(
      all,
      window.index_of(now.radius, state),
      s => now.has_visited(s),
      s => last.has_visited(s),
    )
  }
}

proof fn starts_differ(radius: Radius, state: State) {
  require is_inside(radius, state)
  claim 0 <= window.index_of(radius, state) < starts(radius).size
  claim every i, s in starts(radius) { (s == state) == (i == window.index_of(radius, state)) }
}

// A closed orbit is visited completely or not at all.
spec fn has_whole_orbits(visited: Window, tuning: Tuning, budget: Int) -> Bool {
  every a: State {
    every b: State {
      if visited.has_visited(a)
          and is_on_orbit(tuning, a, budget, b)
          and is_inside(visited.radius, b) {
        visited.has_visited(b)
      }
    }
  }
}

spec fn is_next_start(visited: Window, start: State) -> Bool {
  is_inside(visited.radius, start) and not visited.has_visited(start) and every s: State {
    if is_inside(visited.radius, s) and is_before(s, start) { visited.has_visited(s) }
  }
}

proof fn passed_shares_period(tuning: Tuning, start: State, budget: Int, steps: Int, state: State) {
  require passes(tuning, start, steps, state)
  claim period_of(tuning, state, budget) == period_of(tuning, start, budget)

  prove every n in 0..steps {
    if orbit.after(tuning, start, n) == state {
      period_of(tuning, state, budget) == period_of(tuning, start, budget)
    }
  } by {
    cycles.share_a_period(tuning, start, budget, n, state)
  }
}

// This is the shortcut: a walk that meets a visited state is unresolved.
proof fn walk_settles_start(
  walked: Walk,
  tuning: Tuning,
  start: State,
  budget: Int,
  before: Window,
  now: Window,
) {
  require is_walk(walked, tuning, start, budget, before, now)
  require has_whole_orbits(before, tuning, budget), is_next_start(before, start)
  claim period_of(tuning, start, budget)
    == if walked.fate is some(:closed(period)) { period } else { 0 }
  claim now.has_visited(start)
  claim every s: State {
    if now.has_visited(s) and not before.has_visited(s) {
      period_of(tuning, s, budget) == period_of(tuning, start, budget)
    }
  } by {
    passed_shares_period(tuning, start, budget, walked.steps, s)
  }

  claim if walked.fate is none {
    any s: State { before.has_visited(s) and period_of(tuning, s, budget) == 0 }
  }

  claim has_whole_orbits(now, tuning, budget)

  prove orbit.after(tuning, start, 0) == start

  if walked.fate is some(fate) {
    cycles.fate_gives_period(fate, tuning, start, budget)
  } else if orbit.after(tuning, start, walked.steps) is some(met) {
    cycles.share_a_period(tuning, start, budget, walked.steps, met)
    if period_of(tuning, start, budget) > 0 { cycles.orbit_is_mutual(tuning, start, budget, met) }
  }

  prove every a: State {
    every b: State {
      if passes(tuning, start, walked.steps, a) and is_on_orbit(tuning, a, budget, b) {
        passes(tuning, start, walked.steps, b)
      }
    }
  } by {
    cycles.orbit_carries_on(tuning, start, budget, a, b)
  }
}

proof fn only_start_leads(
  walked: Walk,
  tuning: Tuning,
  start: State,
  budget: Int,
  before: Window,
  now: Window,
) {
  require is_walk(walked, tuning, start, budget, before, now)
  require has_whole_orbits(before, tuning, budget), is_next_start(before, start)
  claim leads_orbit(tuning, now.radius, budget, start) == (period_of(tuning, start, budget) > 0)
  claim every s: State {
    if now.has_visited(s) and not before.has_visited(s) and s != start {
      not leads_orbit(tuning, now.radius, budget, s)
    }
  }

  walk_settles_start(walked, tuning, start, budget, before, now)
  prove every s: State {
    if is_on_orbit(tuning, start, budget, s) {
      is_on_orbit(tuning, s, budget, start) and not before.has_visited(s)
    }
  } by {
    cycles.orbit_is_mutual(tuning, start, budget, s)
  }
}

proof fn count_gained<T: Exact>(
  all: [T],
  was: fn(T) -> Bool,
  now: fn(T) -> Bool,
  test: fn(T) -> Bool,
  passed: Bool,
) {
  require every x in all {
    if was(x) { now(x) } else if now(x) { test(x) == passed }
  }

  claim all.count(x => now(x) and test(x)) - all.count(x => was(x) and test(x))
    == if passed { all.count(now) - all.count(was) } else { 0 }
}

proof fn sum_differs_at<T: Exact>(all: [T], at: Int, f: fn(T) -> Int, g: fn(T) -> Int) {
  require 0 <= at < all.size, every i, x in all { i == at or f(x) == g(x) }
  claim all.sum(f) - f(all[at]) == all.sum(g) - g(all[at])
}

spec fn counted(visited: Window, test: fn(State) -> Bool) -> Int {
  starts(visited.radius).count(s => visited.has_visited(s) and test(s))
}

spec fn periods(visited: Window, tuning: Tuning, budget: Int) -> Int {
  starts(visited.radius)
    .sum(s => if visited.has_visited(s) and leads_orbit(tuning, visited.radius, budget, s) {
      period_of(tuning, s, budget)
    } else {
      0
    })
}

proof fn walk_adds_to_totals(
  walked: Walk,
  tuning: Tuning,
  start: State,
  budget: Int,
  before: Window,
  now: Window,
) {
  require is_walk(walked, tuning, start, budget, before, now)
  require has_whole_orbits(before, tuning, budget), is_next_start(before, start)
  claim walked.new_starts >= 1 by {
    count_grows(
      starts(now.radius),
      window.index_of(now.radius, start),
      s => before.has_visited(s),
      s => now.has_visited(s),
    )
  }

  claim counted(now, s => period_of(tuning, s, budget) > 0)
    == counted(before, s => period_of(tuning, s, budget) > 0)
      + if period_of(tuning, start, budget) > 0 { walked.new_starts } else { 0 }
  claim counted(now, s => period_of(tuning, s, budget) == 0)
    == counted(before, s => period_of(tuning, s, budget) == 0)
      + if period_of(tuning, start, budget) == 0 { walked.new_starts } else { 0 }
  claim counted(now, s => leads_orbit(tuning, now.radius, budget, s))
    == counted(before, s => leads_orbit(tuning, now.radius, budget, s))
      + Int(period_of(tuning, start, budget) > 0)
  claim periods(now, tuning, budget)
    == periods(before, tuning, budget) + period_of(tuning, start, budget)

  radius = now.radius
  (all, at, period) =
    (starts(radius), window.index_of(radius, start), period_of(tuning, start, budget))
  walk_settles_start(walked, tuning, start, budget, before, now)
  only_start_leads(walked, tuning, start, budget, before, now)
  starts_differ(radius, start)
  count_gained(
    all,
    s => before.has_visited(s),
    s => now.has_visited(s),
    s => period_of(tuning, s, budget) > 0,
    period > 0,
  )
  count_gained(
    all,
    s => before.has_visited(s),
    s => now.has_visited(s),
    s => period_of(tuning, s, budget) == 0,
    period == 0,
  )
  count_differs_at(
    all,
    at,
    s => now.has_visited(s) and leads_orbit(tuning, radius, budget, s),
    s => before.has_visited(s) and leads_orbit(tuning, radius, budget, s),
  )
  sum_differs_at(
    all,
    at,
    s => if now.has_visited(s) and leads_orbit(tuning, radius, budget, s) {
      period_of(tuning, s, budget)
    } else {
      0
    },
    s => if before.has_visited(s) and leads_orbit(tuning, radius, budget, s) {
      period_of(tuning, s, budget)
    } else {
      0
    },
  )
}

proof fn count_grows<T: Exact>(all: [T], at: Int, was: fn(T) -> Bool, now: fn(T) -> Bool) {
  require 0 <= at < all.size,
    now(all[at]),
    not was(all[at]),
    every x in all {
      if was(x) { now(x) }
    }

  claim all.count(now) > all.count(was)
}

spec fn has_totals_so_far(tally: Tally, visited: Window, tuning: Tuning, budget: Int) -> Bool {
  tally.closed_starts == counted(visited, s => period_of(tuning, s, budget) > 0)
    and tally.unresolved_starts == counted(visited, s => period_of(tuning, s, budget) == 0)
    and tally.closed_orbits == counted(visited, s => leads_orbit(tuning, visited.radius, budget, s))
    and 0 <= tally.steps - periods(visited, tuning, budget) <= tally.unresolved_starts * budget
}

proof fn same_states_same_totals(
  tally: Tally,
  tuning: Tuning,
  budget: Int,
  one: Window,
  other: Window,
) {
  require one.radius == other.radius, every s: State { one.has_visited(s) == other.has_visited(s) }
  require has_totals_so_far(tally, one, tuning, budget)
  claim has_totals_so_far(tally, other, tuning, budget)
}

proof fn all_visited(tally: Tally, visited: Window, tuning: Tuning, budget: Int) {
  require every s: State {
    if is_inside(visited.radius, s) { visited.has_visited(s) }
  }

  require has_totals_so_far(tally, visited, tuning, budget)
  claim has_true_totals(tally, tuning, visited.radius, budget)

  all = starts(visited.radius)
  prove every i in 0..all.size { visited.has_visited(all[i]) } by {
    window.start_is_inside(visited.radius, i)
  }
}
