// Settles every starting point in a window, for one tuning.
part proofs/survey

import ./cycles { is_on_orbit, passes, period_of }
import ./orbit { Budget, ClosedOrbit, Fate, UnresolvedOrbit }
import ./oscillator { State, Tuning }
import ./window { Radius, Window, is_before, is_inside, starts }

pub data Tally {
  closed_orbits: Int = 0,
  closed_starts: Int = 0,
  unresolved_starts: Int = 0,
  steps: Int = 0,
  longest: ClosedOrbit? = none,  // Any one that has the longest period, by any of its states.
  first_unresolved: UnresolvedOrbit? = none,
}

pub fn Tally.starts(self) -> Int { @closed_starts + @unresolved_starts }
pub fn Tally.longest_period(self) -> Int { @longest?.period else 0 }

pub inline fn Tally.keep_if_longest(edit self, closed: ClosedOrbit) {
  if closed.period > @longest_period() { @longest = closed }
}

pub spec fn Tally.has_true_examples(self, budget: Int) -> Bool {
  (if @longest is some(longest) { longest.is_true(budget) })
    and (if @first_unresolved is some(first) { first.is_true(budget) })
}

pub fn Tally.add(edit self, other: Tally) {
  @closed_orbits += other.closed_orbits
  @closed_starts += other.closed_starts
  @unresolved_starts += other.unresolved_starts
  @steps += other.steps
  if other.longest is some(longest) { @keep_if_longest(longest) }
  @first_unresolved = @first_unresolved else other.first_unresolved
}

// A closed orbit is counted at its first state in the window's rows.
spec fn leads_orbit(tuning: Tuning, radius: Radius, budget: Int, start: State) -> Bool {
  period_of(tuning, start, budget) > 0 and every other: State {
    if is_on_orbit(tuning, start, budget, other) and is_inside(radius, other) {
      not is_before(other, start)
    }
  }
}

// The totals are what stepping from each start separately would find. No step is spent on a closed
// orbit twice.
spec fn has_true_totals(tally: Tally, tuning: Tuning, radius: Radius, budget: Int) -> Bool {
  all = starts(radius)
  periods = all.sum(s => if leads_orbit(tuning, radius, budget, s) {
    period_of(tuning, s, budget)
  } else {
    0
  })

  tally.closed_starts == all.count(s => period_of(tuning, s, budget) > 0)
    and tally.unresolved_starts == all.count(s => period_of(tuning, s, budget) == 0)
    and tally.closed_starts + tally.unresolved_starts == (2 * radius + 1) * (2 * radius + 1)
    and tally.closed_orbits == all.count(s => leads_orbit(tuning, radius, budget, s))
    and periods <= tally.steps <= periods + tally.unresolved_starts * budget
}

// No start that's been looked at has a longer period, and one has this period.
spec fn is_longest(period: Int, tuning: Tuning, budget: Int, is_seen: fn(State) -> Bool) -> Bool {
  (every s: State {
    if is_seen(s) { period_of(tuning, s, budget) <= period }
  }) and (period == 0 or any s: State { is_seen(s) and period_of(tuning, s, budget) == period })
}

// It's the first in the window's rows. If there's none, every start closes.
spec fn is_first_unresolved(
  found: UnresolvedOrbit?,
  tuning: Tuning,
  radius: Radius,
  budget: Int,
  is_seen: fn(State) -> Bool,
) -> Bool {
  first = found else return every s: State {
    if is_seen(s) { period_of(tuning, s, budget) > 0 }
  }

  first.tuning == tuning and is_inside(radius, first.start) and every s: State {
    if is_inside(radius, s) and is_before(s, first.start) { period_of(tuning, s, budget) > 0 }
  }
}

// What one walk did. It has no fate if it stopped at a state that an earlier walk had visited.
type Walk { fate: Fate?, steps: Int, new_starts: Int }
type AlreadyVisited {}

// How many of an orbit's states are kept for judging it, so that a large budget takes no more
// memory.
pub const longest_trail = 1 << 20

// Orbits never merge, so a walk that meets a visited state is on the same orbit as the walk that
// marked it. That one can't have closed, or it would have marked this start too. So this start is
// unresolved as well, and needn't use up another budget to show it.
fn walk(
  tuning: Tuning,
  start: State,
  budget: Budget,
  edit visited: Window,
  edit trail: List<State>,
) -> Walk {
  claim is_walk(result, tuning, start, budget, old visited, visited)

  spec before = visited
  trail.clear()
  var steps = 0, new_starts = 0
  fate = orbit.follow(tuning, start, budget, state => {
    // The bitmap has gained just the states so far, and this one isn't among them.
    invariant has_walked(tuning, start, steps, new_starts, before, visited)

    spec unmarked = visited
    proof cycles.nothing_repeats_early(tuning, start, steps, state)
    match visited.visit(state) {
      :first => new_starts += 1
      :again => fail AlreadyVisited {}
      :outside => {}
    }

    proof one_more_state(tuning, start, steps, state, before, unmarked, visited)
    if steps < longest_trail { trail.push(state) }
    steps += 1
  }) catch _ {
    return Walk { fate: none, steps, new_starts }
  }

  Walk { fate, steps, new_starts }
}

// Calls `found` once for each closed orbit that passes through the window, with its trail.
pub fn survey<E>(
  tuning: Tuning,
  radius: Radius,
  budget: Budget,
  found: fn(ClosedOrbit, [State]) fails E,
) -> Tally {
  claim if succeeds { result.has_true_examples(budget) }
  claim if succeeds { has_true_totals(result, tuning, radius, budget) }
  claim if succeeds {
    is_longest(result.longest_period(), tuning, budget, s => is_inside(radius, s))
  }

  claim if succeeds {
    is_first_unresolved(result.first_unresolved, tuning, radius, budget, s => is_inside(radius, s))
  }

  var visited = Window(radius), trail = List<State>(), tally = Tally {}
  loop {
    // The tally is right for the visited starts, and no closed orbit is partly visited.
    invariant visited.radius == radius and has_whole_orbits(visited, tuning, budget)

    // The prover can find this one, but it's what the survey's answer rests on.
    invariant has_totals_so_far(tally, visited, tuning, budget), tally.has_true_examples(budget)
    invariant is_longest(tally.longest_period(), tuning, budget, s => visited.has_visited(s))
    invariant is_first_unresolved(
      tally.first_unresolved,
      tuning,
      radius,
      budget,
      s => visited.has_visited(s),
    )

    spec unsearched = visited
    next = visited.first_unvisited()
    proof same_states_same_totals(tally, tuning, budget, unsearched, visited)
    start = next else {
      proof all_visited(tally, visited, tuning, budget)
      return tally
    }

    spec before = visited
    walked = walk(tuning, start, budget, edit visited, edit trail)
    proof walk_settles_start(walked, tuning, start, budget, before, visited)
    proof walk_adds_to_totals(walked, tuning, start, budget, before, visited)
    tally.steps += walked.steps
    if walked.fate is some(:closed(period)) {
      tally.closed_orbits += 1
      tally.closed_starts += walked.new_starts
      closed = ClosedOrbit { tuning, start, period }
      tally.keep_if_longest(closed)
      found(closed, trail)
    } else {
      tally.unresolved_starts += walked.new_starts
      if tally.first_unresolved is none and walked.fate is some(fate) {
        tally.first_unresolved = UnresolvedOrbit { tuning, start, fate }
      }
    }
  }
}
