// Settles every starting point in a window, for one tuning.
import ./orbit { Budget, Fate }
import ./oscillator { State, Tuning }
import ./window { Radius, Window }

pub data ClosedOrbit { tuning: Tuning, start: State, period: Int }
pub data UnresolvedOrbit { tuning: Tuning, start: State, fate: Fate }

pub data Tally {
  closed_orbits: Int = 0,
  closed_starts: Int = 0,
  unresolved_starts: Int = 0,
  steps: Int = 0,
  longest_period: Int = 0,
  first_unresolved: UnresolvedOrbit? = none,
}

pub fn Tally.add(edit self, other: Tally) {
  @closed_orbits += other.closed_orbits
  @closed_starts += other.closed_starts
  @unresolved_starts += other.unresolved_starts
  @steps += other.steps
  @longest_period = max(@longest_period, other.longest_period)
  @first_unresolved = @first_unresolved else other.first_unresolved
}

// What one walk did. It has no fate if it stopped at a state that an earlier walk had visited.
type Walk { fate: Fate?, steps: Int, new_starts: Int }
type AlreadyVisited {}

// How many of an orbit's states are kept for judging it, so that a large budget takes no more
// memory.
pub const longest_trail = 1 << 20

// Orbits never merge, so a walk that meets a visited state is on the same orbit as the walk that
// marked it. That one can't have closed, or it would have marked this start too. So this start is
// unresolved as well, and needn't use up another budget to show it.
fn walk(
  tuning: Tuning,
  start: State,
  budget: Budget,
  edit visited: Window,
  edit trail: List<State>,
) -> Walk {
  trail.clear()
  var steps = 0, new_starts = 0
  fate = orbit.follow(tuning, start, budget, state => {
    match visited.visit(state) {
      :first => new_starts += 1
      :again => fail AlreadyVisited {}
      :outside => {}
    }

    if steps < longest_trail { trail.push(state) }
    steps += 1
  }) catch _ {
    return Walk { fate: none, steps, new_starts }
  }

  Walk { fate, steps, new_starts }
}

// Calls `found` once for each closed orbit that passes through the window, with its trail.
pub fn survey<E>(
  tuning: Tuning,
  radius: Radius,
  budget: Budget,
  found: fn(ClosedOrbit, [State]) fails E,
) -> Tally {
  var visited = Window(radius), trail = List<State>(), tally = Tally {}
  while visited.first_unvisited() is some(start) {
    walked = walk(tuning, start, budget, edit visited, edit trail)
    tally.steps += walked.steps
    if walked.fate is some(:closed(period)) {
      tally.closed_orbits += 1
      tally.closed_starts += walked.new_starts
      tally.longest_period = max(tally.longest_period, period)
      found(ClosedOrbit { tuning, start, period }, trail)
    } else {
      tally.unresolved_starts += walked.new_starts
      if tally.first_unresolved is none and walked.fate is some(fate) {
        tally.first_unresolved = UnresolvedOrbit { tuning, start, fate }
      }
    }
  }

  tally
}
