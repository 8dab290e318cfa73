// The fast survey. It gives the same tally and ornaments as src/survey does, from traces that run
// side by side.
import parallel
import ./census
import ./judge { Judge }
import ./lanes { Word }
import ./marks { Ring }
import ./orbit { ClosedOrbit }
import ./ranking { Ornament }
import ./survey { Tally }
import ./trace { Trace }
import ./tracer { Plan, TooFar }
import ./unresolved

// A join waits for at least this many new open traces.
const batch_size = 512

// The open traces may hold this many stops: 32 MB of them, or half the size of a plain survey's
// bitmap.
fn most_stops(plan: Plan) -> Int { max(1 << 21, plan.radius * plan.radius / 64) }

type TooLong {}

// Orbits that weave in and out of a ring are cut into pieces of a step or two, which cost far more
// memory and time than the rings save. Other orbits' pieces have hundreds of steps.
type TooRagged {}

const most_ragged_stops = 1 << 17
const least_smooth_piece = 32

type Sweep {
  judge: Judge,
  tally: Tally = Tally {},
  open: List<Trace> = [],  // Parts of orbits, and whole ones that are over the budget.

  // A join may copy every open trace and every stop, so the next waits for enough new ones of both.
  join_at: Size = batch_size,
  stops_to_wait_for: Int = 0,
}

fn Sweep.new(top: Size) -> Sweep { Sweep { judge: Judge(top) } }

inline fn Sweep.count(edit self, plan: Plan, take orbit: Trace) {
  @tally.closed_orbits += 1
  @tally.closed_starts += orbit.inside
  @tally.steps += orbit.steps
  @tally.keep_if_longest(ClosedOrbit {
    tuning: plan.tuning,
    start: orbit.start,
    period: orbit.steps,
  })

  @judge.enter(plan, orbit)
}

// A closed orbit is counted, or dropped if it misses the window. Any other trace is kept open.
inline fn Sweep.add(edit self, plan: Plan, take one: Trace) {
  if not one.is_closed() or one.steps > plan.budget {
    @stops_to_wait_for -= size_in_stops(one)
    @open.push(one)
  } else if one.inside > 0 {
    @count(plan, one)
  }
}

inline fn Sweep.is_due_to_join(self) -> Bool { @open.size >= @join_at and @stops_to_wait_for <= 0 }

fn Sweep.join(edit self, plan: Plan) {
  for one in take trace.join(replace(edit @open, [])) { @add(plan, one) }
  stops = @open_stops()
  (@join_at, @stops_to_wait_for) = (2 * @open.size + batch_size, stops / 4)
  if stops > most_stops(plan) { fail TooLong {} }
}

// A trace itself takes as much memory as four stops.
fn size_in_stops(one: Trace) -> Int { one.stops.size + 4 }

fn Sweep.open_stops(self) -> Int { @open.sum(one => size_in_stops(one)) }

fn Sweep.is_ragged(self) -> Bool {
  stops = @open_stops()
  stops > most_ragged_stops and @open.sum(one => one.steps) < least_smooth_piece * stops
}

// Keeps only the traces whose orbits are known to pass through the window, and finishes those that
// are paused. If a dropped one is on such an orbit after all, a resumed trace goes over it again.
fn Sweep.resume<T: Word>(edit self, plan: Plan) {
  @open.retain(one => meets_window(plan, one))
  paused = @open.filter_map(one => one.paused_at())
  if paused.is_empty() { return }
  @open.append(tracer.resume<T>(plan, paused, @open.map(one => one.start)))
  @join(plan)
}

// A trace also answers for the states that are up to a lag before it.
fn meets_window(plan: Plan, one: Trace) -> Bool {
  if one.inside > 0 { return true }
  var state = one.start
  for _ in 0..plan.section.lag {
    state = plan.tuning.step_back(state) else fail TooFar {}
    if census.rank_of(state, plan.radius) is not none { return true }
  }

  false
}

fn sweep_ring<T: Word>(plan: Plan, top: Size, ring: Ring) -> Sweep {
  var found = Sweep(top)
  tracer.trace_ring<T>(plan, ring, (take one) => {
    found.add(plan, one)
    if found.is_due_to_join() {
      found.join(plan)
      if ring.count > 1 and found.is_ragged() { fail TooRagged {} }
    }
  })

  found.join(plan)
  if ring.count > 1 { found.judge.bound_short(plan) }
  found
}

fn sweep_with<T: Word>(plan: Plan, top: Size, rings: Size) -> (Tally, List<Ornament>) {
  var all = Sweep(top)

  // The outermost ring has the longest traces, so it goes first.
  parts = parallel.filled_by(rings, index => sweep_ring<T>(plan, top, Ring {
    index: rings - 1 - index,
    count: rings,
  }))

  for part in take parts {
    all.tally.add(part.tally)
    all.judge.merge(take part.judge)
    all.open.append(take part.open)
  }

  all.join(plan)
  all.resume<T>(plan)
  all.tally.add(unresolved.tally<T>(plan, all.open))
  (all.tally, all.judge.finish(plan))
}

fn sweep_in_range(plan: Plan, top: Size, rings: Size) -> (Tally, List<Ornament>) {
  if plan.section.is_strip {
    { return sweep_with<i16>(plan, top, rings) } catch TooFar(_) {}
  }

  sweep_with<i32>(plan, top, rings)
}

// Returns none if an orbit may come near the end of the 32-bit range, which lanes don't test for,
// or if the unresolved orbits would take too much memory. The plain survey has neither problem.
pub fn sweep(plan: Plan, top: Size, rings: Size) -> (Tally, List<Ornament>)? {
  {
    sweep_in_range(plan, top, rings) catch TooRagged(_) { sweep_in_range(plan, top, 1) }
  } catch _ {
    none
  }
}
