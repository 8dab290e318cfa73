// Follows the orbits through a section, 64 at a time.
//
// Each lane starts from an unvisited state, and marks the section's states as it passes them. It
// stops at one that's marked already. Orbits never merge, so that's where a trace began: this one,
// or another on the same orbit. The traces thus cover each orbit once, end to end.
//
// A strip also has states whose orbits miss the window, and those may wander for any number of
// steps. So a lane that's long away from a strip is paused, and only resumed if its orbit matters.
part proofs/tracer

import masks
import ./exact
import ./fence { Fence }
import ./lanes { RoughLens, Rule, Span, Word, each_lane, state_of }
import ./lens { Lens }
import ./marks { Marks, Ring }
import ./orbit { Budget }
import ./oscillator { State, Tuning }
import ./section { Section }
import ./trace { End, Stop, Trace }
import ./window { Radius }

// When the starts run out, the few long traces that are left move to a crew that's quicker to step.
const full_crew = 64
const last_crew = 32

// The lanes take this many steps between looks at the bitmap, and at their radii.
pub const block_steps = 16

// A tick is a time when the lanes are reviewed, and checked against the fence.
pub data Plan {
  tuning: Tuning,
  radius: Radius,
  budget: Budget,
  lens: Lens,
  section: Section,
  tick_steps: Size,  // From one tick to the next. It's a multiple of `block_steps`.
  patience: Size?,   // A lane is paused when it has been away from the section for this many steps.
}

// A crew takes a few milliseconds for this many steps. Less would pause far more lanes that matter.
pub const usual_patience = 1 << 20

pub fn Plan.new(
  tuning: Tuning,
  radius: Radius,
  budget: Budget,
  tick_steps: Size = 1024,
  patience: Size = usual_patience,
) -> Plan {
  section = Section(tuning, radius)
  Plan {
    tuning,
    radius,
    budget,
    lens: Lens(tuning),
    section,
    tick_steps,
    patience: if section.is_strip { patience } else { none },
  }
}

// Working out an unresolved orbit replays a few pieces for each budget of steps.
fn Plan.longest_piece(self) -> Int { min(@budget / 128, 1 << 20) }

// Every state of a closed orbit lies between these radii, and one is within `slack` of each.
pub data Extent { inner: F64, outer: F64, slack: F64 }

// From the range of rough squared radii in samples. No state is more than `gap` steps from one.
pub inline fn Extent.new(lens: Lens, least: F32, most: F32, gap: Int) -> Extent {
  (inner, outer) = (F64(least.sqrt()), F64(most.sqrt()))
  error = lanes.rough_error(lens, outer)
  slack = F64(gap) * lens.drift + error
  Extent { inner: max(inner - slack, 0.0), outer: outer + slack, slack: slack + error }
}

pub inline fn Plan.extent_of(self, orbit: Trace) -> Extent {
  Extent(@lens, orbit.least, orbit.most, min(orbit.steps, block_steps) / 2)
}

// An orbit may come too near the limits of a lane's integers.
pub data TooFar {}

// Times count the steps that all the lanes have taken together.
type Walker {
  start: State = State { x: 0, y: 0 },
  began: Int = 0,
  quiet_since: Int = 0,  // It has marked nothing after this time.
  stops: List<Stop> = [],
}

// n lanes, and masks with a bit for each.
type Crew<T, n> {
  x: [T; n],
  y: [T; n],
  least: [F32; n],
  most: [F32; n],
  inside: [u32; n],  // How many states of the window it has stepped from.
  walkers: List<Walker>,
  busy: u64 = 0,
  has_marked: u64 = 0,  // Since the last tick.
  now: Int = 0,

  // Where the lanes were after each step of the last block, as offsets into the section. A lane's
  // hits have a bit for each step that landed in it, and its end is the one that was visited.
  columns: [T; block_steps * n],
  rows: [T; block_steps * n],
  hits: [u16; n],
  ends: [Int; n],
  from_inside: [u16; n],  // A bit for each step of that block that began in the window.
}

fn idle_crew<T: Word, n>() -> Crew<T, n> {
  zeros = [T.narrowed(0); n]
  Crew {
    x: zeros,
    y: zeros,
    least: [0.0; n],
    most: [0.0; n],
    inside: [0; n],
    walkers: List.filled(n, Walker {}),
    columns: [zeros[0]; block_steps * n],
    rows: [zeros[0]; block_steps * n],
    hits: [0; n],
    ends: [0; n],
    from_inside: [0; n],
  }
}

// What the lanes need of a plan.
type Course<T: Word> {
  rule: Rule,
  rough: RoughLens,
  window: Span<T>,
  columns: Span<T>,
  rows: Span<T>,
  clear: F32,  // Beyond this squared radius, a lane can't reach the section or window in a block.
  fence: Fence,
  unchecked_steps: u32,  // The most that a lane takes between checks against the fence.
}
  claim @rule.is_for(@fence.tuning), @fence.largest == T.largest()

// A lane's true state has to fit in it for this many more steps.
spec fn Crew.has_room<T: Word, n>(self, course: Course<T>, steps: Int) -> Bool {
  all_have_room(course, @x, @y, steps)
}

inline fn Course.allows<T: Word>(self, state: State) -> Bool {
  @fence.allows(state, @unchecked_steps)
}

inline fn lanes_where<n>(is_set: fn(Int) -> Bool) -> u64 {
  if n == full_crew { masks.bitmask_x64(is_set) } else { masks.bitmask_x32(is_set) }
}

// Returns the busy lanes that may reach the section in the next block.
inline fn Crew.sample<T: Word, n>(edit self, course: Course<T>) -> u64 {
  var squares = [F32(0); n]
  for k in 0..n {
    squares[k] = course.rough.squared_radius(@x[k].widened(), @y[k].widened())
    @least[k] = if squares[k] < @least[k] { squares[k] } else { @least[k] }
    @most[k] = if squares[k] > @most[k] { squares[k] } else { @most[k] }
  }

  @busy & lanes_where<n>(k => squares[k] <= course.clear)
}

// Every step of a lane goes through here, and its caller has to prove that the lane can't overflow.
inline fn Course.step<T: Word, n>(
  self,
  rule: Rule,
  edit x: [T; n],
  edit y: [T; n],
  room: ProofOnly<Int>,
) {
  proved require rule == @rule, room >= 1, all_have_room(self, x, y, room)
  claim all_have_room(self, x, y, room - 1)
  claim every k in 0..n {
    state_of(x[k], y[k]) == exact.step(@fence.tuning, state_of((old x)[k], (old y)[k]))
  }

  proof room_for_all_to_step(self, x, y, room)
  rule.step(edit x, edit y)
}

inline fn Crew.coast<T: Word, n>(edit self, rule: Rule, course: Course<T>, room: ProofOnly<Int>) {
  proved require rule == course.rule, room >= block_steps, @has_room(course, room)
  claim @has_room(course, room - block_steps)

  var x = @x, y = @y
  for step in 0..block_steps { course.step(rule, edit x, edit y, proof_only(room - step)) }

  (@x, @y) = (x, y)
}

inline fn Crew.advance<T: Word, n>(edit self, rule: Rule, course: Course<T>, room: ProofOnly<Int>) {
  proved require rule == course.rule, room >= block_steps, @has_room(course, room)
  claim @has_room(course, room - block_steps)

  (across, up, window) = (course.columns, course.rows, course.window)
  var x = @x, y = @y

  // The masks are as wide as the lanes until the end, which saves narrowing each comparison.
  var hits = [T.narrowed(0); n], inside = [T.narrowed(0); n], bit = T.narrowed(1)
  for step in 0..block_steps {
    for k in 0..n {
      inside[k] = if window.has(x[k]) & window.has(y[k]) { inside[k].plus(bit) } else { inside[k] }
    }

    course.step(rule, edit x, edit y, proof_only(room - step))
    for k in 0..n {
      (@columns[step * n + k], @rows[step * n + k]) = (across.offset_of(x[k]), up.offset_of(y[k]))
      hits[k] = if across.has(x[k]) & up.has(y[k]) { hits[k].plus(bit) } else { hits[k] }
    }

    bit = bit.plus(bit)
  }

  (@x, @y) = (x, y)
  for k in 0..n {
    (@hits[k], @from_inside[k]) = (u16.wrap(hits[k].unsigned()), u16.wrap(inside[k].unsigned()))
  }

  // A window has under 2^32 states, so only an idle lane's count can wrap.
  for k in 0..n { @inside[k] = @inside[k] +% u32(@from_inside[k].count_ones()) }
}

// Returns the lanes that met a visited state. It takes every lane's first hit, then every lane's
// second, and so on, which leaves few branches to mispredict.
inline fn Crew.mark<T: Word, n>(edit self, edit visited: Marks) -> u64 {
  var going = @busy, pending = going & lanes_where<n>(k => @hits[k] != 0)
  @has_marked |= pending
  while pending != 0 {
    each_lane(pending, lane => {
      at = (masks.first_set_bit(@hits[lane]) * n + lane) & (block_steps * n - 1)
      if not visited.visit(@columns[at].unsigned(), @rows[at].unsigned()) {
        going &= ~(u64(1) << lane)
        @ends[lane] = at
      }
    })

    for k in 0..n { @hits[k] &= @hits[k] -% 1 }
    pending = going & lanes_where<n>(k => @hits[k] != 0)
  }

  @busy & ~going
}

// Runs blocks until some lanes' traces end, and returns those, or until the next tick. This is
// where a hunt spends its time, so it calls nothing.
simd fn Crew.run<T: Word, n>(
  edit self,
  course: Course<T>,
  next_tick: Int,
  edit visited: Marks,
) -> u64 {
  proved require @has_room(course, steps_left(@now, next_tick))
  proved require steps_left(@now, next_tick) <= course.unchecked_steps
  claim @has_room(course, steps_left(@now, next_tick)), @now >= old @now

  while @now < next_tick {
    invariant @has_room(course, steps_left(@now, next_tick)), @now >= old @now

    near = @sample(course)
    room: ProofOnly<Int> = proof_only(steps_left(@now, next_tick))
    @now += block_steps
    if n == last_crew and near == 0 {
      course.rule.specialized(known => @coast(known, course, room))
      continue
    }

    course.rule.specialized(known => @advance(known, course, room))
    ended = @mark(edit visited)
    if ended != 0 { return ended }
  }

  0
}

inline fn Crew.hire<T: Word, n>(
  edit self,
  course: Course<T>,
  edit visited: Marks,
  next_start: fn(edit Marks) -> State?,
  room: ProofOnly<Int>,
) {
  proved require room <= course.unchecked_steps, @has_room(course, room)
  claim @has_room(course, room)

  while @busy != u64.max_value() >> (64 - n) and next_start(edit visited) is some(start) {
    invariant @has_room(course, room)

    if not course.allows(start) { fail TooFar {} }
    proof fence.room_for_fewer(course.fence, start, course.unchecked_steps, room)
    lane = masks.first_set_bit(~@busy)
    @busy |= u64(1) << lane
    (@x[lane], @y[lane]) = (T.narrowed(start.x), T.narrowed(start.y))
    (@least[lane], @most[lane], @inside[lane]) = (F32.infinity(), 0.0, 0)
    edit walker = @walkers[lane]
    (walker.start, walker.began, walker.quiet_since) = (start, @now, @now)
  }
}

inline fn Crew.retire<T: Word, n>(edit self, lane: masks.Lane64, end: End, time: Int) -> Trace {
  @busy &= ~(u64(1) << lane)
  edit walker = @walkers[lane]
  steps = time - walker.began
  while walker.stops.last() is some(last) and last.after >= steps { _ = walker.stops.pop() }
  Trace {
    start: walker.start,
    end,
    steps,
    inside: @inside[lane],
    least: @least[lane],
    most: @most[lane],
    stops: replace(edit walker.stops, []),
  }
}

// Records stops, further apart as a trace grows, and lets go of a lane that's been away too long.
fn Crew.review_lanes<T: Word, n, E>(edit self, plan: Plan, finished: fn(take Trace) fails E) {
  each_lane(replace(edit @has_marked, 0), lane => { @walkers[lane].quiet_since = @now })
  each_lane(@busy, lane => {
    edit walker = @walkers[lane]
    steps = @now - walker.began
    state = state_of(@x[lane], @y[lane])
    if steps - (walker.stops.last()?.after else 0) >= min(steps / 16, plan.longest_piece()) {
      walker.stops.push(Stop { state, after: steps })
    }

    // Its last state in the window is within a lag of its last mark. It has gone this many steps
    // past that, while still over a lag from any next mark.
    away = @now - walker.quiet_since - 3 * plan.section.lag
    if away >= plan.budget {
      finished(@retire(lane, :given_up, walker.quiet_since + plan.section.lag + 1))
    } else if plan.patience is some(patience) and away >= patience {
      finished(@retire(lane, :paused(state), @now))
    }
  })
}

// An idle lane goes on stepping too, so it's sent back to the origin when it runs out of room.
fn Crew.make_room<T: Word, n>(edit self, course: Course<T>) {
  claim if succeeds { @has_room(course, course.unchecked_steps) }

  for k in 0..n {
    invariant every done in 0..k {
      course.fence.has_room(state_of(@x[done], @y[done]), course.unchecked_steps)
    }

    if course.allows(state_of(@x[k], @y[k])) { continue }
    if ((@busy >> k) & 1) != 0 or not course.allows(State { x: 0, y: 0 }) { fail TooFar {} }
    (@x[k], @y[k]) = (T.narrowed(0), T.narrowed(0))
  }
}

// Works until there are no more starts, and no more than `enough` lanes are busy.
fn Crew.work<T: Word, n, E>(
  edit self,
  plan: Plan,
  course: Course<T>,
  enough: Size,
  edit visited: Marks,
  next_start: fn(edit Marks) -> State?,
  finished: fn(take Trace) fails E,
) {
  require course.unchecked_steps == plan.tick_steps + block_steps, @now >= 0

  var next_tick = @now - @now % plan.tick_steps + plan.tick_steps
  @make_room(course)
  proof less_room(course, @x, @y, course.unchecked_steps, steps_left(@now, next_tick))
  loop {
    invariant next_tick - @now <= plan.tick_steps, @has_room(course, steps_left(@now, next_tick))

    @hire(course, edit visited, next_start, proof_only(steps_left(@now, next_tick)))
    if @busy.count_ones() <= enough { return }
    each_lane(@run(course, next_tick, edit visited), lane => {
      at = @ends[lane]
      reached = plan.section.state_at(@columns[at].unsigned(), @rows[at].unsigned())
      end = trace.arrival(@walkers[lane].start, reached)

      // The lane ran on to the end of the block.
      taken = at / n + 1
      @inside[lane] -= u32((u32(@from_inside[lane]) >> taken).count_ones())
      finished(@retire(lane, end, @now - block_steps + taken))
    })

    if @now == next_tick {
      @review_lanes(plan, finished)
      @make_room(course)
      next_tick += plan.tick_steps
    }
  }
}

fn Crew.shrunk<T: Word, n>(self) -> Crew<T, last_crew> {
  var few = idle_crew<T, last_crew>(), to = 0
  each_lane(@busy, from => {
    (few.x[to], few.y[to], few.walkers[to]) = (@x[from], @y[from], @walkers[from])
    (few.least[to], few.most[to], few.inside[to]) = (@least[from], @most[from], @inside[from])
    few.has_marked |= ((@has_marked >> from) & 1) << to
    few.busy |= u64(1) << to
    to += 1
  })

  few.now = @now
  few
}

// Runs a trace from each state that `next_start` gives, until it gives none.
fn trace_all<T: Word, E>(
  plan: Plan,
  take visited: Marks,
  next_start: fn(edit Marks) -> State?,
  finished: fn(take Trace) fails E,
) {
  (fence, unchecked_steps) = (Fence(plan.tuning, T.largest()), u32(plan.tick_steps + block_steps))
  if not plan.section.corners().all(corner => fence.allows(corner, unchecked_steps)) {
    fail TooFar {}
  }

  outer = plan.section.outer_radius(plan.lens)
  clear = outer + F64(block_steps) * plan.lens.drift + 2.0 * lanes.rough_error(plan.lens, outer)
  course = Course<T> {
    rule: Rule(plan.tuning),
    rough: RoughLens(plan.lens),
    window: lanes.span(-plan.radius, 2 * plan.radius + 1),
    columns: lanes.span(plan.section.left, plan.section.width),
    rows: lanes.span(plan.section.bottom, plan.section.height()),
    clear: F32(clear * clear),
    fence,
    unchecked_steps,
  }

  var crew = idle_crew<T, full_crew>()
  crew.work(plan, course, last_crew, edit visited, next_start, finished)
  var few = crew.shrunk()
  few.work(plan, course, 0, edit visited, next_start, finished)
}

// Passes on each trace as it ends, or is paused.
pub fn trace_ring<T: Word, E>(plan: Plan, ring: Ring, finished: fn(take Trace) fails E) {
  unvisited = Marks(plan.section, plan.lens, ring)
  trace_all<T>(plan, unvisited, (edit visited) => visited.visit_next(plan.section), finished)
}

// Goes on from each state where a trace was paused, and doesn't pause again. Each new trace runs
// until it meets one of `starts`, which are those of the traces so far, or outruns the budget.
pub fn resume<T: Word>(plan: Plan, take paused: List<State>, starts: [State]) -> List<Trace> {
  (unpausing, visited) = (Plan { ..plan, patience: none }, Marks.of(plan.section, starts))
  var traces = List<Trace>()
  trace_all<T>(unpausing, visited, (edit _) => paused.pop(), (take one) => traces.push(one))
  traces
}
