// Follows the orbits through a section, 64 at a time.
//
// Each lane starts from an unvisited state, and marks the section's states as it passes them. It
// stops at one that's marked already. Orbits never merge, so that's where a trace began: this one,
// or another on the same orbit. The traces thus cover each orbit once, end to end.
import masks
import ./lanes { RoughLens, Rule, Word, each_lane }
import ./lens { Lens }
import ./marks { Marks, Ring }
import ./orbit { Budget }
import ./oscillator { State, Tuning }
import ./section { Section }
import ./trace { Stop, Trace }
import ./window { Radius }

const lane_count = 64

// The lanes take this many steps between looks at the bitmap, and at their radii.
pub const block_steps = 16

type Step = Int where 0 <= it < block_steps

// The most steps from one stop to the next.
const longest_piece = 1 << 20

// Every `tick` steps, the lanes record stops and are checked. It's a multiple of `block_steps`.
pub data Plan {
  tuning: Tuning,
  radius: Radius,
  budget: Budget,
  lens: Lens,
  section: Section,
  tick: Size,
}

pub fn Plan.new(tuning: Tuning, radius: Radius, budget: Budget, tick: Size = 1024) -> Plan {
  Plan { tuning, radius, budget, lens: Lens(tuning), section: Section(tuning, radius), tick }
}

// Every state of a closed orbit lies between these radii, and one is within `slack` of each.
pub data Extent { inner: F64, outer: F64, slack: F64 }

// From the range of rough squared radii in samples. No state is more than `gap` steps from one.
pub inline fn Extent.new(lens: Lens, least: F32, most: F32, gap: Int) -> Extent {
  (inner, outer) = (F64(least.sqrt()), F64(most.sqrt()))
  error = lanes.rough_error(lens, outer)
  slack = F64(gap) * lens.drift + error
  Extent { inner: max(inner - slack, 0.0), outer: outer + slack, slack: slack + error }
}

pub inline fn Plan.extent_of(self, orbit: Trace) -> Extent {
  Extent(@lens, orbit.least, orbit.most, min(orbit.steps, block_steps) / 2)
}

// An orbit may come too near the limits of a lane's integers.
pub type TooFar {}

// Times count the steps that all the lanes have taken together.
type Walker {
  start: State = State { x: 0, y: 0 },
  began: Int = 0,
  quiet_since: Int = 0,  // It has marked nothing after this time.
  stops: List<Stop> = [],
}

// The masks have a bit for each lane.
type Crew<T> {
  x: [T; lane_count],
  y: [T; lane_count],
  least: [F32; lane_count] = [0.0; lane_count],
  most: [F32; lane_count] = [0.0; lane_count],
  busy: u64 = 0,
  seen_inside: u64 = 0,
  now: Int = 0,
  walkers: List<Walker> = List.filled(lane_count, Walker {}),
}

// The states after each step of a block. A lane's hits have a bit for each that may be in the
// section.
type Block<T> {
  x: [[T; lane_count]; block_steps],
  y: [[T; lane_count]; block_steps],
  hits: [u16; lane_count] = [0; lane_count],
  ends: [Step; lane_count] = [0; lane_count],
  has_marked: [Bool; lane_count] = [false; lane_count],  // Since the last tick.
}

inline fn Crew.hire<T: Word>(edit self, edit visited: Marks) {
  while @busy != u64.max_value() and visited.visit_next() is some(start) {
    lane = masks.first_set_bit(~@busy) & 63
    @busy |= u64(1) << lane
    @seen_inside &= ~(u64(1) << lane)
    (@x[lane], @y[lane]) = (T.narrowed(start.x), T.narrowed(start.y))
    (@least[lane], @most[lane]) = (F32.infinity(), 0.0)
    edit walker = @walkers[lane]
    (walker.start, walker.began, walker.quiet_since) = (start, @now, @now)
  }
}

inline fn Crew.retire<T: Word>(edit self, lane: masks.Lane64, end: State?, time: Int) -> Trace {
  @busy &= ~(u64(1) << lane)
  edit walker = @walkers[lane]
  steps = time - walker.began
  while walker.stops.last() is some(last) and last.after >= steps { _ = walker.stops.pop() }
  Trace {
    start: walker.start,
    end,
    steps,
    least: @least[lane],
    most: @most[lane],
    is_seen_inside: ((@seen_inside >> lane) & 1) != 0,
    stops: replace(edit walker.stops, []),
  }
}

inline fn Crew.sample<T: Word>(edit self, rough: RoughLens, radius: T) {
  for k in 0..lane_count {
    squared = rough.squared_radius(@x[k].widened(), @y[k].widened())
    @least[k] = if squared < @least[k] { squared } else { @least[k] }
    @most[k] = if squared > @most[k] { squared } else { @most[k] }
  }

  @seen_inside |= masks.bitmask_x64(k => @x[k].is_within(radius) & @y[k].is_within(radius))
}

// Rows of 64 bytes are what get a function its copy for AVX-512.
const half_count = lane_count / 2

inline fn halves<T: Word>(all: [T; lane_count]) -> [[T; half_count]; 2] {
  var rows = [[all[0]; half_count]; 2]
  for half in 0..2 {
    for k in 0..half_count { rows[half][k] = all[half * half_count + k] }
  }

  rows
}

// Narrow lanes are only used for a strip, which few states miss by their x alone.
inline fn Crew.advance<T: Word>(
  edit self,
  rule: Rule,
  reach_x: T,
  reach_y: T,
  edit block: Block<T>,
) {
  is_narrow = T.largest() < i32.max_value()
  var x = halves(@x), y = halves(@y), hits = [[u16(0); half_count]; 2]
  for step in 0..block_steps {
    for half in 0..2 {
      rule.step(edit x[half], edit y[half])
      for k in 0..half_count {
        (block.x[step][half * half_count + k], block.y[step][half * half_count + k]) =
          (x[half][k], y[half][k])
      }

      for k in 0..half_count {
        is_hit = y[half][k].is_within(reach_y) & (is_narrow or x[half][k].is_within(reach_x))
        hits[half][k] = if is_hit { hits[half][k] +% (u16(1) << step) } else { hits[half][k] }
      }
    }
  }

  for half in 0..2 {
    for k in 0..half_count { block.hits[half * half_count + k] = hits[half][k] }
  }

  (@x, @y) = (block.x[block_steps - 1], block.y[block_steps - 1])
}

// Takes every lane's first hit, then every lane's second, and so on. That leaves few branches to
// mispredict.
// Returns the lanes that met a visited state. Their ends say after which step.
inline fn Block.mark<T: Word>(edit self, busy: u64, edit visited: Marks) -> u64 {
  var going = busy
  loop {
    pending = going & masks.bitmask_x64(k => @hits[k] != 0)
    if pending == 0 { return busy & ~going }
    each_lane(pending, lane => {
      step = @hits[lane].trailing_zeros() & (block_steps - 1)
      match visited.visit(@x[step][lane].widened(), @y[step][lane].widened()) {
        :first => @has_marked[lane] = true
        :again => {
          going &= ~(u64(1) << lane)
          @ends[lane] = step
        }
        :outside => {}
      }
    })

    for k in 0..lane_count { @hits[k] &= @hits[k] -% 1 }
  }
}

// What the lanes need of a plan.
type Course<T> { rule: Rule, rough: RoughLens, radius: T, reach_x: T, reach_y: T }

simd fn Crew.run_block<T: Word>(
  edit self,
  course: Course<T>,
  edit block: Block<T>,
  edit visited: Marks,
) -> u64 {
  @sample(course.rough, course.radius)
  course.rule.specialized(known => @advance(known, course.reach_x, course.reach_y, edit block))
  block.mark(@busy, edit visited)
}

// Records stops, further apart as a trace grows, and gives up on a lane that's been away too long.
fn Crew.tick<T: Word>(
  edit self,
  plan: Plan,
  limit: F32,
  edit has_marked: [Bool],
  finished: fn(take Trace),
) {
  for lane in 0..lane_count {
    if ((@busy >> lane) & 1) == 0 { continue }
    if @most[lane] > limit { fail TooFar {} }

    edit walker = @walkers[lane]
    if replace(edit has_marked[lane], false) { walker.quiet_since = @now }
    steps = @now - walker.began
    if steps - (walker.stops.last()?.after else 0) >= min(steps / 16, longest_piece) {
      state = State { x: @x[lane].widened(), y: @y[lane].widened() }
      walker.stops.push(Stop { state, after: steps })
    }

    // Its last state in the window is within a lag of its last mark. It has gone a whole budget
    // past that, and is still over a lag from any next mark.
    if @now - walker.quiet_since - 3 * plan.section.lag >= plan.budget {
      finished(@retire(lane, none, walker.quiet_since + plan.section.lag + 1))
    }
  }
}

// Passes on each trace as it ends.
pub fn trace_ring<T: Word>(plan: Plan, ring: Ring, finished: fn(take Trace)) {
  // A lane that's within this radius at one tick is safe until the next, and for a lag either way.
  unseen_steps = plan.tick + block_steps + plan.section.lag
  limit = lanes.safe_radius<T>(plan.lens) - F64(unseen_steps) * plan.lens.drift
  if plan.section.outer_radius(plan.lens) >= limit { fail TooFar {} }

  course = Course {
    rule: Rule(plan.tuning),
    rough: RoughLens(plan.lens),
    radius: T.narrowed(plan.radius),
    reach_x: T.narrowed(plan.section.reach_x()),
    reach_y: T.narrowed(plan.section.half_height),
  }

  zeros = [T.narrowed(0); lane_count]
  var visited = Marks(plan.section, plan.lens, ring), crew = Crew<T> { x: zeros, y: zeros }
  var block = Block<T> { x: [zeros; block_steps], y: [zeros; block_steps] }
  loop {
    for _ in 0..plan.tick / block_steps {
      crew.hire(edit visited)
      if crew.busy == 0 { return }
      each_lane(crew.run_block(course, edit block, edit visited), lane => {
        step = block.ends[lane]
        end = State { x: block.x[step][lane].widened(), y: block.y[step][lane].widened() }
        finished(crew.retire(lane, end, crew.now + step + 1))
      })

      crew.now += block_steps
    }

    crew.tick(plan, F32(limit * limit), edit block.has_marked, finished)
  }
}
