// Picks a sweep's best ornaments, and scores as few orbits as it can.
import parallel
import ./census
import ./lace
import ./orbit
import ./oscillator { State }
import ./ranking { Ornament, Ranking }
import ./sketch { Strand }
import ./survey { ClosedOrbit, longest_trail }
import ./trace { Piece, Trace }
import ./tracer { Plan }

// A closed orbit, by any of its states.
data Seed { state: State, period: i32, bound: i32 = 0 }

pub type Judge {
  ranking: Ranking,           // It has only scores above 0, until the end.
  periods: Set<Int> = Set(),  // Those seen, up to as many as there are places.
  seeds: List<Seed> = [],
  long: List<Trace> = [],
}

// To bound memory, the orbits that are waiting are judged when there are this many.
const most_waiting = 1 << 16

// An orbit of this many ticks has enough stops to be sampled from.
const least_long_ticks = 4

// How many short orbits, or long ones, a core takes at a time.
const seeds_in_job = 1024
const long_in_job = 256

pub fn Judge.new(top: Size) -> Judge { Judge { ranking: Ranking(top) } }

fn seed_of(closed: Trace) -> Seed { Seed { state: closed.start, period: i32(closed.steps) } }

// Takes a closed orbit that passes through the window. Most are plain rings, which score 0.
pub inline fn Judge.enter(edit self, plan: Plan, take closed: Trace) {
  if @periods.size < @ranking.top { @periods.add(closed.steps) }

  // A score comes from only a part of a very long orbit, which may be its innermost.
  extent = plan.extent_of(closed)
  least_outer = if closed.steps > longest_trail {
    extent.inner
  } else {
    extent.outer - extent.slack
  }

  if lace.is_thin(extent.outer - extent.inner, least_outer) { return }

  if closed.steps < least_long_ticks * plan.tick {
    @seeds.push(seed_of(closed))
  } else {
    @long.push(closed)
  }

  if @seeds.size + @long.size >= most_waiting { @decide(plan) }
}

pub fn Judge.merge(edit self, take other: Judge) {
  for ornament in other.ranking.best { @ranking.offer(ornament) }
  @periods.add_all(other.periods)
  @seeds.append(take other.seeds)
  @long.append(take other.long)
}

fn score_of(plan: Plan, closed: ClosedOrbit) -> Int {
  var trail = List<State>()
  _ = orbit.follow(
    plan.tuning,
    closed.start,
    min(closed.period, longest_trail),
    state => trail.push(state),
  )
  lace.score(plan.lens, trail)
}

// Scores an orbit exactly, unless even its bound wouldn't get it a place.
fn Judge.consider(edit self, plan: Plan, first: census.Rank, period: Int, bound: Int) {
  closed = ClosedOrbit { tuning: plan.tuning, start: census.state_at(first, plan.radius), period }
  if not @ranking.would_keep(Ornament { orbit: closed, score: bound }) { return }
  score = score_of(plan, closed)
  if score > 0 { @ranking.offer(Ornament { orbit: closed, score }) }
}

fn Judge.cutoff(self) -> Int { max(@ranking.cutoff(), 1) }

// The likeliest winners go first, so that they rule out most of the rest.
fn Judge.consider_all(edit self, plan: Plan, take seeds: List<Seed>) {
  seeds.retain(seed => seed.bound >= @cutoff())
  seeds.sort_by_int(seed => -seed.bound)
  for tied in seeds.chunks_by(seed => seed.bound) {
    if tied[0].bound < @cutoff() { break }
    pieces = tied.map(seed => Piece { start: seed.state, steps: seed.period })
    counts = census.count<i32>(plan.tuning, plan.radius, pieces)
    for index in List.filled_by(tied.size, index => index).sorted_by(index => counts[index].first) {
      @consider(plan, counts[index].first, tied[index].period, tied[index].bound)
    }
  }
}

fn bound_short(plan: Plan, edit seeds: [Seed]) {
  var strands = List<Strand>()
  for index, seed in seeds {
    strands.push(Strand { start: seed.state, steps: seed.period, orbit: i32(index) })
  }

  for index, bound in sketch.bounds(plan, strands) { seeds[index].bound = bound }
}

fn bound_long(plan: Plan, orbits: [Trace], cutoff: Int) -> List<Seed> {
  var seeds = List<Seed>(), strands = List<Strand>()
  for whole in orbits {
    if whole.steps > longest_trail or sketch.is_blur(plan, whole, cutoff) { continue }
    for piece in whole.pieces() {
      strands.push(Strand { start: piece.start, steps: i32(piece.steps), orbit: i32(seeds.size) })
    }

    seeds.push(seed_of(whole))
  }

  for index, bound in sketch.bounds(plan, strands) { seeds[index].bound = bound }
  seeds
}

// The short orbits set a cutoff, which the long ones then seldom reach.
fn Judge.decide(edit self, plan: Plan) {
  @seeds.sort_by_int(seed => -seed.period)
  @seeds.parallel_chunks(seeds_in_job, (_, edit part) => bound_short(plan, edit part))
  @consider_all(plan, replace(edit @seeds, []))

  (long, cutoff) = (replace(edit @long, []), @cutoff())
  @consider_all(
    plan,
    parallel.map(long.chunks(long_in_job).list(), part => bound_long(plan, part, cutoff)).flatten(),
  )

  // A score from only a part of an orbit isn't bounded by a sketch of the whole.
  for whole in long {
    if whole.steps <= longest_trail { continue }
    first = census.total(census.count<i32>(plan.tuning, plan.radius, whole.pieces())).first
    @consider(plan, first, whole.steps, Int.max_value())
  }
}

type Enough {}

// Any places that are left go to the first orbits of other periods, which all score 0.
pub fn Judge.finish(edit self, plan: Plan) -> List<Ornament> {
  @decide(plan)
  places = min(@periods.size, @ranking.top)
  if @ranking.best.size < places {
    _ = survey.survey(plan.tuning, plan.radius, plan.budget, (closed, _) => {
      @ranking.offer(Ornament { orbit: closed, score: 0 })
      if @ranking.best.size == places { fail Enough {} }
    }) catch Enough(_) {
      return @ranking.best
    }
  }

  @ranking.best
}
