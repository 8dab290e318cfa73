// Picks a sweep's best ornaments, and scores as few orbits as it can.
import parallel
import ./census
import ./lace
import ./orbit { ClosedOrbit }
import ./oscillator { State }
import ./ranking { Ornament, Ranking }
import ./sketch { Strand }
import ./survey { longest_trail }
import ./trace { Piece, Trace }
import ./tracer { Plan }
import ./window { row_order }

// A closed orbit, by any of its states.
data Seed { state: State, period: i32, bound: i32 = 0 }

pub type Judge {
  ranking: Ranking,  // It has only scores above 0, until the end.

  // The periods that were seen, up to as many as there are places, each with some of its orbits.
  periods: Map<Int, List<State>> = Map(),

  short: List<Seed> = [],  // These have no bounds yet.
  bounded: List<List<Seed>> = [],
  long: List<Trace> = [],
}

// A period with this many orbits is common, and no more of them are kept.
const common = 1024

// Short orbits are sketched when there are this many, which is enough to fill batches evenly.
const most_short = 4096

// To bound memory, the orbits that are waiting are judged when there are this many.
const most_waiting = 1 << 16

// An orbit of this many ticks has enough stops to be sampled from.
const least_long_ticks = 4

// How many orbits a core takes at a time.
const short_in_job = 512
const long_in_job = 128

// How many contenders are scored together.
const heat_size = 8

pub fn Judge.new(top: Size) -> Judge { Judge { ranking: Ranking(top) } }

fn seed_of(closed: Trace) -> Seed { Seed { state: closed.start, period: i32(closed.steps) } }

// Takes a closed orbit that passes through the window. Most are plain rings, which score 0.
pub inline fn Judge.enter(edit self, plan: Plan, take closed: Trace) {
  if @periods.size < @ranking.top {
    edit states = @periods.get_or_insert(closed.steps, [])
    if states.size < common { states.push(closed.start) }
  }

  // A score comes from only a part of a very long orbit, which may be its innermost.
  extent = plan.extent_of(closed)
  least_outer = if closed.steps > longest_trail {
    extent.inner
  } else {
    extent.outer - extent.slack
  }

  if lace.is_thin(extent.outer - extent.inner, least_outer) { return }

  if closed.steps < least_long_ticks * plan.tick_steps {
    @short.push(seed_of(closed))
    if @short.size < most_short { return }
    @bound_short(plan)
  } else {
    @long.push(closed)
  }

  if @bounded.sum(seeds => seeds.size) + @long.size >= most_waiting { @decide(plan) }
}

pub fn Judge.merge(edit self, take other: Judge) {
  for ornament in other.ranking.best { @ranking.offer(ornament) }
  for period, states in other.periods { @periods.get_or_insert(period, []).extend(states) }
  @short.append(take other.short)
  @bounded.append(take other.bounded)
  @long.append(take other.long)
}

fn score_of(plan: Plan, closed: ClosedOrbit) -> Int {
  var trail = List<State>()
  _ = orbit.follow(
    plan.tuning,
    closed.start,
    min(closed.period, longest_trail),
    state => trail.push(state),
  )
  lace.score(plan.lens, trail)
}

fn Judge.cutoff(self) -> Int { max(@ranking.cutoff(), 1) }

fn orbit_from(plan: Plan, count: census.Count, period: Int) -> ClosedOrbit {
  ClosedOrbit { tuning: plan.tuning, start: census.state_at(count.first, plan.radius), period }
}

fn Judge.score_all(edit self, plan: Plan, orbits: [ClosedOrbit]) {
  for index, score in parallel.map(orbits, closed => score_of(plan, closed)) {
    if score > 0 { @ranking.offer(Ornament { orbit: orbits[index], score }) }
  }
}

// Scores those of some orbits that would get a place if they reached their common bound.
fn Judge.score_tied(edit self, plan: Plan, tied: [Seed], bound: Int) {
  var orbits = parallel
    .map(tied.chunks(short_in_job).list(), seeds => {
      pieces = seeds.map(seed => Piece { start: seed.state, steps: seed.period })
      counts = census.count<i32>(plan.tuning, plan.radius, pieces)
      List.filled_by(seeds.size, index => orbit_from(plan, counts[index], seeds[index].period))
    })
    .flatten()

  orbits.sort_by(closed => row_order(closed.start))
  var heat = List<ClosedOrbit>()
  for closed in orbits {
    if @ranking.would_keep(Ornament { orbit: closed, score: bound }) { heat.push(closed) }
    if heat.size == heat_size { @score_all(plan, replace(edit heat, [])) }
  }

  @score_all(plan, heat)
}

// The highest bounds go first, so that they rule out most of the rest.
fn Judge.score_bounded(edit self, plan: Plan) {
  var lists = replace(edit @bounded, [])
  loop {
    bound = lists.filter_map(seeds => seeds.max_by(seed => seed.bound)?.bound).max() else return
    if bound < @cutoff() { return }
    @score_tied(plan, lists.flat_map(seeds => seeds.filter(seed => seed.bound == bound)), bound)
    cutoff = @cutoff()
    for edit seeds in lists { seeds.retain(seed => cutoff <= seed.bound < bound) }
  }
}

pub fn Judge.bound_short(edit self, plan: Plan) {
  @short.sort_by_int(seed => -seed.period)
  @short.parallel_chunks(short_in_job, (_, edit seeds) => {
    strands = List.filled_by(seeds.size, index => {
      Strand { start: seeds[index].state, steps: seeds[index].period, orbit: i32(index) }
    })

    for index, bound in sketch.bounds(plan, strands) { seeds[index].bound = bound }
  })

  cutoff = @cutoff()
  @short.retain(seed => seed.bound >= cutoff)
  if not @short.is_empty() { @bounded.push(copy @short[..]) }
  @short.clear()
}

fn bound_long(plan: Plan, orbits: [Trace], cutoff: Int) -> List<Seed> {
  var seeds = List<Seed>(), strands = List<Strand>()
  for whole in orbits {
    if whole.steps > longest_trail or sketch.is_blur(plan, whole, cutoff) { continue }
    for piece in whole.pieces() {
      strands.push(Strand { start: piece.start, steps: i32(piece.steps), orbit: i32(seeds.size) })
    }

    seeds.push(seed_of(whole))
  }

  for index, bound in sketch.bounds(plan, strands) { seeds[index].bound = bound }
  seeds
}

// The short orbits set a cutoff, which the long ones then seldom reach.
fn Judge.decide(edit self, plan: Plan) {
  @bound_short(plan)
  @score_bounded(plan)

  (long, cutoff) = (replace(edit @long, []), @cutoff())
  jobs = long.chunks(long_in_job).list()
  @bounded = parallel.map(jobs, part => bound_long(plan, part, cutoff))
  @score_bounded(plan)

  // A score from only a part of an orbit isn't bounded by a sketch of the whole.
  for whole in long {
    if whole.steps <= longest_trail { continue }
    counts = census.count<i32>(plan.tuning, plan.radius, whole.pieces())
    @score_all(plan, [orbit_from(plan, census.total(counts), whole.steps)])
  }
}

type Enough {}

// If there were fewer periods than places, all the orbits of the rare ones are at hand.
fn Judge.offer_rare_periods(edit self, plan: Plan) {
  if @periods.size >= @ranking.top { return }
  for period, states in @periods {
    if states.size >= common or @ranking.best.any(kept => kept.orbit.period == period) { continue }
    counts = census.count<i32>(plan.tuning, plan.radius, states.map(start => Piece {
      start,
      steps: period,
    }))

    @ranking.offer(Ornament { orbit: orbit_from(plan, census.total(counts), period), score: 0 })
  }
}

// Any places that are left go to the first orbits of other periods, which all score 0. The plain
// survey soon comes to one of a common period.
pub fn Judge.finish(edit self, plan: Plan) -> List<Ornament> {
  @decide(plan)
  @offer_rare_periods(plan)
  places = min(@periods.size, @ranking.top)
  if @ranking.best.size < places {
    _ = survey.survey(plan.tuning, plan.radius, plan.budget, (closed, _) => {
      @ranking.offer(Ornament { orbit: closed, score: 0 })
      if @ranking.best.size == places { fail Enough {} }
    }) catch Enough(_) {
      return @ranking.best
    }
  }

  @ranking.best
}
