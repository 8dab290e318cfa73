// Picks a sweep's best ornaments, and scores as few orbits as it can.
import ./census
import ./lace
import ./orbit
import ./oscillator { State }
import ./ranking { Ornament, Ranking }
import ./survey { ClosedOrbit, longest_trail }
import ./trace { Piece, Trace }
import ./tracer { Plan }

pub type Judge {
  ranking: Ranking,           // It has only scores above 0, until the end.
  periods: Set<Int> = Set(),  // Those seen, up to as many as there are places.
  waiting: List<Trace> = [],
}

const most_waiting = 1 << 16

pub fn Judge.new(top: Size) -> Judge { Judge { ranking: Ranking(top) } }

// Takes a closed orbit that passes through the window. Most are plain rings, which score 0.
pub inline fn Judge.enter(edit self, plan: Plan, take closed: Trace) {
  if @periods.size < @ranking.top { @periods.add(closed.steps) }

  // A score comes from only a part of a very long orbit, which may be its innermost.
  extent = plan.extent_of(closed)
  least_outer = if closed.steps > longest_trail {
    extent.inner
  } else {
    extent.outer - extent.slack
  }

  if lace.is_thin(extent.outer - extent.inner, least_outer) { return }

  @waiting.push(closed)
  if @waiting.size >= most_waiting { @decide(plan) }
}

pub fn Judge.merge(edit self, take other: Judge) {
  for ornament in other.ranking.best { @ranking.offer(ornament) }
  @periods.add_all(other.periods)
  @waiting.append(take other.waiting)
}

fn score_of(plan: Plan, closed: ClosedOrbit) -> Int {
  var trail = List<State>()
  _ = orbit.follow(
    plan.tuning,
    closed.start,
    min(closed.period, longest_trail),
    state => trail.push(state),
  )
  lace.score(plan.lens, trail)
}

fn Judge.decide(edit self, plan: Plan) {
  for whole in take replace(edit @waiting, []) {
    var pieces = List<Piece>()
    whole.add_pieces(edit pieces)
    first = census.total(census.count(plan.tuning, plan.radius, pieces)).first
    closed = ClosedOrbit {
      tuning: plan.tuning,
      start: census.state_at(first, plan.radius),
      period: whole.steps,
    }

    score = score_of(plan, closed)
    if score > 0 { @ranking.offer(Ornament { orbit: closed, score }) }
  }
}

type Enough {}

// Any places that are left go to the first orbits of other periods, which all score 0.
pub fn Judge.finish(edit self, plan: Plan) -> List<Ornament> {
  @decide(plan)
  places = min(@periods.size, @ranking.top)
  if @ranking.best.size < places {
    _ = survey.survey(plan.tuning, plan.radius, plan.budget, (closed, _) => {
      @ranking.offer(Ornament { orbit: closed, score: 0 })
      if @ranking.best.size == places { fail Enough {} }
    }) catch Enough(_) {
      return @ranking.best
    }
  }

  @ranking.best
}
