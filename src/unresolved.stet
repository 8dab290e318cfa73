// Works out what the plain survey would report for an orbit that outruns the budget.
//
// That survey starts from the first unvisited state in the window's rows, and walks until the
// budget is spent or it meets the start of an earlier walk. Its steps thus depend on the order of
// the orbit's states. The census of each piece says which piece the next walk starts in.
import ./census { Count, Rank, no_rank }
import ./lanes { Word }
import ./oscillator { State, Tuning }
import ./survey { Tally, UnresolvedOrbit }
import ./trace { Piece, Trace }
import ./tracer { Plan }
import ./window { Radius }

// Times count steps from the start of the first piece.
type Timeline {
  tuning: Tuning,
  radius: Radius,
  pieces: List<Piece> = [],
  counts: List<Count> = [],
  times: List<Int> = [],  // When each piece begins.
}

type Visit { rank: Rank, time: Int }

// The pieces that overlap a span of time.
fn Timeline.between(self, from: Int, to: Int) -> (Int, Int) {
  (@times.partition_point(time => time <= from) - 1, @times.partition_point(time => time < to))
}

// Steps through one piece, and shows those of its states in a span that are in the window.
fn Timeline.replay(self, index: Int, from: Int, to: Int, see: fn(Visit)) {
  if @counts[index].inside == 0 { return }
  var state = @pieces[index].start
  for time in @times[index]..min(to, @times[index] + @pieces[index].steps) {
    if time >= from and census.rank_of(state, @radius) is some(rank) { see(Visit { rank, time }) }
    state = @tuning.step(state) else panic("a trace stays in range")
  }
}

fn Timeline.earliest(self, from: Int, to: Int) -> Int? {
  (begin, end) = @between(from, to)
  var earliest: Int? = none
  for index in begin..end {
    @replay(index, from, to, visit => { earliest = earliest else visit.time })
    if earliest is not none { break }
  }

  earliest
}

// The span's state that's first in the window's rows. Only its two outer pieces can be cut short.
fn Timeline.first_ranked(self, from: Int, to: Int) -> Visit {
  (begin, end) = @between(from, to)
  var best = Visit { rank: no_rank, time: from }
  middle = if end - begin > 2 {
    @counts[begin + 1..end - 1].find_min_by(one => one.first)
  } else {
    none
  }

  for index in [begin + 1 + (middle else -1), begin, end - 1] {
    if @counts[index].first >= best.rank { continue }
    @replay(index, from, to, visit => if visit.rank < best.rank { best = visit })
  }

  best
}

// The steps of all the walks that start in a span. An earlier walk started at its end.
fn Timeline.steps_walked(self, from: Int, to: Int, budget: Int) -> Int {
  var steps = 0, spans: List<(Int, Int)> = [(from, to)]
  while spans.pop() is some((begin, end)) {
    earliest = @earliest(begin, end) else continue
    if end - earliest <= budget {  // In whatever order they start, the walks all meet.
      steps += end - earliest
      continue
    }

    start = @first_ranked(earliest, end).time
    steps += min(budget, end - start)
    if start > earliest { spans.push((earliest, start)) }
    if end - start > budget { spans.push((start + budget, end)) }
  }

  steps
}

// A chain's first states in the window can come before its first mark.
fn lead_in(plan: Plan, start: State) -> Piece {
  var state = start
  for _ in 0..plan.section.lag {
    state = plan.tuning.step_back(state) else panic("the tracer leaves room for a lag")
  }

  Piece { start: state, steps: plan.section.lag }
}

// The trace is a whole orbit: a cycle that's longer than the budget, or a chain with open ends.
fn tally_of(plan: Plan, whole: Trace, pieces: [Piece], counts: [Count]) -> Tally {
  total = census.total(counts)
  if total.inside == 0 { return Tally {} }

  // Walks can go round the end of a cycle, so it's laid out twice.
  var line = Timeline { tuning: plan.tuning, radius: plan.radius }, length = 0
  for _ in 0..(if whole.is_closed() { 2 } else { 1 }) {
    line.pieces.extend(pieces)
    line.counts.extend(counts)
    for piece in pieces {
      line.times.push(length)
      length += piece.steps
    }
  }

  steps = if whole.is_closed() {
    start = line.first_ranked(0, whole.steps).time
    line.steps_walked(start, start + whole.steps, plan.budget)
  } else {
    line.steps_walked(0, length + plan.budget, plan.budget)
  }

  first = UnresolvedOrbit {
    tuning: plan.tuning,
    start: census.state_at(total.first, plan.radius),
    fate: :over_budget(plan.budget),
  }

  Tally { unresolved_starts: total.inside, steps, first_unresolved: first }
}

pub fn tally<T: Word>(plan: Plan, orbits: [Trace]) -> Tally {
  var pieces = List<Piece>(), bounds: List<Int> = [0]
  for whole in orbits {
    if not whole.is_closed() { pieces.push(lead_in(plan, whole.start)) }
    whole.add_pieces(edit pieces)
    bounds.push(pieces.size)
  }

  counts = census.count<T>(plan.tuning, plan.radius, pieces)
  var sum = Tally {}
  for index, whole in orbits {
    (begin, end) = (bounds[index], bounds[index + 1])
    one = tally_of(plan, whole, pieces[begin..end], counts[begin..end])
    firsts = [sum.first_unresolved, one.first_unresolved].filter_map(first => first)
    sum.add(one)
    sum.first_unresolved = firsts.min_by(first => (first.start.y, first.start.x))
  }

  sum
}
