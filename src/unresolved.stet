// Works out what the plain survey would report for an orbit that outruns the budget.
//
// That survey starts from the first unvisited state in the window's rows, and walks until the
// budget is spent or it meets the start of an earlier walk. Its steps thus depend on the order of
// the orbit's states. The census of each piece says which piece the next walk starts in.
import parallel
import ./census { Count, Rank, no_rank }
import ./lanes { Word }
import ./orbit { UnresolvedOrbit }
import ./oscillator { State, Tuning }
import ./survey { Tally }
import ./trace { Piece, Trace }
import ./tracer { Plan, TooFar }
import ./window { Radius }

// Times count steps from the start of the first piece.
type Timeline {
  tuning: Tuning,
  radius: Radius,
  pieces: List<Piece> = [],
  counts: List<Count> = [],
  times: List<Int> = [],  // When each piece begins.

  // A tournament for the first rank. Piece n is at pieces.size + n, and item n beat item 2n or
  // 2n + 1.
  winners: List<u32> = [],

  replays: Map<Int, List<Visit>> = Map(),  // The visits of the pieces that were stepped lately.
  replayed: Size = 0,
}

// A state in the window. Its step counts from the start of its piece.
type Visit { rank: Rank, step: i32 }

const most_replayed = 1 << 16

// The pieces that overlap a span of time.
fn Timeline.between(self, from: Int, to: Int) -> (Int, Int) {
  (@times.partition_point(time => time <= from) - 1, @times.partition_point(time => time < to))
}

fn Timeline.winner(self, one: u32, other: u32) -> u32 {
  if @counts[other].first < @counts[one].first { other } else { one }
}

fn Timeline.hold_tournament(edit self) {
  count = @pieces.size
  @winners = List.filled_by(2 * count, index => u32(max(index - count, 0)))
  for index in reverse 1..count {
    @winners[index] = @winner(@winners[2 * index], @winners[2 * index + 1])
  }
}

// Of a range of pieces, the one with the first rank.
fn Timeline.first_piece(self, begin: Int, end: Int) -> Int? {
  if begin >= end { return none }
  var best = u32(begin), low = @pieces.size + begin, high = @pieces.size + end
  while low < high {
    if low % 2 == 1 { best = @winner(best, @winners[low]) }
    if high % 2 == 1 { best = @winner(best, @winners[high - 1]) }
    (low, high) = ((low + 1) / 2, high / 2)
  }

  Int(best)
}

fn Timeline.replay(self, piece: Piece) -> List<Visit> {
  var visits = List<Visit>(), state = piece.start
  for step in 0..piece.steps {
    if census.rank_of(state, @radius) is some(rank) { visits.push(Visit { rank, step: i32(step) }) }
    state = @tuning.step(state) else panic("a trace stays in range")
  }

  visits
}

// A piece's visits in a span of time. Many walks can start in one piece, so they're remembered.
fn Timeline.visits(edit self, index: Int, from: Int, to: Int) -> edit [Visit] {
  if not @replays.has(index) {
    if @replayed > most_replayed { (@replays, @replayed) = (Map(), 0) }
    @replays[index] = @replay(@pieces[index])
    @replayed += @counts[index].inside
  }

  began = @times[index]
  edit all = @replays[index]
  (first, end) = (
    all.partition_point(visit => began + visit.step < from),
    all.partition_point(visit => began + visit.step < to),
  )
  all[first..end]
}

fn Timeline.earliest(edit self, from: Int, to: Int) -> Int? {
  (begin, end) = @between(from, to)
  for index in begin..end {
    if @counts[index].inside == 0 { continue }
    step = @visits(index, from, to).first()?.step else continue
    return @times[index] + step
  }

  none
}

// When the span's first state in the window's rows comes. Only its outer pieces can be cut short.
fn Timeline.first_ranked(edit self, from: Int, to: Int) -> Int {
  (begin, end) = @between(from, to)
  var best = no_rank, time = from
  for index in [@first_piece(begin + 1, end - 1) else begin, begin, end - 1] {
    if @counts[index].first >= best { continue }
    visit = copy @visits(index, from, to).min_by(one => one.rank) else continue
    if visit.rank < best { (best, time) = (visit.rank, @times[index] + visit.step) }
  }

  time
}

// The steps of all the walks that start in a span. An earlier walk started at its end.
fn Timeline.steps_walked(edit self, from: Int, to: Int, budget: Int) -> Int {
  var steps = 0, spans: List<(Int, Int)> = [(from, to)]
  while spans.pop() is some((begin, end)) {
    earliest = @earliest(begin, end) else continue
    if end - earliest <= budget {  // In whatever order they start, the walks all meet.
      steps += end - earliest
      continue
    }

    start = @first_ranked(earliest, end)
    steps += min(budget, end - start)
    if start > earliest { spans.push((earliest, start)) }
    if end - start > budget { spans.push((start + budget, end)) }
  }

  steps
}

// A chain's first states in the window can come before its first mark. No fence has covered them.
fn lead_in<T: Word>(plan: Plan, start: State) -> Piece {
  var state = start
  for _ in 0..plan.section.lag {
    state = plan.tuning.step_back(state) else fail TooFar {}
    if max(Int(state.x).abs(), Int(state.y).abs()) > T.largest() { fail TooFar {} }
  }

  Piece { start: state, steps: plan.section.lag }
}

// The trace is a whole orbit: a cycle that's longer than the budget, or a chain with open ends.
fn steps_spent_on(plan: Plan, whole: Trace, pieces: [Piece], counts: [Count]) -> Int {
  if census.total(counts).inside == 0 { return 0 }

  // Walks can go round the end of a cycle, so it's laid out twice.
  var line = Timeline { tuning: plan.tuning, radius: plan.radius }, length = 0
  for _ in 0..(if whole.is_closed() { 2 } else { 1 }) {
    line.pieces.extend(pieces)
    line.counts.extend(counts)
    for piece in pieces {
      line.times.push(length)
      length += piece.steps
    }
  }

  line.hold_tournament()
  if whole.is_closed() {
    start = line.first_ranked(0, whole.steps)
    line.steps_walked(start, start + whole.steps, plan.budget)
  } else {
    line.steps_walked(0, length + plan.budget, plan.budget)
  }
}

pub fn tally<T: Word>(plan: Plan, orbits: [Trace]) -> Tally {
  var pieces = List<Piece>(), bounds: List<Int> = [0]
  for whole in orbits {
    if not whole.is_closed() { pieces.push(lead_in<T>(plan, whole.start)) }
    whole.add_pieces(edit pieces)
    bounds.push(pieces.size)
  }

  counts = census.count<T>(plan.tuning, plan.radius, pieces)
  total = census.total(counts)
  if total.inside == 0 { return Tally {} }

  steps = parallel.filled_by(orbits.size, index => {
    (begin, end) = (bounds[index], bounds[index + 1])
    steps_spent_on(plan, orbits[index], pieces[begin..end], counts[begin..end])
  })

  first = UnresolvedOrbit {
    tuning: plan.tuning,
    start: census.state_at(total.first, plan.radius),
    fate: :over_budget(plan.budget),
  }

  Tally { unresolved_starts: total.inside, steps: steps.sum(), first_unresolved: first }
}
