// Surveys several tunings on all cores, and picks the best ornaments.
import parallel
import ./lace
import ./lens { Lens }
import ./orbit { Budget, ClosedOrbit, UnresolvedOrbit }
import ./oscillator { Pull, Tuning }
import ./ranking { Ornament, Ranking }
import ./survey { Tally }
import ./sweep
import ./tracer { Plan }
import ./window { Radius, area }

// The tunings to search if the user names none. Strong pulls turn a state by a large angle in each
// step, and the ornaments appear where that is close to a simple fraction of a turn.
pub fn catalog() -> List<Tuning> {
  var pulls: List<Pull> = [Pull { shift: 0 }, Pull { shift: 1 }, Pull { shift: 2 }]
  pulls.push(Pull { shift: 0, trim: :plus(1) })
  for shift in 0..=1 {
    for finer in shift + 2..=6 {
      pulls.push(Pull { shift, trim: :plus(finer) })
      pulls.push(Pull { shift, trim: :minus(finer) })
    }
  }

  // Swapping the two pulls gives much the same shapes, so each pair is listed once.
  var tunings = List<Tuning>()
  for index, on_x in pulls {
    for on_y in pulls[index..] { tunings.push(Tuning { on_x, on_y }) }
  }

  tunings
}

pub data Findings { tunings: Size, tally: Tally, best: List<Ornament> }

// Each period and reason that a report would show is what plain stepping finds.
pub spec fn Findings.is_true(self, budget: Int) -> Bool {
  @tally.has_true_examples(budget) and every ornament in @best { ornament.orbit.is_true(budget) }
}

// As many starts were found to be closed or unresolved as there are.
pub spec fn Findings.has_starts(self, count: Int) -> Bool {
  @tally.closed_starts + @tally.unresolved_starts == count
}

// An orbit whose period or reason a report would show.
type Example = closed(ClosedOrbit) | unresolved(UnresolvedOrbit)

fn Example.agrees_with_stepping(self, budget: Budget) -> Bool {
  match self {
    :closed(one) => orbit.fate_of(one.tuning, one.start, budget) == :closed(one.period)
    :unresolved(one) =>
      one.fate is not :closed(_) and orbit.fate_of(one.tuning, one.start, budget) == one.fate
  }
}

// Follows each start that a report would show, on all cores.
fn Findings.agrees_with_stepping(self, budget: Budget) -> Bool {
  claim if result { @is_true(budget) }

  var examples = @best.map(ornament => Example.closed(ornament.orbit))
  if @tally.longest is some(longest) { examples.push(:closed(longest)) }
  if @tally.first_unresolved is some(first) { examples.push(:unresolved(first)) }
  parallel.map(examples, one => one.agrees_with_stepping(budget)).all(agrees => agrees)
}

// A sweep follows every orbit to its end or far out of the window, which would waste a small
// budget. A small window is over before the lanes fill.
const least_swept_budget = 1 << 14
const least_swept_radius = 16

// Each ring has a bitmap of the whole section, so a section with more states is left in one.
const most_shared_states = 1 << 26

pub fn survey_one(tuning: Tuning, radius: Radius, budget: Budget, top: Size) -> Findings {
  claim result.is_true(budget), result.has_starts(area(radius))

  lens = Lens(tuning)
  var ranking = Ranking(top)
  tally = survey.survey(tuning, radius, budget, (closed, trail) => {
    ranking.offer(Ornament { orbit: closed, score: lace.score(lens, trail) })
  })

  Findings { tunings: 1, tally, best: ranking.best }
}

type Method = plain | swept(rings: Size)

fn hunt_one(tuning: Tuning, radius: Radius, budget: Budget, top: Size, method: Method) -> Findings {
  claim if method is :plain { result.is_true(budget) }
  claim result.has_starts(area(radius))

  if method is :swept(rings) {
    plan = Plan(tuning, radius, budget)
    shares = if plan.section.size() <= most_shared_states { rings } else { 1 }
    side = 2 * radius + 1

    // A sweep counts the starts that it comes to. That its strip catches them all rests on floats.
    if sweep.sweep(plan, top, shares) is some((tally, best)) and tally.starts() == side * side {
      return Findings { tunings: 1, tally, best }
    }
  }

  survey_one(tuning, radius, budget, top)
}

// One tuning's ornaments look alike, so every tuning's best comes before any tuning's second best.
fn combined(found: [Findings], top: Size) -> Findings {
  claim result.has_starts(found.sum(one => one.tally.closed_starts + one.tally.unresolved_starts))
  claim every budget: Int {
    if (every one in found { one.is_true(budget) }) { result.is_true(budget) }
  }

  var tally = Tally {}, placed = List<(Int, Ornament)>()
  for one in found {
    invariant every budget: Int {
      if (every each in found { each.is_true(budget) }) {
        tally.has_true_examples(budget) and every pair in placed { pair.1.orbit.is_true(budget) }
      }
    }

    tally.add(one.tally)
    for place, ornament in one.best { placed.push((place, ornament)) }
  }

  placed.sort_by(((place, ornament)) => (place, -ornament.score))
  Findings { tunings: found.size, tally, best: placed.first_items(top).map(pair => pair.1) }
}

fn search(
  tunings: [Tuning],
  radius: Radius,
  budget: Budget,
  top: Size,
  method: Method,
) -> Findings {
  require tunings.size > 0
  claim if method is :plain { result.is_true(budget) }
  claim result.has_starts(tunings.size * area(radius))

  // Each tuning ranks only its share of the places, unless another can't fill its own.
  share = top.ceil_div(tunings.size)
  var found = parallel.map(tunings, tuning => hunt_one(tuning, radius, budget, share, method))
  if share < top and found.sum(one => one.best.size) < top {
    found.parallel_each((index, edit one) => {
      invariant every each in found { each.has_starts(area(radius)) }
      invariant if method is :plain {
        every each in found { each.is_true(budget) }
      }

      if one.best.size == share { one = hunt_one(tunings[index], radius, budget, top, method) }
    })
  }

  combined(found, top)
}

// Enough jobs to keep a few cores busy to the end.
const least_jobs = 8

// A sweep isn't proved, so what it would show is stepped again. The plain survey is, and takes over
// if they disagree.
pub fn hunt(tunings: [Tuning], radius: Radius, budget: Budget, top: Size) -> Findings {
  require tunings.size > 0
  claim result.is_true(budget), result.has_starts(tunings.size * area(radius))

  if budget >= least_swept_budget and radius >= least_swept_radius {
    swept = search(tunings, radius, budget, top, :swept(least_jobs.ceil_div(tunings.size)))
    if swept.agrees_with_stepping(budget) { return swept }
  }

  search(tunings, radius, budget, top, :plain)
}
