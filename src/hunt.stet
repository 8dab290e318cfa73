// Surveys several tunings on all cores, and picks the best ornaments.
import parallel
import ./lace
import ./lens { Lens }
import ./orbit { Budget }
import ./oscillator { Pull, Tuning }
import ./ranking { Ornament, Ranking }
import ./survey { Tally }
import ./sweep
import ./tracer { Plan }
import ./window { Radius }

// The tunings to search if the user names none. Strong pulls turn a state by a large angle in each
// step, and the ornaments appear where that is close to a simple fraction of a turn.
pub fn catalog() -> List<Tuning> {
  var pulls: List<Pull> = [Pull { shift: 0 }, Pull { shift: 1 }, Pull { shift: 2 }]
  pulls.push(Pull { shift: 0, trim: :plus(1) })
  for shift in 0..=1 {
    for finer in shift + 2..=6 {
      pulls.push(Pull { shift, trim: :plus(finer) })
      pulls.push(Pull { shift, trim: :minus(finer) })
    }
  }

  // Swapping the two pulls gives much the same shapes, so each pair is listed once.
  var tunings = List<Tuning>()
  for index, on_x in pulls {
    for on_y in pulls[index..] { tunings.push(Tuning { on_x, on_y }) }
  }

  tunings
}

pub data Findings { tunings: Size, tally: Tally, best: List<Ornament> }

// A sweep follows every orbit to its end or far out of the window, which would waste a small
// budget. A small window is over before the lanes fill.
const least_swept_budget = 1 << 14
const least_swept_radius = 16

// Each ring has a bitmap of the whole section, so a section with more states is left in one.
const most_shared_states = 1 << 26

pub fn survey_one(tuning: Tuning, radius: Radius, budget: Budget, top: Size) -> Findings {
  lens = Lens(tuning)
  var ranking = Ranking(top)
  tally = survey.survey(tuning, radius, budget, (orbit, trail) => {
    ranking.offer(Ornament { orbit, score: lace.score(lens, trail) })
  })

  Findings { tunings: 1, tally, best: ranking.best }
}

fn hunt_one(tuning: Tuning, radius: Radius, budget: Budget, top: Size, rings: Size) -> Findings {
  if budget >= least_swept_budget and radius >= least_swept_radius {
    plan = Plan(tuning, radius, budget)
    shares = if plan.section.size() <= most_shared_states { rings } else { 1 }
    if sweep.sweep(plan, top, shares) is some((tally, best)) {
      return Findings { tunings: 1, tally, best }
    }
  }

  survey_one(tuning, radius, budget, top)
}

// Enough jobs to keep a few cores busy to the end.
const least_jobs = 8

// One tuning's ornaments look alike, so every tuning's best comes before any tuning's second best.
pub fn hunt(tunings: [Tuning], radius: Radius, budget: Budget, top: Size) -> Findings {
  require tunings.size > 0

  // Each tuning ranks only its share of the places, unless another can't fill its own.
  rings = least_jobs.ceil_div(tunings.size)
  share = top.ceil_div(tunings.size)
  var found = parallel.map(tunings, tuning => hunt_one(tuning, radius, budget, share, rings))
  if share < top and found.sum(one => one.best.size) < top {
    found.parallel_each((index, edit one) => {
      if one.best.size == share { one = hunt_one(tunings[index], radius, budget, top, rings) }
    })
  }

  var tally = Tally {}, placed = List<(Int, Ornament)>()
  for one in found {
    tally.add(one.tally)
    for place, ornament in one.best { placed.push((place, ornament)) }
  }

  placed.sort_by(((place, ornament)) => (place, -ornament.score))
  Findings { tunings: tunings.size, tally, best: placed.first_items(top).map(pair => pair.1) }
}

pub fn Findings.summary(self) -> Text {
  starts = @tally.closed_starts + @tally.unresolved_starts
  var text = """
    tunings            {@tunings.with_commas()}
    starting points    {starts.with_commas()}
    steps              {@tally.steps.with_commas()}
    closed orbits      {@tally.closed_orbits.with_commas()}
    longest period     {@tally.longest_period.with_commas()}
    unresolved starts  {@tally.unresolved_starts.with_commas()}
    """
  if @tally.first_unresolved is some(first) {
    text.add("\n  such as orbit {first.start} -s {first.tuning} ({first.fate})")
  }

  text
}
