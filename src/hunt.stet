// Surveys several tunings on all cores, and picks the best ornaments.
import parallel
import ./lace
import ./lens { Lens }
import ./orbit { Budget }
import ./oscillator { Pull, Tuning }
import ./survey { ClosedOrbit, Tally }
import ./window { Radius }

// The tunings to search if the user names none. Strong pulls turn a state by a large angle in each
// step, and the ornaments appear where that is close to a simple fraction of a turn.
pub fn catalog() -> List<Tuning> {
  var pulls: List<Pull> = [Pull { shift: 0 }, Pull { shift: 1 }, Pull { shift: 2 }]
  pulls.push(Pull { shift: 0, trim: :plus(1) })
  for shift in 0..=1 {
    for finer in shift + 2..=6 {
      pulls.push(Pull { shift, trim: :plus(finer) })
      pulls.push(Pull { shift, trim: :minus(finer) })
    }
  }

  // Swapping the two pulls gives much the same shapes, so each pair is listed once.
  var tunings = List<Tuning>()
  for index, on_x in pulls {
    for on_y in pulls[index..] { tunings.push(Tuning { on_x, on_y }) }
  }

  tunings
}

pub data Ornament { orbit: ClosedOrbit, score: Int }
pub data Findings { tunings: Size, tally: Tally, best: List<Ornament> }

// Keeps the highest scores in order, and the earlier of two that tie. Many orbits have a mirror
// image, so only one ornament of each period is kept.
fn offer(edit best: List<Ornament>, ornament: Ornament, top: Size) {
  if best.size == top and not (best.last() is some(last) and last.score < ornament.score) { return }
  if best.find_where(kept => kept.orbit.period == ornament.orbit.period) is some(twin) {
    if best[twin].score >= ornament.score { return }
    _ = best.remove(twin)
  }

  best.insert(best.partition_point(kept => kept.score >= ornament.score), ornament)
  best.truncate(top)
}

fn hunt_one(tuning: Tuning, radius: Radius, budget: Budget, top: Size) -> Findings {
  lens = Lens(tuning)
  var best = List<Ornament>()
  tally = survey.survey(tuning, radius, budget, (orbit, trail) => {
    offer(edit best, Ornament { orbit, score: lace.score(lens, trail) }, top)
  })

  Findings { tunings: 1, tally, best }
}

// One tuning's ornaments look alike, so every tuning's best comes before any tuning's second best.
pub fn hunt(tunings: [Tuning], radius: Radius, budget: Budget, top: Size) -> Findings {
  var tally = Tally {}, placed = List<(Int, Ornament)>()
  for one in parallel.map(tunings, tuning => hunt_one(tuning, radius, budget, top)) {
    tally.add(one.tally)
    for place, ornament in one.best { placed.push((place, ornament)) }
  }

  placed.sort_by(((place, ornament)) => (place, -ornament.score))
  Findings { tunings: tunings.size, tally, best: placed.first_items(top).map(pair => pair.1) }
}

// Ends with the command that draws the ornament by itself.
pub fn Ornament.caption(self, rank: Int) -> Text {
  "{rank}. score {@score}, period {@orbit.period}: orbit {@orbit.start} -s {@orbit.tuning}"
}

pub fn Findings.summary(self) -> Text {
  starts = @tally.closed_starts + @tally.unresolved_starts
  var text = """
    tunings            {@tunings.with_commas()}
    starting points    {starts.with_commas()}
    steps              {@tally.steps.with_commas()}
    closed orbits      {@tally.closed_orbits.with_commas()}
    longest period     {@tally.longest_period.with_commas()}
    unresolved starts  {@tally.unresolved_starts.with_commas()}
    """
  if @tally.first_unresolved is some(first) {
    text.add("\n  such as orbit {first.start} -s {first.tuning} ({first.fate})")
  }

  text
}
