// Surveys several tunings on all cores, and reports on them together.
import parallel
import ./orbit { Budget }
import ./oscillator { Pull, Tuning }
import ./survey { Tally }
import ./window { Radius }

// The tunings to search if the user names none. Strong pulls turn a state by a large angle in each
// step, and the ornaments appear where that is close to a simple fraction of a turn.
pub fn catalog() -> List<Tuning> {
  var pulls: List<Pull> = [Pull { shift: 0 }, Pull { shift: 1 }, Pull { shift: 2 }]
  pulls.push(Pull { shift: 0, trim: :plus(1) })
  for shift in 0..=1 {
    for finer in shift + 2..=6 {
      pulls.push(Pull { shift, trim: :plus(finer) })
      pulls.push(Pull { shift, trim: :minus(finer) })
    }
  }

  // Swapping the two pulls gives much the same shapes, so each pair is listed once.
  var tunings = List<Tuning>()
  for index, on_x in pulls {
    for on_y in pulls[index..] { tunings.push(Tuning { on_x, on_y }) }
  }

  tunings
}

pub data Findings { tunings: Size, tally: Tally }

pub fn hunt(tunings: [Tuning], radius: Radius, budget: Budget) -> Findings {
  var tally = Tally {}
  for one in parallel.map(tunings, tuning => survey.survey(tuning, radius, budget, _ => {})) {
    tally.add(one)
  }

  Findings { tunings: tunings.size, tally }
}

pub fn Findings.summary(self) -> Text {
  starts = @tally.closed_starts + @tally.unresolved_starts
  var text = """
    tunings            {@tunings.with_commas()}
    starting points    {starts.with_commas()}
    steps              {@tally.steps.with_commas()}
    closed orbits      {@tally.closed_orbits.with_commas()}
    longest period     {@tally.longest_period.with_commas()}
    unresolved starts  {@tally.unresolved_starts.with_commas()}
    """
  if @tally.first_unresolved is some(first) {
    text.add("\n  such as orbit {first.start} -s {first.tuning} ({first.fate})")
  }

  text
}
