// The text of a hunt's report: a summary of its totals, and a caption for each ornament.
import ./hunt { Findings }
import ./orbit { Budget, ClosedOrbit, UnresolvedOrbit, default_budget }
import ./oscillator { State, Tuning }
import ./ranking { Ornament }

fn orbit_command(tuning: Tuning, start: State, budget: Budget) -> Text {
  command = "orbit {start} -s {tuning}"
  if budget == default_budget { command } else { "{command} -b {budget}" }
}

// The text ends with an `orbit` command, and the reason that this very command would give.
spec fn ends_with_example(text: Str, first: UnresolvedOrbit) -> Bool {
  command = "such as orbit {first.start} -s {first.tuning}"
  (text.ends_with("{command} ({first.fate})") and first.is_true(default_budget))
    or any budget: Budget {
      text.ends_with("{command} -b {budget} ({first.fate})") and first.is_true(budget)
    }
}

pub fn summary(findings: Findings, budget: Budget) -> Text {
  proved require findings.is_true(budget)
  claim every count: Int {
    if findings.has_starts(count) {
      result.contains("\nstarting points    {count.with_commas()}\n")
    }
  }

  claim result.contains(
    "\nlongest period     {(findings.tally.longest?.period else 0).with_commas()}\n"
  )
  claim if findings.tally.first_unresolved is some(first) { ends_with_example(result, first) }

  tally = findings.tally
  var text = """
    tunings            {findings.tunings.with_commas()}
    starting points    {tally.starts().with_commas()}
    steps              {tally.steps.with_commas()}
    closed orbits      {tally.closed_orbits.with_commas()}
    longest period     {tally.longest_period().with_commas()}
    unresolved starts  {tally.unresolved_starts.with_commas()}
    """
  if tally.first_unresolved is some(first) {
    text.add("\n  such as {orbit_command(first.tuning, first.start, budget)} ({first.fate})")
  }

  text
}

// The text ends with the period, and an `orbit` command whose budget is enough to find it.
spec fn ends_with_command(text: Str, closed: ClosedOrbit) -> Bool {
  ending = ", period {closed.period}: orbit {closed.start} -s {closed.tuning}"
  (text.ends_with(ending) and closed.is_true(default_budget)) or any budget: Budget {
    text.ends_with("{ending} -b {budget}") and closed.is_true(budget)
  }
}

// Ends with the command that draws the ornament by itself.
pub fn caption(ornament: Ornament, rank: Int) -> Text {
  proved require ornament.orbit.is_true(ornament.orbit.period)
  claim ends_with_command(result, ornament.orbit)

  closed = ornament.orbit
  command = orbit_command(closed.tuning, closed.start, max(closed.period, default_budget))
  "{rank}. score {ornament.score}, period {closed.period}: {command}"
}
