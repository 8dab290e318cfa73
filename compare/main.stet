// Compares sweeps with the proved survey, at the command's own tick, budgets and sizes. It needs an
// optimized build, which test/sweeps.py makes. `compare SEED COUNT` draws other hunts.
import parallel
import random { Rng }
import /src/hunt { Findings }
import /src/orbit
import /src/oscillator { Pull, State, Tuning }
import /src/sweep
import /src/tracer { Plan }

data Case {
  tuning: Tuning,
  radius: Int,
  budget: Int = 1_000_000,
  top: Size = 25,
  rings: Size = 8,
  patience: Size = tracer.usual_patience,
  may_decline: Bool = false,
}

fn tuned(text: Str) -> Tuning { Tuning.read(text) else panic("a case's tuning is valid") }

fn fixed_cases() -> List<Case> {
  large: List<Case> = [
    Case { tuning: tuned("0+1,2"), radius: 11_000 },  // Too wide for 16-bit lanes.
    Case { tuning: tuned("0-3,1-4"), radius: 8192 },
    Case { tuning: tuned("0,17"), radius: 512 },  // Slow orbits, with many tied scores.
    Case { tuning: tuned("0,21"), radius: 16, budget: 9_000_000 },  // Scored from a part of each.
    Case { tuning: tuned("0+1,0+2"), radius: 1100, budget: 50_000_000 },  // A period of 42 million.
    Case { tuning: tuned("10,12"), radius: 1500 },  // Most starts never move.
    // Its strip has orbits that miss the window, and wander for billions of steps.
    Case { tuning: tuned("6+21,0+8"), radius: 512, budget: Int.max_value() },
  ]

  large + hunt.catalog().flat_map(tuning => [
    Case { tuning, radius: 32, top: 1, rings: 1 },
    Case { tuning, radius: 1024, top: 1, rings: 1 },
    Case { tuning, radius: 300, patience: 0 },
  ])
}

fn drawn_pull(edit rng: Rng) -> Pull {
  shift = rng.below(if rng.below(8) == 0 { 32 } else { 1 + rng.below(16) })
  finer = min(shift + 1 + rng.below(8), 31)
  if finer == shift { return Pull { shift } }
  Pull { shift, trim: [oscillator.Trim.plain, :plus(finer), :minus(finer)][rng.below(3)] }
}

fn drawn_case(edit rng: Rng) -> Case {
  tuning = Tuning { on_x: drawn_pull(edit rng), on_y: drawn_pull(edit rng) }

  // With a very large shift, each start can cost a survey a whole budget.
  is_slow = max(tuning.on_x.shift, tuning.on_y.shift) >= 16
  Case {
    tuning,
    radius: 16 + rng.below(if is_slow { 32 } else { 32 << rng.below(7) }),
    budget: [1 << 14, 20_000 + rng.below(200_000), 1_000_000, 3_000_000][rng.below(
      if is_slow { 2 } else { 4 }
    )],
    top: [0, 1, 9, 25, 200][rng.below(5)],
    rings: [1, 2, 3, 4, 8][rng.below(5)],
    may_decline: true,
  }
}

type Outcome = same | declined | different

fn outcome_of(case: Case) -> Outcome {
  plan = Plan(case.tuning, case.radius, case.budget, patience: case.patience)
  (tally, best) = sweep.sweep(plan, case.top, case.rings) else return :declined
  var swept = Findings { tunings: 1, tally, best }
  surveyed = hunt.survey_one(case.tuning, case.radius, case.budget, case.top)

  // A sweep may name another of the longest orbits, or another of its states.
  if edit swept.tally.longest is some(longest) {
    fate = orbit.fate_of(longest.tuning, longest.start, case.budget)
    if fate != :closed(longest.period) { return :different }
    longest.start = surveyed.tally.longest?.start else return :different
  }

  if swept == surveyed { :same } else { :different }
}

fn main() -> u8 {
  numbers = Env.args().map(word => word.to_int() else panic("give a seed and a count"))
  (seed, count) = if numbers is [first, second] { (first, second) } else { (1, 400) }
  var rng = random.new(u64(seed)), cases = if numbers.is_empty() { fixed_cases() } else { [] }
  for _ in 0..count { cases.push(drawn_case(edit rng)) }

  // Few lanes are paused at the usual patience.
  for _ in 0..count / 4 {
    cases.push(Case { ..drawn_case(edit rng), patience: rng.below(5000) })
  }

  outcomes = parallel.map(cases, case => outcome_of(case))
  var faults = 0
  for index, outcome in outcomes {
    if outcome == :same or (outcome == :declined and cases[index].may_decline) { continue }
    Console.print("{outcome.name}: {cases[index]}")
    faults += 1
  }

  // A sweep that always declined would never differ.
  declined = outcomes.count(outcome => outcome == :declined)
  Console.print("{cases.size} hunts, {declined} declined, {faults} wrong")
  if faults == 0 and 20 * declined <= count { 0 } else { 1 }
}
