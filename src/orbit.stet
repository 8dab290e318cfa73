// Follows one starting point until it returns.
import ./exact
import ./oscillator { State, Tuning }

pub type Budget = Int where it >= 1

// What a command allows an orbit if it isn't given a budget.
pub const default_budget = 1_000_000

pub type Fate =
  | closed(period: Int)
  | over_budget(steps: Int)  // It hasn't returned after this many steps.
  | out_of_range(step: Int)  // This step is the first that doesn't fit.

pub Fate is Shown {
  fn text(self) -> Text {
    match self {
      :closed(period) => "period {period}"
      :over_budget(steps) => "unresolved: no return within {steps.with_noun("step", "steps")}"
      :out_of_range(step) => "unresolved: step {step} leaves the 32-bit range"
    }
  }
}

pub data ClosedOrbit { tuning: Tuning, start: State, period: Int }
pub data UnresolvedOrbit { tuning: Tuning, start: State, fate: Fate }

// Where plain stepping is after this many steps, or none once it has left the range.
pub spec fn after(tuning: Tuning, start: State, steps: Int) -> State? {
  if steps <= 0 { start } else { exact.step(tuning, try after(tuning, start, steps - 1)) }
}

// Whether each of the first steps lands in range, and somewhere other than the start.
pub spec fn stays_away(tuning: Tuning, start: State, steps: Int) -> Bool {
  every n in 1..=steps { after(tuning, start, n) is some(state) and state != start }
}

pub spec fn is_true(fate: Fate, tuning: Tuning, start: State, budget: Int) -> Bool {
  match fate {
    :closed(period) => 1 <= period <= budget
      and after(tuning, start, period) == start
      and stays_away(tuning, start, period - 1)
    :over_budget(steps) => steps == budget and stays_away(tuning, start, budget)
    :out_of_range(step) => 1 <= step <= budget
      and after(tuning, start, step) is none
      and stays_away(tuning, start, step - 1)
  }
}

// Plain stepping first returns to the start after just this period, which is within the budget.
pub spec fn ClosedOrbit.is_true(self, budget: Int) -> Bool {
  is_true(:closed(@period), @tuning, @start, budget)
}

// Plain stepping doesn't return to the start, for just this reason.
pub spec fn UnresolvedOrbit.is_true(self, budget: Int) -> Bool {
  @fate is not :closed(_) and is_true(@fate, @tuning, @start, budget)
}

// Calls `visit` with each state that a step is taken from, so a closed orbit shows it every state
// once, beginning with the start. `visit` can stop the walk by failing.
pub inline fn follow<E>(
  tuning: Tuning,
  start: State,
  budget: Budget,
  visit: fn(State) fails E,
) -> Fate {
  claim if succeeds { is_true(result, tuning, start, budget) }

  var state = start
  for taken in 0..budget {
    invariant after(tuning, start, taken) == state, stays_away(tuning, start, taken)

    visit(state)
    state = tuning.step(state) else return :out_of_range(taken + 1)
    if state == start { return :closed(taken + 1) }
  }

  :over_budget(budget)
}

pub fn fate_of(tuning: Tuning, start: State, budget: Budget) -> Fate {
  claim is_true(result, tuning, start, budget)

  follow(tuning, start, budget, _ => {})
}
