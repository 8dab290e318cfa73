// What it means for states to share a closed orbit, and the facts about that which the survey's
// shortcuts rely on. Nothing here is compiled.
import ./exact
import ./orbit { Fate, after }
import ./oscillator { State, Tuning }

// The number of steps until the start first returns, or 0 if it doesn't within the budget.
pub spec fn period_of(tuning: Tuning, start: State, budget: Int) -> Int {
  opaque

  claim 0 <= result <= max(budget, 0)
  claim if result > 0 { after(tuning, start, result) == start }
  claim every n in 1..=budget {
    if after(tuning, start, n) == start { 0 < result <= n }
  }

  if budget <= 0 { return 0 }
  sooner = period_of(tuning, start, budget - 1)
  if sooner == 0 and after(tuning, start, budget) == start { budget } else { sooner }
}

// Whether a state is among the first `steps` from the start, which is the first of them.
pub spec fn passes(tuning: Tuning, start: State, steps: Int, state: State) -> Bool {
  any n in 0..steps { after(tuning, start, n) == state }
}

// Whether the start closes within the budget, and the state is on its orbit.
pub spec fn is_on_orbit(tuning: Tuning, start: State, budget: Int, state: State) -> Bool {
  passes(tuning, start, period_of(tuning, start, budget), state)
}

proof fn steps_add_up(tuning: Tuning, start: State, first: Int, later: State, more: Int) {
  require first >= 0, more >= 0, after(tuning, start, first) == later
  claim after(tuning, later, more) == after(tuning, start, first + more)
}

proof fn never_merge(tuning: Tuning, one: State, other: State, steps: Int) {
  require after(tuning, one, steps) is not none
  require after(tuning, one, steps) == after(tuning, other, steps)
  claim one == other

  if steps > 0
      and after(tuning, one, steps - 1) is some(a)
      and after(tuning, other, steps - 1) is some(b) {
    never_merge(tuning, one, other, steps - 1)
  }
}

proof fn stays_out(tuning: Tuning, start: State, first: Int, more: Int) {
  require first >= 0, more >= 0, after(tuning, start, first) is none
  claim after(tuning, start, first + more) is none
}

proof fn return_together(tuning: Tuning, start: State, steps: Int, later: State, period: Int) {
  require steps >= 0, period >= 0, after(tuning, start, steps) == later
  claim (after(tuning, start, period) == start) == (after(tuning, later, period) == later)

  steps_add_up(tuning, start, steps, later, period)
  if after(tuning, start, period) is some(back) {
    steps_add_up(tuning, start, period, back, steps)
    if after(tuning, later, period) == later { never_merge(tuning, start, back, steps) }
  } else {
    stays_out(tuning, start, period, steps)
  }
}

// The states of an orbit all close with the same period, or are all unresolved.
pub proof fn share_a_period(tuning: Tuning, start: State, budget: Int, steps: Int, later: State) {
  require steps >= 0, after(tuning, start, steps) == later
  claim period_of(tuning, later, budget) == period_of(tuning, start, budget)

  return_together(tuning, start, steps, later, period_of(tuning, start, budget))
  return_together(tuning, start, steps, later, period_of(tuning, later, budget))
}

// Any number of steps from a start that closes leads to a state of its orbit.
proof fn goes_round(tuning: Tuning, start: State, budget: Int, steps: Int, later: State) {
  require steps >= 0, after(tuning, start, steps) == later, period_of(tuning, start, budget) > 0
  claim is_on_orbit(tuning, start, budget, later)
  decreases steps

  period = period_of(tuning, start, budget)
  if steps >= period {
    steps_add_up(tuning, start, period, start, steps - period)
    goes_round(tuning, start, budget, steps - period, later)
  }
}

pub proof fn orbit_is_mutual(tuning: Tuning, start: State, budget: Int, later: State) {
  require is_on_orbit(tuning, start, budget, later)
  claim is_on_orbit(tuning, later, budget, start)

  period = period_of(tuning, start, budget)
  prove every n in 0..period {
    if after(tuning, start, n) == later { is_on_orbit(tuning, later, budget, start) }
  } by {
    share_a_period(tuning, start, budget, n, later)
    steps_add_up(tuning, start, n, later, period - n)
  }
}

pub proof fn orbit_carries_on(
  tuning: Tuning,
  start: State,
  budget: Int,
  later: State,
  last: State,
) {
  require is_on_orbit(tuning, start, budget, later), is_on_orbit(tuning, later, budget, last)
  claim is_on_orbit(tuning, start, budget, last)

  prove every n in 0..period_of(tuning, start, budget) {
    if after(tuning, start, n) == later { is_on_orbit(tuning, start, budget, last) }
  } by {
    prove every more in 0..period_of(tuning, later, budget) {
      if after(tuning, later, more) == last { is_on_orbit(tuning, start, budget, last) }
    } by {
      steps_add_up(tuning, start, n, later, more)
      goes_round(tuning, start, budget, n + more, last)
    }
  }
}

// The start is the first state that an orbit comes to twice.
pub proof fn nothing_repeats_early(tuning: Tuning, start: State, steps: Int, state: State) {
  require orbit.stays_away(tuning, start, steps), after(tuning, start, steps) == state
  claim not passes(tuning, start, steps, state)

  prove every n in 0..steps { after(tuning, start, n) != state } by {
    if after(tuning, start, n) == state {
      steps_add_up(tuning, start, n, state, steps - n)
      return_together(tuning, start, n, state, steps - n)
    }
  }
}

pub proof fn fate_gives_period(fate: Fate, tuning: Tuning, start: State, budget: Int) {
  require orbit.is_true(fate, tuning, start, budget)
  claim period_of(tuning, start, budget) == if fate is :closed(period) { period } else { 0 }

  period = period_of(tuning, start, budget)
  if fate is :out_of_range(step) and period >= step {
    stays_out(tuning, start, step, period - step)
  }
}
