// Why a pendulum stays in range. This is the argument of src/fence.stet, with damping added. It has
// products, but none of it is compiled.
part of pen

// A step that didn't round would keep this the same.
spec fn energy(state: State) -> Int { form(state.x, state.y) }
spec fn form(v: Int, w: Int) -> Int { 16_384 * (v * v + w * w) - v * w }

// A state with this much energy is just within the range. A step adds at most `step_growth`.
spec fn most_energy() -> Int { 999 * (1 << 76) / 1000 }
const step_growth = 1 << 47

spec fn can_step(state: State) -> Bool { energy(state) + step_growth <= most_energy() }

proof fn is_in_range(v: Int, w: Int) {
  require form(v, w) <= most_energy()
  claim v.abs() <= (1 << 31) - (1 << 19), w.abs() <= (1 << 31) - (1 << 19)
}

proof fn half_adds_little(v: Int, w: Int, moved: Int) {
  require form(v, w) <= most_energy(), (16_384 * (moved - v) + w).abs() < 16_384
  claim form(moved, -w) <= form(v, w) + step_growth / 2

  rounding = 16_384 * (moved - v) + w
  is_in_range(v, w)
  prove form(moved, -w) - form(v, w) == rounding * (moved + v)
}

proof fn step_adds_little(state: State) {
  claim if can_step(state) {
    fine.step(state) is some(next) and energy(next) <= energy(state) + step_growth
  }

  if can_step(state) {
    x = state.x - (Int(state.y) >> 14)
    y = state.y + x.floor_div(16_384)
    half_adds_little(state.x, state.y, x)
    half_adds_little(state.y, -x, y)
    is_in_range(x, y)
  }
}

const least_loss = 3 << 61
spec fn wide_energy() -> Int { 9 * (1 << 76) / 10 }

// Damping never adds energy, and takes a share of it from a wide swing.
spec fn is_damped(before: State, after: State) -> Bool {
  energy(after) <= energy(before)
    and energy(after) <= max(energy(before) - least_loss, wide_energy())
}

proof fn damping_takes_energy(state: State) {
  claim is_damped(state, State { x: damped(state.x), y: damped(state.y) })

  (x, y) = (Int(state.x), Int(state.y))
  (dx, dy) = (x >> 14, y >> 14)
  (p, q) = (2 * x - dx, 2 * y - dy)
  prove 2 * (form(x, y) - form(x - dx, y - dy)) == 32_768 * (dx * p + dy * q) - dx * q - dy * p
  cross_is_small(dx, p, dy, q)
}

// Each coordinate loses d, and p is the sum of its old and new values.
spec fn is_loss(d: Int, p: Int) -> Bool { 32_767 * d <= p <= 32_767 * d + 32_766 }

proof fn cross_is_small(d: Int, p: Int, e: Int, q: Int) {
  require is_loss(d, p), is_loss(e, q)
  claim d * q + e * p <= d * p + e * q, d * p >= 0, e * q >= 0
}

spec fn start_energy() -> Int { 16_384 * (100 << 23) * (100 << 23) }

spec fn is_phased(state: State, degree: Gear, degrees: Int) -> Bool {
  360 * (energy(state) - start_energy()) <= step_growth * (degrees * steps_per_swing - degree.saved)
}

// A bob's energy, with the most that the steps its gear has saved up for could add.
spec fn load(state: State, gear: Gear) -> Int {
  step_cost * energy(state) + step_growth * gear.saved
}

spec fn has_gear(bob: Bob, income: Int) -> Bool {
  bob.gear.income == income and bob.gear.cost == step_cost and 0 <= bob.gear.saved < step_cost
}

spec fn is_fresh(bob: Bob, pendulum: Pendulum) -> Bool {
  has_gear(bob, pendulum.rate.units)
    and load(bob.state, bob.gear) <= step_cost * (start_energy() + steps_per_swing * step_growth)
}

spec fn can_tick(bob: Bob) -> Bool {
  has_gear(bob, bob.gear.income)
    and load(bob.state, bob.gear) + step_growth * bob.gear.income <= step_cost * most_energy()
}

// The gear has paid for a step that's about to be taken.
spec fn is_mid_tick(before: Bob, state: State, gear: Gear) -> Bool {
  gear.saved + step_cost >= 0
    and load(state, gear) + step_growth * step_cost
      <= load(before.state, before.gear) + step_growth * gear.income
}

spec fn ticks_at(turn: Int, tick: Int) -> Int { turn * ticks_per_turn + tick }

spec fn is_ticked(before: Bob, after: Bob) -> Bool {
  has_gear(after, before.gear.income)
    and load(after.state, after.gear)
      <= load(before.state, before.gear) + step_growth * before.gear.income
}

spec fn swings_at_most(swings: Int, pendulum: Pendulum, thousandths: Int) -> Bool {
  pendulum.rate.units * thousandths <= swings * 1_000_000
}

// The drag has spent this much on dampings.
spec fn is_dragged(before: [Bob], after: [Bob], spent: Int, cost: Int) -> Bool {
  after.size == before.size and spent >= 0 and every i, bob in before {
    after[i].gear == bob.gear
      and energy(after[i].state) <= energy(bob.state)
      and (energy(after[i].state) <= wide_energy()
        or cost * (energy(bob.state) - energy(after[i].state)) >= least_loss * spent)
  }
}

// Rounding has had only so many ticks to add to it.
spec fn is_young(bob: Bob, ticks: Int) -> Bool {
  load(bob.state, bob.gear)
    <= step_cost * (start_energy() + steps_per_swing * step_growth)
      + step_growth * bob.gear.income * ticks
}

// What it has over a wide swing's energy has come since the last damping.
spec fn is_reined(bob: Bob, drag: Gear) -> Bool {
  damping_thousandths * (load(bob.state, bob.gear) - step_cost * (wide_energy() + step_growth))
    <= step_growth * bob.gear.income * drag.saved
}

spec fn is_held(pendulum: Pendulum, bob: Bob, drag: Gear?, ticks: Int) -> Bool {
  has_gear(bob, pendulum.rate.units)
    and is_young(bob, ticks)
    and if drag is some(gear) and swings_at_most(4000, pendulum, gear.cost) { is_reined(bob, gear) }
}

spec fn is_swinging(figure: Figure, bobs: [Bob], drag: Gear?, ticks: Int) -> Bool {
  bobs.size == figure.pendulums.size
    and drag?.cost == figure.half_life?.units
    and (if drag is some(gear) {
      gear.income == damping_thousandths and 0 <= gear.saved < gear.cost
    })
    and if figure.is_in_reach() {
      every i, bob in bobs { is_held(figure.pendulums[i], bob, drag, ticks) }
    }
}

proof fn all_can_tick(figure: Figure, bobs: [Bob], drag: Gear?, ticks: Int) {
  require is_swinging(figure, bobs, drag, ticks), 0 <= ticks < figure.turns * ticks_per_turn
  claim if figure.is_in_reach() {
    every bob in bobs { can_tick(bob) }
  }

  prove every bob in bobs {
    if figure.is_in_reach() { can_tick(bob) }
  } by {
    prove bob.gear.income * ticks <= bob.gear.income * figure.turns * ticks_per_turn
  }
}

proof fn still_swinging(
  figure: Figure,
  before: [Bob],
  ticked: [Bob],
  after: [Bob],
  was: Gear?,
  drag: Gear?,
  ticks: Int,
) {
  require is_swinging(figure, before, was, ticks), ticked.size == before.size
  require if figure.is_in_reach() {
    every i, bob in before { is_ticked(bob, ticked[i]) }
  }

  require if was is some(first) {
    drag is some(gear)
      and gear.income == first.income
      and gear.cost == first.cost
      and 0 <= gear.saved < gear.cost
      and is_dragged(ticked, after, first.saved + gear.income - gear.saved, gear.cost)
  } else {
    drag is none and after == ticked
  }

  claim is_swinging(figure, after, drag, ticks + 1)

  prove every i in 0..after.size {
    if figure.is_in_reach() { is_held(figure.pendulums[i], after[i], drag, ticks + 1) }
  } by {
    if was is some(first)
        and drag is some(gear)
        and swings_at_most(4000, figure.pendulums[i], gear.cost) {
      spent = first.saved + gear.income - gear.saved
      lost = energy(ticked[i].state) - energy(after[i].state)
      if energy(after[i].state) > wide_energy() {
        loss_outruns_growth(before[i].gear.income, gear.cost, spent, lost)
      }
    }
  }
}

proof fn loss_outruns_growth(income: Int, cost: Int, spent: Int, lost: Int) {
  require cost > 0,
    spent >= 0,
    lost >= 0,
    income >= 0,
    income * cost <= 4000 * 1_000_000,
    cost * lost >= least_loss * spent
  claim step_growth * income * spent <= damping_thousandths * step_cost * lost

  prove income * least_loss * spent <= income * cost * lost
}

spec fn is_brief(pendulum: Pendulum, turns: Int) -> Bool {
  swings_at_most(4000, pendulum, 1000 * turns)
}
