// Moves the pen. Everything here is a shift, an addition, a subtraction or a comparison.
//
// Shifts alone could only tune pendulums half an octave apart. So they all have the same very fine
// step, and each has a gear that decides how many steps it takes in a tick.
part proofs/pen

import ./oscillator { Pull, State, Tuning }
import ./pendulum { Pendulum, Swing, Thousandths }

pub type Turns = Int where it >= 1
pub type HalfLife = Thousandths where it > 0  // In turns.

// A turn is the time that a pendulum of rate 1 takes to swing once. Without a half-life, there's
// no damping.
pub data Figure { pendulums: List<Pendulum>, turns: Turns, half_life: HalfLife? }

const fine = Tuning { on_x: Pull { shift: 14 }, on_y: Pull { shift: 14 } }
const steps_per_swing = 102_944  // 2π << 14
const step_cost = 40             // In thousandths of a rate, so rate 1 takes 25 steps in a tick.
pub const ticks_per_turn = 4118  // steps_per_swing / 25
pub const size_shift = 23        // The largest swing is under 1 << 30, half of the integer range.

// It takes ln 2 << 14 dampings to halve a swing. To do that in one turn takes 2.758 in each tick.
const damping_shift = 14
const damping_thousandths = 2758

// Acts income / cost times in each tick on average, as Bresenham's line does.
type Gear { income: Size, cost: Int where it > 0, saved: Int = 0 }

inline fn Gear.tick(edit self, act: fn()) {
  @saved += @income
  while @saved >= @cost {
    @saved -= @cost
    act()
  }
}

// Rounding nudges a swing at each step, and nobody knows a limit to that. So a figure that isn't
// `is_in_reach` has only this check, though the nudges all but cancel.
fn swing_too_wide() -> never { panic("a swing stays far inside the integer range") }

fn stepped(state: State) -> State {
  claim if can_step(state) { swing_too_wide never called }
  claim if can_step(state) { energy(result) <= energy(state) + step_growth }

  proof step_adds_little(state)
  fine.step(state) else swing_too_wide()
}

fn damped(value: i32) -> i32 {
  claim if value >= 0 { 0 <= result <= value } else { value < result <= 0 }
  claim if value >= 1 << 14 { result < value }

  value - (value >> damping_shift)
}

type Bob { swing: Swing, gear: Gear, state: State }

fn Bob.new(pendulum: Pendulum) -> Bob {
  claim swing_too_wide never called
  claim is_fresh(result, pendulum)

  var state = State { x: i32(pendulum.size << size_shift), y: 0 }
  var degree = Gear { income: steps_per_swing, cost: 360 }
  for done in 0..pendulum.phase {
    invariant is_phased(state, degree, done)

    degree.tick(() => {
      invariant is_phased(state, degree, done + 1)

      state = stepped(state)
    })
  }

  Bob { swing: pendulum.swing, gear: Gear { income: pendulum.rate.units, cost: step_cost }, state }
}

fn Bob.tick(edit self) {
  claim if can_tick(old self) { swing_too_wide never called }
  claim if can_tick(old self) { is_ticked(old self, self) }

  var state = @state
  @gear.tick(() => {
    invariant if can_tick(old self) { is_mid_tick(old self, state, @gear) }

    state = stepped(state)
  })

  @state = state
}

fn Bob.damp(edit self) {
  claim @gear == old @gear, is_damped(old @state, @state)

  proof damping_takes_energy(@state)
  @state = State { x: damped(@state.x), y: damped(@state.y) }
}

pub data Position { x: Int, y: Int }

fn position_of(bobs: [Bob]) -> Position {
  var x = 0, y = 0
  for bob in bobs {
    match bob.swing {
      :x => x += bob.state.x
      :y => y += bob.state.x
      :cw => (x, y) = (x + bob.state.x, y - bob.state.y)
      :ccw => (x, y) = (x + bob.state.x, y + bob.state.y)
    }
  }

  Position { x, y }
}

pub fn Figure.start(self) -> Position { position_of(@pendulums.map(one => Bob(one))) }

// Each pendulum swings at most 4,000 times in the drawing, or in each half-life. With the default
// half-life, that's true of any pendulum for any number of turns.
spec fn Figure.is_in_reach(self) -> Bool {
  every one in @pendulums {
    is_brief(one, @turns) or (@half_life is some(life) and swings_at_most(4000, one, life.units))
  }
}

// Calls `move_to` after each tick.
pub fn Figure.run(self, move_to: fn(Position)) {
  claim if @is_in_reach() { swing_too_wide never called }

  var bobs = @pendulums.map(one => Bob(one))
  var drag = @half_life.map(turns => Gear { income: damping_thousandths, cost: turns.units })
  for turn in 0..@turns {
    for tick in 0..ticks_per_turn {
      // Each bob's energy is bounded by the time so far, and by the time since the last damping.
      invariant is_swinging(self, bobs, drag, ticks_at(turn, tick))

      proof all_can_tick(self, bobs, drag, ticks_at(turn, tick))
      spec before = bobs
      tick_all(edit bobs)
      spec ticked = bobs
      spec dragged = drag
      if edit drag is some(gear) { damp_all(edit bobs, edit gear) }
      proof still_swinging(self, before, ticked, bobs, dragged, drag, ticks_at(turn, tick))
      move_to(position_of(bobs))
    }
  }
}

fn tick_all(edit bobs: [Bob]) {
  claim if (every bob in old bobs { can_tick(bob) }) { swing_too_wide never called }
  claim every i, bob in old bobs {
    if can_tick(bob) { is_ticked(bob, bobs[i]) }
  }

  for edit bob in bobs { bob.tick() }
}

fn damp_all(edit bobs: [Bob], edit drag: Gear) {
  claim if (old drag).saved >= 0 {
    is_dragged(old bobs, bobs, (old drag).saved + drag.income - drag.saved, drag.cost)
      and 0 <= drag.saved < drag.cost
  }

  claim drag.income == old drag.income, drag.cost == old drag.cost

  drag.tick(() => {
    spec undamped = bobs
    for edit bob in bobs { bob.damp() }
    prove every i, bob in undamped {
      bobs[i].gear == bob.gear and is_damped(bob.state, bobs[i].state)
    }
  })
}
