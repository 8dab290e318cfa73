// Moves the pen. Everything here is a shift, an addition, a subtraction or a comparison.
//
// Shifts alone could only tune pendulums half an octave apart. So they all have the same very fine
// step, and each has a gear that decides how many steps it takes in a tick.
import ./oscillator { Pull, State, Tuning }
import ./pendulum { Pendulum, Swing, Thousandths }

pub type Turns = Int where it >= 1
pub type HalfLife = Thousandths where it > 0  // In turns.

// A turn is the time that a pendulum of rate 1 takes to swing once. Without a half-life, there's
// no damping.
pub data Figure { pendulums: List<Pendulum>, turns: Turns, half_life: HalfLife? }

const fine = Tuning { on_x: Pull { shift: 14 }, on_y: Pull { shift: 14 } }
const steps_per_swing = 102_944  // 2π << 14
const step_cost = 40             // In thousandths of a rate, so rate 1 takes 25 steps in a tick.
pub const ticks_per_turn = 4118  // steps_per_swing / 25
const size_shift = 23            // The largest swing is under 1 << 30, half of the integer range.

// It takes ln 2 << 14 dampings to halve a swing. To do that in one turn takes 2.758 in each tick.
const damping_shift = 14
const damping_thousandths = 2758

// Acts income / cost times in each tick on average, as Bresenham's line does.
type Gear { income: Size, cost: Int where it > 0, saved: Int = 0 }

inline fn Gear.tick(edit self, act: fn()) {
  @saved += @income
  while @saved >= @cost {
    @saved -= @cost
    act()
  }
}

fn stepped(state: State) -> State {
  fine.step(state) else panic("a swing stays far inside the integer range")
}

fn damped(value: i32) -> i32 {
  claim if value >= 0 { 0 <= result <= value } else { value < result <= 0 }
  claim if value >= 1 << 14 { result < value }

  value - (value >> damping_shift)
}

type Bob { swing: Swing, gear: Gear, state: State }

fn Bob.new(pendulum: Pendulum) -> Bob {
  var state = State { x: i32(pendulum.size << size_shift), y: 0 }
  var degree = Gear { income: steps_per_swing, cost: 360 }
  for _ in 0..pendulum.phase {
    degree.tick(() => { state = stepped(state) })
  }

  Bob { swing: pendulum.swing, gear: Gear { income: pendulum.rate.units, cost: step_cost }, state }
}

fn Bob.tick(edit self) {
  var state = @state
  @gear.tick(() => { state = stepped(state) })
  @state = state
}

fn Bob.damp(edit self) { @state = State { x: damped(@state.x), y: damped(@state.y) } }

pub data Position { x: Int, y: Int }

fn position_of(bobs: [Bob]) -> Position {
  var x = 0, y = 0
  for bob in bobs {
    match bob.swing {
      :x => x += bob.state.x
      :y => y += bob.state.x
      :cw => (x, y) = (x + bob.state.x, y - bob.state.y)
      :ccw => (x, y) = (x + bob.state.x, y + bob.state.y)
    }
  }

  Position { x, y }
}

pub fn Figure.start(self) -> Position { position_of(@pendulums.map(one => Bob(one))) }

// Calls `move_to` after each tick.
pub fn Figure.run(self, move_to: fn(Position)) {
  var bobs = @pendulums.map(one => Bob(one))
  var drag = @half_life.map(turns => Gear { income: damping_thousandths, cost: turns.units })
  for _ in 0..@turns {
    for _ in 0..ticks_per_turn {
      for edit bob in bobs { bob.tick() }
      if edit drag is some(gear) {
        gear.tick(() => {
          for edit bob in bobs { bob.damp() }
        })
      }

      move_to(position_of(bobs))
    }
  }
}
