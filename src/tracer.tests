import ./plain { tuned }
import ./trace { Piece }

fn traces_of(plan: Plan, rings: Size, is_narrow: Bool) -> List<Trace> {
  var traces = List<Trace>()
  for index in 0..rings {
    ring = Ring { index, count: rings }
    if is_narrow {
      trace_ring<i16>(plan, ring, (take one) => traces.push(one))
    } else {
      trace_ring<i32>(plan, ring, (take one) => traces.push(one))
    }
  }

  trace.join(traces)
}

// Steps through the traces plainly, and returns how many of their states are in the window.
fn check_steps(plan: Plan, traces: [Trace]) -> Int {
  var seen = Set<State>(), inside = 0
  for one in traces {
    var pieces = List<Piece>(), state = one.start
    one.add_pieces(edit pieces)
    inside_before = inside
    for piece in pieces {
      expect piece.start == state and piece.steps > 0
      for _ in 0..piece.steps {
        expect seen.add(state)
        if max(state.x.abs(), state.y.abs()) <= u32(plan.radius) { inside += 1 }
        state = plain.step(plan.tuning, state) else panic("a trace stays in range")
      }
    }

    expect one.inside == inside - inside_before
    expect one.end is :given_up or one.next_state() == state
  }

  inside
}

test "the traces close, cover the window, and take no step twice" {
  plan = Plan(tuned(each("0,0", "1,2", "0-4,0+5", "0+1,0+2", "0,7")), 24, 1_000_000, tick_steps: 32)
  traces = traces_of(plan, each(1, 3), each(false, plan.section.is_strip))
  expect traces.all(one => one.is_closed())
  expect check_steps(plan, traces) == 49 * 49
}

test "a lane gives up on an orbit that stays away" {
  plan = Plan(tuned("0,14"), 3, 100, tick_steps: 16)
  traces = traces_of(plan, 1, false)
  expect traces.any(one => one.end is :given_up)
  expect check_steps(plan, traces) == 7 * 7
}

test "lanes that could overflow are refused" {
  expect traces_of(Plan(tuned("1,2"), 30_000, 1_000_000), 1, true) fails TooFar {}
  expect traces_of(Plan(tuned("0,31"), 4000, 1_000_000), 1, false) fails TooFar {}
}

test "a runaway that stays in range for its whole budget is traced" {
  plan = Plan(tuned("0,31"), 3, 1_000_000)
  expect check_steps(plan, traces_of(plan, 1, false)) == 7 * 7
}
