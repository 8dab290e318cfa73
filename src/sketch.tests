import ./hunt
import ./marks { Ring }
import ./orbit
import ./oscillator { Tuning }
import ./plain { tuned }

fn exact_score(plan: Plan, start: State) -> Int {
  var states = List<State>()
  _ = orbit.follow(plan.tuning, start, plan.budget, state => states.push(state))
  lace.score(plan.lens, states)
}

// Returns the bound and the score of each start that closes. Each orbit is cut in two strands.
fn bounds_and_scores(tuning: Tuning, starts: [State]) -> List<(Int, Int)> {
  plan = Plan(tuning, 128, 5000)
  var strands = List<Strand>(), scores = List<Int>()
  for start in starts {
    :closed(period) = orbit.fate_of(tuning, start, plan.budget) else continue
    var later = start
    for _ in 0..period / 3 {
      later = plain.step(tuning, later) else panic("the orbit is closed")
    }

    strands.push(Strand { start, steps: i32(period / 3), orbit: i32(scores.size) })
    strands.push(Strand { start: later, steps: i32(period - period / 3), orbit: i32(scores.size) })
    scores.push(exact_score(plan, start))
  }

  found = bounds(plan, strands)
  List.filled_by(scores.size, index => (Int(found[index]), scores[index]))
}

test "no score is above its bound" (tuning: Tuning, index: u8, starts: [(i8, i8); 5]) {
  for one in [tuning, hunt.catalog()[index % 253], tuned("0,{index % 16}")] {
    for (bound, score) in bounds_and_scores(one, starts.map(((x, y)) => State { x, y })) {
      expect score <= bound
    }
  }
}

test "most bounds are exact, for slow orbits and quick ones" {
  starts = List.filled_by(20, n => State { x: i32(-3 * n), y: i32(-200 + 7 * n) })
  pairs = bounds_and_scores(tuned(each("0,17", "16,0", "0-3,1-4")), starts)
  expect pairs.all(((bound, score)) => score <= bound)
  expect pairs.count(((bound, score)) => score == bound) > pairs.size / 2
}

test "an orbit is only called a blur if it scores under the cutoff" {
  plan = Plan(tuned(each("0-3,1-4", "0+3,1+4", "0,13")), 60, 1_000_000, tick_steps: 32)
  var traces = List<Trace>(), blurs = 0
  tracer.trace_ring<i32>(plan, Ring { index: 0, count: 1 }, (take one) => traces.push(one))
  for whole in trace.join(traces).filter(one => one.steps > 256).first_items(40) {
    score = exact_score(plan, whole.start)
    expect not is_blur(plan, whole, score)
    if is_blur(plan, whole, score + 1500) { blurs += 1 }
  }

  // With a shift of 13, rounding is too coarse for the samples to give an orbit's size.
  expect (blurs > 0) == (plan.tuning != tuned("0,13"))
}
