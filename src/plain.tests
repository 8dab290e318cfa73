// A slow and obvious version of the spec, which tests compare the program with. It divides where
// the program shifts, and calls none of the program's arithmetic.
import ./canvas { Canvas }
import ./hunt { Findings }
import ./orbit { Fate }
import ./oscillator { Pull, State, Tuning }

pub fn tuned(text: Str) -> Tuning { Tuning.read(text) else panic("a test's tuning is valid") }

fn halved(value: Int, times: Int) -> Int { value.floor_div(Int(2).pow(times)) }

fn pulled(pull: Pull, value: Int) -> Int {
  halved(value, pull.shift) + match pull.trim {
    :plain => 0
    :plus(finer) => halved(value, finer)
    :minus(finer) => -halved(value, finer)
  }
}

pub fn step(tuning: Tuning, state: State) -> State? {
  x = Int(state.x) - pulled(tuning.on_x, state.y)
  y = Int(state.y) + pulled(tuning.on_y, x)
  if min(x, y) < -2_147_483_648 or max(x, y) > 2_147_483_647 { return none }
  State { x: i32(x), y: i32(y) }
}

pub fn fate(tuning: Tuning, start: State, budget: Int) -> Fate {
  var state = start, steps = 0
  while steps == 0 or state != start {
    if steps == budget { return :over_budget(steps) }
    steps += 1
    state = step(tuning, state) else return :out_of_range(steps)
  }

  :closed(steps)
}

// A sweep may name another of the longest orbits than the survey does, or another of its states.
// This checks the one that's named, and leaves only its period to compare.
pub fn comparable(findings: Findings) -> Findings {
  var same = findings
  if edit same.tally.longest is some(longest) {
    expect fate(longest.tuning, longest.start, longest.period) == :closed(longest.period)
    longest.start = State { x: 0, y: 0 }
  }

  same
}

pub fn total_ink(sheet: Canvas) -> F32 {
  var total: F32 = 0.0
  for y in 0..sheet.height {
    for pixel in sheet.row(y) { total += pixel.ink }
  }

  total
}
