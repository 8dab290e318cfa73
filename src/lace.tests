import ./orbit
import ./oscillator { Tuning }
import ./plain { tuned }

fn score_of(shifts: Str, x: i32, y: i32) -> Int {
  var states = List<State>()
  fate = orbit.follow(tuned(shifts), State { x, y }, 100_000, state => states.push(state))
  expect fate is :closed(_)
  score(Lens(tuned(shifts)), states)
}

test "a point and a plain ring score nothing" {
  expect score_of("3,3", 1, 1) == 0
  expect score_of("3,3", 200, 0) == 0
}

test "a snowflake beats a wavy ring, which beats a ring of dust" {
  expect score_of("0-3,1-4", -32, -32) > score_of("1,0-4", 28, -32)
  expect score_of("1,0-4", 28, -32) > score_of("0,1-4", 31, -32)
}

test "only cells that touch no other are dust" {
  var inked = [u64(0); 64]
  (inked[5], inked[6]) = (0b1000_0010, 0b0000_0100)
  kept = without_dust(inked)
  expect kept[5] == 0b0000_0010 and kept[6] == 0b0000_0100
}

test "any states can be scored" (tuning: Tuning, first: State, more: List<State>) {
  expect score(Lens(tuning), more + [first]) >= 0
}
