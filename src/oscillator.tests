import ./plain { tuned }

expect tuned("1,2").step(State { x: 10, y: 7 }) == State { x: 7, y: 8 }
expect tuned("0+1,1-3").step(State { x: 30, y: 7 }) == State { x: 20, y: 15 }

test "shifts round down, and not toward zero" {
  expect tuned("4,4").step(State { x: -5, y: -1 }) == State { x: -4, y: -2 }
}

test "a step that leaves the range is refused, in either coordinate" {
  expect tuned("0,31").step(State { x: 2_147_483_647, y: -1 }) is none
  expect tuned("31,0").step(State { x: 1, y: 2_147_483_647 }) is none
  expect tuned("0,31").step(State { x: 2_147_483_646, y: -1 }) == State { x: 2_147_483_647, y: -1 }
}

test "a step matches plain division" (tuning: Tuning, state: State) {
  expect tuning.step(state) == plain.step(tuning, state)
}

test "a tuning reads back from its text" (tuning: Tuning) {
  expect Tuning.read("{tuning}") == tuning
}

test "malformed tunings are refused" {
  text = each("", "1", "1,", ",1", "1,2,3", "32,1", "-1,1", "1+1,2", "3-2,1", "1+2-3,1", "1+,2")
  expect Tuning.read(text) is none
}
