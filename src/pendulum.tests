expect Pendulum.read("x:2") == Pendulum { swing: :x, rate: 2, size: 100, phase: 0 }

expect Pendulum.read("ccw:0.125:7:359")
  == Pendulum { swing: :ccw, rate: 0.125, size: 7, phase: 359 }

test "a pendulum reads back from its text" (pendulum: Pendulum) {
  expect Pendulum.read("{pendulum}") == pendulum
}

test "malformed pendulums are refused" {
  text = each("", "x", "z:1", "x:0", "x:101", "x:1.0005", "x:1:0", "x:1:5:360", "x:1:5:0:0", "x:1:")
  expect Pendulum.read(text) is none
}
