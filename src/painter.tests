import ./pendulum { Pendulum }
import ./plain { total_ink }

fn undamped(pendulums: List<Pendulum>, turns: Int) -> Figure {
  Figure { pendulums, turns, half_life: none }
}

test "a short path is drawn whole, at full strength" {
  sheet = draw(undamped([Pendulum { swing: :cw, rate: 1 }], 1), 50, :png)
  expect (total_ink(sheet) - 144.5).abs() < 0.1  // The circle is 46 pixels across.
  expect sheet.row(25)[25].ink == 0.0
}

test "a long path is thinned" {
  sheet = draw(undamped([Pendulum { swing: :cw, rate: 5 }], 2), 20, :braille)
  expect (total_ink(sheet) - 28.0).abs() < 0.1
}

test "a pen that never moves leaves a dot" {
  figure = undamped(plain.pendulums(each("", "x:1 x:1:100:180")), 1)
  expect draw(figure, 9, :png).row(4)[4].ink == 1.0
}
