import ./canvas { Pixel }
import ./oscillator { State }
import ./plain { total_ink, tuned }

test "every state of an orbit lands on the sheet" {
  closed = ClosedOrbit { tuning: tuned("0+2,1-5"), start: State { x: 30, y: 0 }, period: 420 }
  expect total_ink(draw(closed, each(8, 33, 64))) == 420.0
}

test "a point that never moves is drawn in the middle" {
  sheet = draw(ClosedOrbit { tuning: tuned("31,31"), start: State { x: 5, y: 5 }, period: 1 }, 9)
  expect sheet.row(4)[4].ink == 1.0 and sheet.row(0)[0].ink == 0.0
}

test "a gallery holds every orbit, even if it has to be widened" {
  (count, columns, width, height) = each((1, 1, 8, 8), (2, 2, 8, 4), (5, 3, 8, 4), (82, 10, 10, 9))
  orbits = List.filled_by(count, n => {
    (tuning, start) = (tuned("0+2,1-5"), State { x: i32(30 - n), y: 0 })
    :closed(period) = plain.fate(tuning, start, 100_000) else panic("a small orbit closes")
    ClosedOrbit { tuning, start, period }
  })

  side = width / columns
  sheets = orbits.map(closed => draw(closed, side))
  for index, sheet in sheets { expect total_ink(sheet) == F32(orbits[index].period) }
  expect gallery(orbits, 8) == png.encode(
    width,
    height,
    (y, edit runs) => for x in 0..width {
      index = y / side * columns + x / side
      is_drawn = x / side < columns and index < count
      palette.add_runs(
        [if is_drawn { sheets[index].row(y % side)[x % side] } else { Pixel {} }],
        edit runs,
      )
    },
  )
}
