import ./oscillator { State }
import ./plain { total_ink, tuned }

test "every state of an orbit lands on the sheet" {
  closed = ClosedOrbit { tuning: tuned("0+2,1-5"), start: State { x: 30, y: 0 }, period: 420 }
  expect total_ink(draw(closed, each(8, 33, 64))) == 420.0
}

test "a point that never moves is drawn in the middle" {
  sheet = draw(ClosedOrbit { tuning: tuned("31,31"), start: State { x: 5, y: 5 }, period: 1 }, 9)
  expect sheet.row(4)[4].ink == 1.0 and sheet.row(0)[0].ink == 0.0
}

test "a gallery holds every orbit, even if it has to be widened" {
  closed = ClosedOrbit { tuning: tuned("0+2,1-5"), start: State { x: 30, y: 0 }, period: 420 }
  (count, width, height) = each((1, 8, 8), (2, 8, 4), (5, 8, 4), (82, 10, 9))
  sheet = gallery(List.filled(count, closed), 8)
  expect (sheet.width, sheet.height) == (width, height)
  expect total_ink(sheet) == F32(420 * count)
}
