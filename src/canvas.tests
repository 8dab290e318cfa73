import ./plain { total_ink }

fn inks(canvas: Canvas) -> List<F32> { canvas.pixels.map(pixel => pixel.ink) }

test "a small dot fills just its pixel" {
  var canvas = Canvas(3, 2)
  canvas.dot(Point { x: 1.5, y: 1.5 }, 0.5, 0.25)
  expect inks(canvas) == [0.0, 0.0, 0.0, 0.0, 1.0, 0.0]
  expect canvas.row(1)[1].ink_times_shade == 0.25
}

test "a dot shows wherever it falls" {
  var canvas = Canvas(4, 4)
  canvas.dot(Point { x: each(2.0, 2.3, 2.5), y: 2.0 }, each(0.1, 0.74, 0.75, 3.0), 0.0)
  expect inks(canvas).any(ink => ink >= 0.5)
}

test "ink off one edge doesn't come back at the other" {
  var canvas = Canvas(2, 2)
  canvas.dot(Point { x: each(-0.5, 2.5), y: each(-0.5, 0.5, 1.5, 2.5) }, 0.5, 0.0)
  expect inks(canvas) == [0.0, 0.0, 0.0, 0.0]
}

test "a frame centres a figure, keeps its proportions and turns y over" {
  var bounds = Bounds(Point { x: 10.0, y: 0.0 })
  bounds.include(Point { x: 100.0, y: 20.0 })
  frame = bounds.frame(100, 1.0)
  expect frame.place(Point { x: 10.0, y: 0.0 }) == Point { x: 5.0, y: 60.0 }
  expect frame.place(Point { x: 100.0, y: 20.0 }) == Point { x: 95.0, y: 40.0 }
}

test "a line leaves ink equal to its area, however it's cut up" {
  var canvas = Canvas(16, 16)
  (pieces, width) = (each(1, 7, 100), each(0.25, 1.0, 3.5))
  for piece in 0..pieces {
    (begun, done) = (F64(piece) / F64(pieces), F64(piece + 1) / F64(pieces))
    from = Point { x: 4.0 + 6.0 * begun, y: 4.0 + 8.0 * begun }
    canvas.line(from, Point { x: 4.0 + 6.0 * done, y: 4.0 + 8.0 * done }, width, 0.0)
  }

  expect (F64(total_ink(canvas)) - 10.0 * width).abs() < 0.001
}
