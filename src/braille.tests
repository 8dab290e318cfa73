import ./canvas { Point }

test "each pixel has its own dot, even in a cell that the edge cuts" {
  var sheet = Canvas(3, 5)
  for (x, y) in [(0.5, 0.5), (1.5, 1.5), (0.5, 2.5), (1.5, 3.5), (2.5, 4.5)] {
    sheet.dot(Point { x, y }, 0.5, 0.0)
  }

  expect render(sheet) == "⢕\u{2800}\n\u{2800}⠁"
}

test "faint ink lights some of the dots" {
  var sheet = Canvas(4, 4)
  for y in [0.5, 1.5, 2.5, 3.5] {
    sheet.line(Point { x: -1.0, y }, Point { x: 5.0, y }, 0.27, 0.0)
  }

  expect render(sheet) == "⢕⢕"
}
