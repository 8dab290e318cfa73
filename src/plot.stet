// Puts the pen's path on a canvas. The shade follows the time.
import ./canvas { Bounds, Canvas, Point }
import ./pen { Figure, Position }

// A long path gets a thinner line, so that its ink would cover at most this share of the sheet.
// Braille has no shades between on and off, so it clogs sooner.
pub table Medium | most_cover: F64 {
  png            | 0.25
  braille        | 0.07
}

// A short path's line is a pixel wide, or this share of a large sheet's side.
const widest_line = 0.001

pub fn point_of(position: Position) -> Point { Point { x: F64(position.x), y: F64(position.y) } }

pub fn each_line(figure: Figure, visit: fn(Point, Point)) {
  var from = point_of(figure.start())
  figure.run(position => {
    to = point_of(position)
    visit(from, to)
    from = to
  })
}

// The pen is run twice, first to measure its path, so that a long one takes no more memory.
pub fn draw(figure: Figure, side: Size, medium: Medium) -> Canvas {
  var bounds = Bounds(point_of(figure.start())), length = 0.0, lines = 0
  each_line(figure, (from, to) => {
    bounds.include(to)
    length += from.distance_to(to)
    lines += 1
  })

  frame = bounds.frame(side, 1.0)
  var sheet = Canvas(side, side), drawn = 0
  widest = max(1.0, widest_line * F64(side))
  if length == 0.0 {  // The pendulums cancel each other.
    sheet.dot(frame.place(point_of(figure.start())), widest, 0.0)
    return sheet
  }

  width = min(widest, medium.most_cover * F64(side * side) / (length * frame.scale))
  each_line(figure, (from, to) => {
    sheet.line(frame.place(from), frame.place(to), width, F64(drawn) / F64(lines))
    drawn += 1
  })

  sheet
}
