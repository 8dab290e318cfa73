// Puts the pen's path on a canvas. The shade follows the time.
import ./canvas { Bounds, Canvas, Point }
import ./pen { Figure, Position }

// A long path gets a thinner line, so that its ink would cover at most this share of the sheet.
// Braille has no shades between on and off, so it clogs sooner.
pub table Medium | most_cover: F64 {
  png            | 0.25
  braille        | 0.07
}

// A short path's line is a pixel wide, or this share of a large sheet's side.
const widest_line = 0.001

pub fn point_of(position: Position) -> Point { Point { x: F64(position.x), y: F64(position.y) } }

pub fn each_line(figure: Figure, visit: fn(Point, Point)) {
  var from = point_of(figure.start())
  figure.run(position => {
    to = point_of(position)
    visit(from, to)
    from = to
  })
}

// A pendulum of size 100 starts 100 from the centre, and a path that's under 0.1 each way counts as
// never moving. Pendulums that cancel leave less than that in rounding errors.
pub fn is_still(path: Bounds) -> Bool { 10.0 * path.longer_side() < F64(1 << pen.size_shift) }

// The pen is run twice, first to measure its path, so that a long one takes no more memory.
pub fn draw(figure: Figure, side: Size, medium: Medium) -> Canvas {
  var bounds = Bounds(point_of(figure.start())), length = 0.0, lines = 0
  each_line(figure, (from, to) => {
    bounds.include(to)
    length += from.distance_to(to)
    lines += 1
  })

  var sheet = Canvas(side, side), drawn = 0
  widest = max(1.0, widest_line * F64(side))
  if is_still(bounds) {
    sheet.dot(Point { x: F64(side) / 2.0, y: F64(side) / 2.0 }, widest, 0.0)
    return sheet
  }

  frame = bounds.frame(side, 1.0)
  width = min(widest, medium.most_cover * F64(side * side) / (length * frame.scale))
  each_line(figure, (from, to) => {
    sheet.line(frame.place(from), frame.place(to), width, F64(drawn) / F64(lines))
    drawn += 1
  })

  sheet
}
