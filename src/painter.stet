// Paints a figure's picture, for a PNG or the terminal. The shade follows the time.
import ./canvas { Bounds, Canvas, Point }
import ./pen { Figure }
import ./pen_path

// A long path gets a thinner line, so that its ink would cover at most this share of the sheet.
// Braille has no shades between on and off, so it clogs sooner.
pub table Medium | most_cover: F64 {
  png            | 0.25
  braille        | 0.07
}

// A short path's line is a pixel wide, or this share of a large sheet's side.
const widest_line = 0.001

// The pen is run twice, first to measure its path, so that a long one takes no more memory.
pub fn draw(figure: Figure, side: Size, medium: Medium) -> Canvas {
  var bounds = Bounds(pen_path.start_of(figure)), length = 0.0, lines = 0
  pen_path.each_line(figure, (from, to) => {
    bounds.include(to)
    length += from.distance_to(to)
    lines += 1
  })

  var sheet = Canvas(side, side), drawn = 0
  widest = max(1.0, widest_line * F64(side))
  if pen_path.is_still(bounds) {
    sheet.dot(Point { x: F64(side) / 2.0, y: F64(side) / 2.0 }, widest, 0.0)
    return sheet
  }

  frame = bounds.frame(side, 1.0)
  width = min(widest, medium.most_cover * F64(side * side) / (length * frame.scale))
  pen_path.each_line(figure, (from, to) => {
    sheet.line(frame.place(from), frame.place(to), width, F64(drawn) / F64(lines))
    drawn += 1
  })

  sheet
}
