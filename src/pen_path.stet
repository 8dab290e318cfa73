// The pen's path as straight lines, which a picture and a plot both follow.
import ./canvas { Bounds, Point }
import ./pen { Figure, Position }

fn point_of(position: Position) -> Point { Point { x: F64(position.x), y: F64(position.y) } }

pub fn start_of(figure: Figure) -> Point { point_of(figure.start()) }

pub fn each_line(figure: Figure, visit: fn(Point, Point)) {
  var from = start_of(figure)
  figure.run(position => {
    to = point_of(position)
    visit(from, to)
    from = to
  })
}

// A pendulum of size 100 starts 100 from the centre, and a path that's under 0.1 each way counts as
// never moving. Pendulums that cancel leave less than that in rounding errors.
pub fn is_still(path: Bounds) -> Bool { 10.0 * path.longer_side() < F64(1 << pen.size_shift) }
