// Draws a closed orbit, with a dot for each state. The shade follows the distance from the centre.
import ./canvas { Bounds, Canvas, Point }
import ./lens { Band, Lens }
import ./orbit
import ./survey { ClosedOrbit }

const dot_radius = 0.6  // Neighbouring states are about 1 apart.

fn each_point(closed: ClosedOrbit, lens: Lens, visit: fn(Point)) {
  _ = orbit.follow(closed.tuning, closed.start, closed.period, state => visit(lens.view(state)))
}

pub fn draw(closed: ClosedOrbit, side: Size) -> Canvas {
  lens = Lens(closed.tuning)
  var bounds = Bounds(lens.view(closed.start)), band = Band()
  each_point(closed, lens, point => {
    bounds.include(point)
    band.include(point)
  })

  frame = bounds.frame(side, 1.0)
  var sheet = Canvas(side, side)
  each_point(closed, lens, point => {
    sheet.dot(frame.place(point), dot_radius * frame.scale, band.share(point))
  })

  sheet
}

// Lays orbits out in reading order, on a sheet that's this wide and at most as tall. A sheet that's
// too small to give each of them a pixel is widened.
pub fn gallery(orbits: [ClosedOrbit], width: Size) -> Canvas {
  require orbits.size > 0

  columns = (orbits.size - 1).isqrt() + 1
  side = max(width / columns, 1)
  var sheet = Canvas(max(width, columns), orbits.size.ceil_div(columns) * side)
  for index, closed in orbits {
    sheet.paste(draw(closed, side), index % columns * side, index / columns * side)
  }

  sheet
}
