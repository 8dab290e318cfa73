// Draws a closed orbit, with a dot for each state. The shade follows the order of the visits.
import ./canvas { Bounds, Canvas }
import ./lens { Lens }
import ./orbit
import ./survey { ClosedOrbit }

const dot_radius = 0.5  // Neighbouring states are about 1 apart.

pub fn draw(closed: ClosedOrbit, side: Size) -> Canvas {
  lens = Lens(closed.tuning)
  var bounds = Bounds(lens.view(closed.start))
  _ = orbit.follow(closed.tuning, closed.start, closed.period, state => {
    bounds.include(lens.view(state))
  })

  frame = bounds.frame(side, 1.0)
  radius = dot_radius * frame.scale
  var sheet = Canvas(side, side), visited = 0
  _ = orbit.follow(closed.tuning, closed.start, closed.period, state => {
    // The shade rises and falls again, so that there's no seam where the orbit closes.
    shade = (2.0 * F64(visited) / F64(closed.period) - 1.0).abs()
    sheet.dot(frame.place(lens.view(state)), radius, shade)
    visited += 1
  })

  sheet
}
