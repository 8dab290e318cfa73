// Draws a closed orbit, with a dot for each state. The shade follows the distance from the centre.
import parallel
import ./canvas { Bounds, Canvas, Point }
import ./lens { Band, Lens }
import ./orbit { ClosedOrbit }
import ./palette
import ./png { Run }

const dot_radius = 0.6  // Neighbouring states are about 1 apart.

fn each_point(closed: ClosedOrbit, lens: Lens, visit: fn(Point)) {
  _ = orbit.follow(closed.tuning, closed.start, closed.period, state => visit(lens.view(state)))
}

pub fn measure(closed: ClosedOrbit, lens: Lens) -> (Bounds, Band) {
  var bounds = Bounds(lens.view(closed.start)), band = Band()
  each_point(closed, lens, point => {
    bounds.include(point)
    band.include(point)
  })

  (bounds, band)
}

pub fn draw(closed: ClosedOrbit, side: Size) -> Canvas {
  lens = Lens(closed.tuning)
  (bounds, band) = measure(closed, lens)
  frame = bounds.frame(side, 1.0)
  var sheet = Canvas(side, side)
  each_point(closed, lens, point => {
    sheet.dot(frame.place(point), dot_radius * frame.scale, band.share(point))
  })

  sheet
}

// A colored portrait, which takes far less memory than its canvas. Row y is from bounds[y] on.
type Tile { runs: List<Run> = [], bounds: List<Int> = [0] }

fn tile_of(closed: ClosedOrbit, side: Size) -> Tile {
  sheet = draw(closed, side)
  var tile = Tile {}
  for y in 0..side {
    palette.add_runs(sheet.row(y), edit tile.runs)
    tile.bounds.push(tile.runs.size)
  }

  tile
}

pub fn columns_for(count: Size) -> Size { (count - 1).isqrt() + 1 }

// Lays orbits out in reading order, in a PNG that's this wide and at most as tall. A picture that's
// too small to give each of them a pixel is widened.
pub fn gallery(orbits: [ClosedOrbit], least_width: Size) -> List<u8> {
  require orbits.size > 0

  columns = columns_for(orbits.size)
  (width, side) = (max(least_width, columns), max(least_width / columns, 1))
  tiles = parallel.map(orbits, closed => tile_of(closed, side))
  png.encode(width, orbits.size.ceil_div(columns) * side, (y, edit runs) => {
    shelf = tiles[y / side * columns..].first_items(columns)
    for tile in shelf {
      runs.extend(tile.runs[tile.bounds[y % side]..tile.bounds[y % side + 1]])
    }

    palette.add_background(width - shelf.size * side, edit runs)
  })
}
