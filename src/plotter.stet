// Lays a drawing out on paper, and shares it among the pens.
import ./canvas { Area, Bounds, Point }
import ./lens { Lens }
import ./orbit { ClosedOrbit }
import ./oscillator { State }
import ./paper { Circle, Hundredths, Microns, Pens, Setup, Spot, microns_per_mm }
import ./pen { Figure }
import ./pen_path
import ./portrait
import ./resize { are_as_asked, are_circles }
import ./stroke { Stroke }
import ./svg { Layer }
import ./tour

fn rounded(length: F64) -> Microns {
  Microns(length.round().to_int() else panic("a length on the paper is finite"))
}

fn spot_of(point: Point) -> Spot { Spot { x: rounded(point.x), y: rounded(point.y) } }

fn inside_margins(setup: Setup) -> Area {
  (middle, room) = (setup.paper.middle(), setup.room())
  Area {
    middle: Point { x: F64(middle.x), y: F64(middle.y) },
    width: F64(room.width),
    height: F64(room.height),
  }
}

// Where the nib's centre may go, if its ink is to stay in an area. A micron is left on each side,
// since a mark's centre and radius are both rounded.
fn for_nib(area: Area, setup: Setup) -> Area {
  lost = F64(setup.nib_microns() + 2)
  Area { ..area, width: area.width - lost, height: area.height - lost }
}

fn between(from: Point, to: Point, share: F64) -> Point {
  Point { x: from.x + share * (to.x - from.x), y: from.y + share * (to.y - from.y) }
}

// Gives each pen one stroke, for an equal span of the time.
pub fn figure_layers(figure: Figure, setup: Setup) -> List<Layer> {
  start = pen_path.start_of(figure)
  var bounds = Bounds(start), ticks = 0
  pen_path.each_line(figure, (_, to) => {
    bounds.include(to)
    ticks += 1
  })

  if pen_path.is_still(bounds) {
    no_length = Stroke(setup.paper.middle()).finish()
    return List.filled_by(setup.pens, index => Layer { pen: index + 1, marks: :stroke(no_length) })
  }

  frame = bounds.fit(for_nib(inside_margins(setup), setup), 0.0)
  var layers = List<Layer>(), line = Stroke(spot_of(frame.place(start))), done = 0
  pen_path.each_line(figure, (from, to) => {
    // A span may end partway through a tick, so this time is in ticks times the number of pens.
    pen = layers.size + 1
    time_left = pen * ticks - done * setup.pens
    if time_left <= setup.pens {
      end = spot_of(frame.place(between(from, to, F64(time_left) / F64(setup.pens))))
      line.line_to(end)
      layers.push(Layer { pen, marks: :stroke(replace(edit line, Stroke(end)).finish()) })
    }

    line.line_to(spot_of(frame.place(to)))
    done += 1
  })

  layers
}

const most_circles = 1_000_000
const least_cell_mm = 10
const circle_radius = 0.4  // In states. It's two thirds of the radius in a portrait.

// If several apply, the user is told the first, so they're checked in this order. None of the
// checks needs the circles to be laid out.
pub type Refusal = too_many_circles(Int) | small_cells | large_dot(largest: Hundredths)

pub Refusal is Shown {
  fn text(self) -> LogLine {
    match self {
      :too_many_circles(count) => "the plot would have {count} circles, and may have {most_circles}"
      :small_cells => "the gallery's cells would be under {least_cell_mm} mm: use a larger --paper or a lower --top"
      :large_dot(largest) => "--dot would put ink in a margin: the largest that fits is {largest}"
    }
  }
}

fn check_circles(count: Int) {
  if count > most_circles { fail Refusal.too_many_circles(count) }
}

fn check_dot(setup: Setup) {
  largest = setup.largest_dot()
  if setup.dot is some(diameter) and diameter > largest { fail Refusal.large_dot(largest) }
}

fn states_of(closed: ClosedOrbit) -> List<State> {
  claim if closed.is_true(closed.period) { result.size == closed.period }
  claim every n, state in result { orbit.after(closed.tuning, closed.start, n) == state }

  var states = List<State>()
  _ = orbit.follow(closed.tuning, closed.start, closed.period, state => states.push(state))
  states
}

// The pen whose band of the palette has this shade. The very end belongs to the last.
fn pen_for(shade: F64, pens: Pens) -> Pens { (shade * F64(pens)).to_int_clamped(0, pens - 1) + 1 }

// A circle, and the pen that's to draw it.
data PenCircle { pen: Pens, circle: Circle }

// A circle for each state, with all its ink in the area. Its size follows the ornament's.
fn pen_circles_of(closed: ClosedOrbit, area: Area, setup: Setup) -> List<PenCircle> {
  claim if closed.is_true(closed.period) { result.size == closed.period }
  claim every one in result { one.pen <= setup.pens and one.circle.radius > 0 }

  lens = Lens(closed.tuning)
  (bounds, band) = portrait.measure(closed, lens)
  frame = bounds.fit(for_nib(area, setup), circle_radius)
  radius = max(rounded(circle_radius * frame.scale), 1)  // A plotter would skip a radius of 0.
  states_of(closed).map(state => {
    point = lens.view(state)
    PenCircle {
      pen: pen_for(band.share(point), setup.pens),
      circle: Circle { centre: spot_of(frame.place(point)), radius },
    }
  })
}

// The circles of the pens up to this one are those of the earlier pens, and its own.
proof fn one_more_pen(pen_circles: [PenCircle], pen: Int) {
  claim every circle: Circle {
    pen_circles.count(one => one.circle == circle and one.pen < pen + 1)
      == pen_circles.count(one => one.circle == circle and one.pen < pen)
        + pen_circles.filter(one => one.pen == pen).map(one => one.circle).count_of(circle)
  }
}

fn layers_of(pen_circles: [PenCircle], pens: Pens) -> List<Layer> {
  claim are_circles(result)
  claim every circle: Circle {
    result.sum(layer => layer.times_drawn(circle))
      == pen_circles.count(one => one.circle == circle and one.pen <= pens)
  }

  var layers = List<Layer>()
  for pen in 1..pens + 1 {
    invariant every circle: Circle {
      layers.sum(layer => layer.times_drawn(circle))
        == pen_circles.count(one => one.circle == circle and one.pen < pen)
    }

    proof one_more_pen(pen_circles, pen)
    circles = pen_circles.filter(one => one.pen == pen).map(one => one.circle)
    if not circles.is_empty() {
      layers.push(Layer { pen, marks: :circles(tour.ordered(circles)) })
    }
  }

  layers
}

pub fn orbit_layers(closed: ClosedOrbit, setup: Setup) -> List<Layer> {
  claim if succeeds { are_circles(result) }
  claim if succeeds { are_as_asked(result, setup) }
  claim fails == (closed.period > 1_000_000 or setup.is_dot_too_wide())

  check_circles(closed.period)
  check_dot(setup)
  resize.resized(layers_of(pen_circles_of(closed, inside_margins(setup), setup), setup.pens), setup)
}

const filled_share = 0.9  // Of a cell's side.

// The part of each cell that its ornament may fill, in reading order.
fn cells(count: Size, setup: Setup) -> List<Area> {
  require count > 0

  page = inside_margins(setup)
  columns = portrait.columns_for(count)
  rows = count.ceil_div(columns)
  side = min(page.width / F64(columns), page.height / F64(rows))
  if side < F64(least_cell_mm * microns_per_mm) { fail Refusal.small_cells }

  List.filled_by(count, index => Area {
    middle: Point {
      x: page.middle.x + side * (F64(index % columns) - F64(columns - 1) / 2.0),
      y: page.middle.y + side * (F64(index / columns) - F64(rows - 1) / 2.0),
    },
    width: filled_share * side,
    height: filled_share * side,
  })
}

pub fn gallery_layers(orbits: [ClosedOrbit], setup: Setup) -> List<Layer> {
  require orbits.size > 0
  claim if succeeds { are_circles(result) }
  claim if succeeds { are_as_asked(result, setup) }
  claim if fails Refusal.large_dot(_) { setup.is_dot_too_wide() }

  check_circles(orbits.sum(closed => closed.period))
  areas = cells(orbits.size, setup)
  check_dot(setup)

  var pen_circles = List<PenCircle>()
  for index, area in areas {
    pen_circles.append(pen_circles_of(orbits[index], area, setup))
  }

  resize.resized(layers_of(pen_circles, setup.pens), setup)
}
