import ./painter
import ./paper { Diameter, Paper, a4 }
import ./pendulum { Pendulum, Swing }
import ./plain

const usual = Setup { paper: a4, margin: 15, nib: 0.3, pens: 1 }

fn in_mm(spot: Spot) -> Point { Point { x: F64(spot.x) / 1000.0, y: F64(spot.y) / 1000.0 } }

// Figures.

fn figure_of(recipe: Str) -> Figure {
  Figure { pendulums: plain.pendulums(recipe), turns: 1, half_life: 2 }
}

fn corners(layer: Layer) -> List<Spot> {
  :stroke(spots) = layer.marks else panic("a figure's layer is a stroke")
  spots
}

// Where the pen should be on the paper after each tick. The path is centred and unstretched, and as
// large as fits with its nib inside the margins.
fn path_on_paper(figure: Figure, setup: Setup) -> List<Point> {
  var xs: List<Int> = [figure.start().x], ys: List<Int> = [figure.start().y]
  figure.run(position => {
    xs.push(position.x)
    ys.push(position.y)
  })

  ([left, .., right], [bottom, .., top]) = (xs.sorted(), ys.sorted()) else panic("it has ticks")
  (width, height) = (F64(setup.paper.width), F64(setup.paper.height))
  lost = F64(2 * setup.margin) + F64(setup.nib)
  scale = min((width - lost) / F64(right - left), (height - lost) / F64(top - bottom))
  List.filled_by(xs.size, at => Point {
    x: width / 2.0 + scale * F64(2 * xs[at] - left - right) / 2.0,
    y: height / 2.0 - scale * F64(2 * ys[at] - bottom - top) / 2.0,
  })
}

// The part of a path between two times, in ticks.
fn span(path: [Point], from: F64, to: F64) -> List<Point> {
  var times: List<F64> = [from]
  for tick in 0..path.size {
    if from < F64(tick) < to { times.push(F64(tick)) }
  }

  times.push(to)
  times.map(time => {
    tick = time.to_int_clamped(0, path.size - 2)
    (a, b, late) = (path[tick], path[tick + 1], time - F64(tick))
    Point { x: (1.0 - late) * a.x + late * b.x, y: (1.0 - late) * a.y + late * b.y }
  })
}

test "each pen follows its span of the path, from where the last ended" {
  figure = figure_of(each("ccw:2:92:73 cw:5.009:97:321", "x:1 x:9:20", "y:3", "cw:100 y:1"))
  setup = each(
    usual,
    Setup { ..usual, pens: 7 },
    Setup { paper: Paper { width: 2000, height: 1999 }, margin: 0, nib: 0.05, pens: 3 },
    Setup { paper: Paper { width: 31, height: 20 }, margin: 5, nib: 5, pens: 8 },
  )
  path = path_on_paper(figure, setup)
  layers = figure_layers(figure, setup)
  expect layers.map(layer => Int(layer.pen)) == List.filled_by(setup.pens, index => index + 1)

  ticks = F64(path.size - 1) / F64(setup.pens)
  for index, layer in layers {
    part = span(path, F64(index) * ticks, F64(index + 1) * ticks)
    expect plain.follows(corners(layer).map(in_mm), part)
    expect corners(layer).all(corner => setup.holds(corner, 0))
    if index > 0 {
      expect corners(layers[index - 1]).last() == corners(layer)[0]
    }
  }
}

test "a figure that never moves gives strokes of no length at the centre" {
  pens: Pens = each(1, 3)
  centre = Spot { x: 105_000, y: 148_500 }
  expect figure_layers(figure_of(""), Setup { ..usual, pens }).map(corners)
    == List.filled_by(pens, _ => List.filled(2, centre))
}

// A picture and a plot have to agree on this.
fn is_drawn_still(figure: Figure) -> Bool {
  (setup, nothing) = (Setup { ..usual, pens: 2 }, figure_of(""))
  is_still = figure_layers(figure, setup) == figure_layers(nothing, setup)
  for medium in painter.Medium.all {
    expect (painter.draw(figure, 9, medium) == painter.draw(nothing, 9, medium)) == is_still
  }

  is_still
}

// Rates stop at 5, since a fast pendulum takes long to run.
test "any pendulum and its opposite are drawn still" (one: Pendulum, is_damped: Bool) {
  slow = Pendulum { ..one, rate: pendulum.Thousandths.units(one.rate.units % 5000 + 1) }
  pendulums: List<Pendulum> = [slow, Pendulum { ..slow, phase: (one.phase + 180) % 360 }]
  expect is_drawn_still(Figure { pendulums, turns: 1, half_life: if is_damped { 1 } else { none } })
}

type Creep = Int where 1 <= it <= 30

// Each of these pendulums creeps about 0.006 for each of its size.
test "a figure is drawn still just if it's under 0.1 each way" (parts: [(Swing, Creep, u8); 2]) {
  pendulums = parts.map(((swing, size, phase)) => Pendulum { swing, rate: 0.001, size, phase })
  figure = Figure { pendulums, turns: 1, half_life: none }
  var path: List<pen.Position> = [figure.start()]
  figure.run(position => path.push(position))

  hundred = figure_of("x:1:100").start().x
  sides = [path.map(at => at.x).sorted(), path.map(at => at.y).sorted()]
  expect is_drawn_still(figure)
    == sides.all(side => 1000 * (side[side.size - 1] - side[0]) < hundred)
}

test "the limit is on the width and the height, and not the diagonal" {
  // In its 102 steps, a pendulum of size 16 creeps 0.0996, and one of 17 creeps 0.106.
  (across, up) = (each(16, 17), each(16, 17))
  figure = Figure { ..figure_of("x:0.001:{across}:90 y:0.001:{up}:90"), half_life: none }
  expect is_drawn_still(figure) == (across == 16 and up == 16)
}

// Orbits and galleries.

fn closed_orbit(shifts: Str, x: i32, y: i32) -> ClosedOrbit {
  (tuning, start) = (plain.tuned(shifts), State { x, y })
  :closed(period) = plain.fate(tuning, start, 100_000) else panic("a test's orbit closes")
  ClosedOrbit { tuning, start, period }
}

test "the snowflake's pen travels under 8 m" {
  [layer] = orbit_layers(closed_orbit("0-3,1-4", -32, -32), usual) else panic("it has one pen")
  centres = layer.circles().map(circle => in_mm(circle.centre))
  var travel = 0.0
  for at in 1..centres.size { travel += centres[at - 1].distance_to(centres[at]) }
  expect centres.size == 2106 and travel < 8000.0
}

test "a lone state fills the margins" {
  ring = Circle { centre: Spot { x: 105_000, y: 148_500 }, radius: 89_849 }
  expect orbit_layers(closed_orbit("31,31", 5, 5), Setup { ..usual, pens: 8 })
    == [Layer { pen: 1, marks: :circles([ring]) }]
}

test "the circles of a huge hexagon have a radius, and stay inside the margins" {
  drawn = orbit_layers(closed_orbit("0,0", 2_000_000_000, 0), usual).flat_map(Layer.circles)
  expect drawn.size == 6 and drawn.all(one => one.radius == 1 and usual.holds(one.centre, 1))
}

test "a million circles are allowed, and no more" {
  check_circles(1_000_000)
  expect check_circles(1_000_001) fails :too_many_circles(1_000_001)
}

test "a gallery's grid is centred, and in reading order" {
  orbits = List.filled(5, closed_orbit("31,31", 5, 5))
  drawn = gallery_layers(orbits, usual).flat_map(Layer.circles)
  expect drawn.all(circle => circle.radius == 26_849)  // The cells are 60 mm.
  expect drawn.map(circle => (circle.centre.y, circle.centre.x)).sorted() == [
    (118_500, 45_000),
    (118_500, 105_000),
    (118_500, 165_000),
    (178_500, 45_000),
    (178_500, 105_000),
  ]
  expect cells(5, usual).map(cell => (cell.middle.y, cell.middle.x)).is_sorted()
}

test "cells may be 10 mm, and no less" {
  setup = Setup { ..usual, paper: Paper { width: 60, height: 50 } }
  expect cells(6, setup).size == 6
  expect cells(7, setup) fails :small_cells
  expect cells(6, Setup { ..setup, paper: Paper { width: 59, height: 50 } }) fails :small_cells
}

// Circles with and without --dot.

// The same circles, with the same pens and in the same order, at another size.
fn with_diameter(layers: [Layer], diameter: Diameter) -> List<Layer> {
  radius = rounded(1000.0 * F64(diameter) / 2.0)
  layers.map(layer => Layer {
    pen: layer.pen,
    marks: :circles(layer.circles().map(circle => Circle { ..circle, radius })),
  })
}

// How far inside the margins the outermost ink is, in microns.
fn gap_of(drawn: [Circle], setup: Setup) -> Int {
  gaps = drawn.map(circle => {
    (x, y) = (circle.centre.x, circle.centre.y)
    edge = min(min(x, 1000 * setup.paper.width - x), min(y, 1000 * setup.paper.height - y))
    edge - circle.radius - 5 * setup.nib.units - 1000 * setup.margin
  })

  gaps.min() else panic("a plot has a circle")
}

// Each centre's x and y in turn, from the paper's centre.
fn offsets_of(layers: [Layer], sheet: Paper) -> List<F64> {
  layers.flat_map(Layer.circles).flat_map(circle => [
    F64(circle.centre.x - 500 * sheet.width),
    F64(circle.centre.y - 500 * sheet.height),
  ])
}

// Compares a plot with --dot and the same plot without. Only the diameters may differ, unless ink
// would cross a margin. Then the centres move in by one factor, until the ink touches it. A dot is
// refused just if it and the nib are wider than the room.
fn check_dots(setup: Setup, plot: fn(Setup) -> List<Layer> fails Refusal) {
  diameter = setup.dot else return
  room = min(setup.paper.width, setup.paper.height) - 2 * setup.margin
  largest = 100 * room - setup.nib.units
  if diameter.units > largest {
    expect plot(setup) fails :large_dot(named) and named.units == largest
    return
  }

  (unmoved, layers) = (with_diameter(plot(Setup { ..setup, dot: none }), diameter), plot(setup))
  if gap_of(unmoved.flat_map(Layer.circles), setup) >= 0 {
    expect layers == unmoved
    return
  }

  expect 0 <= gap_of(layers.flat_map(Layer.circles), setup) <= 10
  expect layers == with_diameter(layers, diameter)
  expect layers.map(one => (one.pen, one.circles().size))
    == unmoved.map(one => (one.pen, one.circles().size))

  // One factor gives every coordinate, in order, to within a micron.
  var least = 0.0, most = 1.0
  moved = offsets_of(layers, setup.paper)
  for index, offset in offsets_of(unmoved, setup.paper) {
    if offset == 0.0 {
      expect moved[index] == 0.0
      continue
    }

    (factor, error) = (moved[index] / offset, 1.0 / offset.abs())
    (least, most) = (max(least, factor - error), min(most, factor + error))
  }

  expect least <= most
}

fn small_orbit(shifts: (u8, u8), x: i8, y: i8) -> ClosedOrbit {
  closed_orbit("{shifts.0 % 4},{shifts.1 % 4}", x, y)
}

test "any small orbit is inside any margins" (shifts: (u8, u8), x: i8, y: i8, setup: Setup) {
  closed = small_orbit(shifts, x, y)
  drawn = orbit_layers(closed, Setup { ..setup, dot: none }).flat_map(Layer.circles)
  expect drawn.size == closed.period
  expect drawn.all(circle => circle.radius > 0 and setup.holds(circle.centre, circle.radius))
  check_dots(setup, chosen => orbit_layers(closed, chosen))
}

test "any dot keeps an orbit's or a gallery's shape on small paper" (
  shifts: (u8, u8),
  starts: [(i8, i8); 3],
  nib: paper.Nib,
  dot: Diameter,
  pens: Pens,
) {
  orbits = starts.map(((x, y)) => small_orbit(shifts, x, y))
  (narrow, wide) = (Paper { width: 20, height: 23 }, Paper { width: 61, height: 30 })
  check_dots(
    Setup { paper: narrow, margin: 5, nib, pens, dot },
    one => orbit_layers(orbits[0], one),
  )
  check_dots(Setup { paper: wide, margin: 5, nib, pens, dot }, one => gallery_layers(orbits, one))
}

test "a dot's ink may touch a margin, but not cross it" {
  lone = closed_orbit("31,31", 5, 5)
  sheet = each(Paper { width: 20, height: 99 }, Paper { width: 99, height: 20 })
  setup = Setup { paper: sheet, margin: 5, nib: 1, pens: 1, dot: 9 }
  expect orbit_layers(lone, setup).flat_map(Layer.circles) is [Circle { radius: 4500, .. }]
  expect orbit_layers(lone, Setup { ..setup, dot: 9.01 }) fails :large_dot(9)
}

test "a huge hexagon takes any dot" {
  hexagon = closed_orbit("0,0", 2_000_000_000, 0)
  check_dots(Setup { ..usual, dot: each(0.05, 10) }, setup => orbit_layers(hexagon, setup))
}

test "a dot that fits changes nothing in a gallery but the size of every circle" {
  orbits = [closed_orbit("0-3,1-4", -8, -8), closed_orbit("0,0", 5, 0), closed_orbit("2,2", 0, 0)]
  setup = Setup { ..usual, pens: 3 }
  diameter: Diameter = each(0.05, 0.61, 10)  // The last is larger than the first ornament's own.
  expect gallery_layers(orbits, Setup { ..setup, dot: diameter })
    == with_diameter(gallery_layers(orbits, setup), diameter)

  cramped = Setup { ..setup, paper: Paper { width: 100, height: 100 }, dot: 10 }
  check_dots(cramped, chosen => gallery_layers(orbits, chosen))
}
