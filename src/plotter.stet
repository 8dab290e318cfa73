// Lays a drawing out on paper, and shares it among the pens.
import ./canvas { Area, Bounds, Point }
import ./paper { Microns, Setup, Spot, microns_per_mm }
import ./pen { Figure }
import ./plot { each_line, point_of }
import ./stroke { Stroke }
import ./svg { Layer }

fn rounded(length: F64) -> Microns {
  Microns(length.round().to_int() else panic("a length on the paper is finite"))
}

fn spot_of(point: Point) -> Spot { Spot { x: rounded(point.x), y: rounded(point.y) } }

fn inside_margins(setup: Setup) -> Area {
  (width, height) = (setup.paper.width, setup.paper.height)
  Area {
    middle: Point { x: F64(microns_per_mm * width) / 2.0, y: F64(microns_per_mm * height) / 2.0 },
    width: F64(microns_per_mm * (width - 2 * setup.margin)),
    height: F64(microns_per_mm * (height - 2 * setup.margin)),
  }
}

// Where the nib's centre may go, if its ink is to stay in an area. A micron is left on each side,
// since a mark's centre and radius are both rounded.
fn for_nib(area: Area, setup: Setup) -> Area {
  lost = F64(setup.nib_microns() + 2)
  Area { ..area, width: area.width - lost, height: area.height - lost }
}

fn between(from: Point, to: Point, share: F64) -> Point {
  Point { x: from.x + share * (to.x - from.x), y: from.y + share * (to.y - from.y) }
}

// Gives each pen one stroke, for an equal span of the time.
pub fn figure_layers(figure: Figure, setup: Setup) -> List<Layer> {
  start = point_of(figure.start())
  var bounds = Bounds(start), ticks = 0
  each_line(figure, (_, to) => {
    bounds.include(to)
    ticks += 1
  })

  frame = bounds.fit(for_nib(inside_margins(setup), setup), 0.0)
  var layers = List<Layer>(), line = Stroke(spot_of(frame.place(start))), done = 0
  each_line(figure, (from, to) => {
    // A span may end partway through a tick, so this time is in ticks times the number of pens.
    pen = layers.size + 1
    time_left = pen * ticks - done * setup.pens
    if time_left <= setup.pens {
      end = spot_of(frame.place(between(from, to, F64(time_left) / F64(setup.pens))))
      line.line_to(end)
      layers.push(Layer { pen, marks: :stroke(replace(edit line, Stroke(end)).finish()) })
    }

    line.line_to(spot_of(frame.place(to)))
    done += 1
  })

  layers
}
