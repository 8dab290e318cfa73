// Writes a plot as an SVG file for a pen plotter, with one unit to the millimetre.
import ./paper { Circle, Microns, Pens, Setup, Spot, microns_per_mm }

pub type Marks = stroke(corners: List<Spot>) | circles(List<Circle>)

// All that one pen draws, in order.
pub data Layer { pen: Pens, marks: Marks }

pub fn Layer.circles(self) -> List<Circle> {
  if @marks is :circles(circles) { circles } else { [] }
}

pub spec fn Layer.times_drawn(self, circle: Circle) -> Int {
  if @marks is :circles(circles) { circles.count_of(circle) } else { 0 }
}

// Each is dark enough to show on white.
const colors: List<Text> = [
  "#b36b00", "#d62839", "#6a3fd1", "#00838f", "#1b4fb8", "#2e7d32", "#b5179e", "#222222",
]

// The nib is round, so a stroke's ink is inside the margins if the ink at each corner is.
fn Layer.is_inside(self, setup: Setup) -> Bool {
  match @marks {
    :stroke(corners) => corners.all(corner => setup.holds(corner, 0))
    :circles(circles) => circles.all(circle => setup.holds(circle.centre, circle.radius))
  }
}

fn mm(length: Microns) -> Text {
  "{length / microns_per_mm}.{(length % microns_per_mm).zero_pad(3)}"
}

fn write_marks<E>(marks: Marks, add: fn([u8]) fails E) {
  match marks {
    :stroke(corners) => {
      add(`<path d="`)
      for index, corner in corners {
        add("{if index == 0 { "M" } else { "L" }}{mm(corner.x)},{mm(corner.y)}")
      }

      add("\"/>\n")
    }
    :circles(circles) => for Circle { centre, radius } in circles {
      add("<circle cx=\"{mm(centre.x)}\" cy=\"{mm(centre.y)}\" r=\"{mm(radius)}\"/>\n")
    }
  }
}

// Passes the file to `add`, a piece at a time.
pub fn write<E>(setup: Setup, layers: [Layer], add: fn([u8]) fails E) {
  require layers.all(layer => layer.is_inside(setup))

  (width, height) = (setup.paper.width, setup.paper.height)
  add("""
    <?xml version="1.0" encoding="UTF-8"?>
    <svg xmlns="http://www.w3.org/2000/svg"
      xmlns:inkscape="http://www.inkscape.org/namespaces/inkscape"
      width="{width}mm" height="{height}mm" viewBox="0 0 {width} {height}">

    """)
  for layer in layers {
    add("""
      <g id="pen{layer.pen}" inkscape:groupmode="layer" inkscape:label="{layer.pen}"
        fill="none" stroke="{colors[layer.pen - 1]}" stroke-width="{setup.nib}"
        stroke-linecap="round" stroke-linejoin="round">

      """)
    write_marks(layer.marks, add)
    add("</g>\n")
  }

  add("</svg>\n")
}

fn metres(corners: [Spot]) -> F64 {
  var microns = 0.0
  for at in 1..corners.size {
    microns += F64(corners[at - 1].squared_distance_to(corners[at])).sqrt()
  }

  microns / 1e6
}

// The layer's line in the report.
pub fn Layer.summary(self) -> Text {
  match @marks {
    :stroke(corners) => "pen {@pen}: {metres(corners).to_fixed(1)} m"
    :circles(circles) => "pen {@pen}: {circles.size.with_noun("circle")}"
  }
}
