import ./paper { Paper }

const card = Setup { paper: Paper { width: 40, height: 30 }, margin: 1, nib: 0.05, pens: 8 }
const ring = Circle { centre: Spot { x: 20_000, y: 15_050 }, radius: 1 }

test "each pen has a layer" {
  layers = [
    Layer { pen: 1, marks: :stroke([Spot { x: 1025, y: 2000 }, Spot { x: 30_007, y: 28_975 }]) },
    Layer { pen: 8, marks: :circles([ring]) },
  ]
  var file = List<u8>()
  write(card, layers, piece => file.extend(piece))
  expect file.utf8_lossy() == """
    <?xml version="1.0" encoding="UTF-8"?>
    <svg xmlns="http://www.w3.org/2000/svg"
      xmlns:inkscape="http://www.inkscape.org/namespaces/inkscape"
      width="40mm" height="30mm" viewBox="0 0 40 30">
    <g id="pen1" inkscape:groupmode="layer" inkscape:label="1"
      fill="none" stroke="#b36b00" stroke-width="0.05"
      stroke-linecap="round" stroke-linejoin="round">
    <path d="M1.025,2.000L30.007,28.975"/>
    </g>
    <g id="pen8" inkscape:groupmode="layer" inkscape:label="8"
      fill="none" stroke="#222222" stroke-width="0.05"
      stroke-linecap="round" stroke-linejoin="round">
    <circle cx="20.000" cy="15.050" r="0.001"/>
    </g>
    </svg>

    """
}

expect Set.of(colors).size == 8

test "a layer with any ink in a margin isn't fit to write" {
  marks: Marks = each(
    :stroke([ring.centre, Spot { x: 1024, y: 2000 }]),
    :circles([ring, Circle { ..ring, radius: 13_926 }]),
  )
  expect not Layer { pen: 1, marks }.is_inside(card)
}

test "a summary gives the nearest tenth of a metre, or the number of circles" {
  (here, there) = (Spot { x: 0, y: 0 }, Spot { x: 390_000, y: 520_000 })
  expect Layer { pen: 2, marks: :stroke([here, there, here]) }.summary() == "pen 2: 1.3 m"
  expect Layer { pen: 2, marks: :stroke([here, here]) }.summary() == "pen 2: 0.0 m"
  expect Layer { pen: 1, marks: :circles([ring]) }.summary() == "pen 1: 1 circle"
  expect Layer { pen: 3, marks: :circles(List.filled(1522, ring)) }.summary()
    == "pen 3: 1,522 circles"
}
