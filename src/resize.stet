// Gives a plot's circles the diameter that --dot asks for. If their ink would then cross a margin,
// their centres all move toward the paper's centre, just far enough.
import ./paper { Circle, Microns, Setup, Spot }
import ./svg { Layer }

// A distance from the paper's centre keeps `part` of each `whole`.
data Factor { part: Microns, whole: Microns } where part <= whole and whole > 0

const unchanged = Factor { part: 1, whole: 1 }

fn Factor.is_at_most(self, other: Factor) -> Bool { @part * other.whole <= other.part * @whole }

// It rounds toward the middle.
fn Factor.moved(self, place: Microns, middle: Microns) -> Microns {
  claim if self == unchanged { result == place }
  claim if (place - middle).abs() == @whole { (result - middle).abs() == @part }
  claim (result - middle).abs() * @whole <= (place - middle).abs() * @part

  middle + (place - middle) * @part / @whole
}

// The largest factor that brings all the places within `leeway` of the middle.
fn fitting(places: [Microns], middle: Microns, leeway: Microns) -> Factor {
  claim every place in places {
    (place - middle).abs() * result.part <= leeway * result.whole
  }

  claim if (every place in places { (place - middle).abs() <= leeway }) {
    result == unchanged
  } else {
    result.part == leeway < result.whole
      and any place in places { (place - middle).abs() == result.whole }
  }

  reach = places.map(place => Microns((place - middle).abs())).max() else 0
  if reach <= leeway { unchanged } else { Factor { part: leeway, whole: reach } }
}

proof fn smaller_fits(
  small: Factor,
  large: Factor,
  place: Microns,
  middle: Microns,
  leeway: Microns,
) {
  require small.is_at_most(large), (place - middle).abs() * large.part <= leeway * large.whole
  claim (small.moved(place, middle) - middle).abs() <= leeway
}

fn Factor.placed(self, circle: Circle, radius: Microns, setup: Setup) -> Circle {
  middle = setup.paper.middle()
  x = @moved(circle.centre.x, middle.x)
  y = @moved(circle.centre.y, middle.y)
  Circle { centre: Spot { x, y }, radius }
}

fn factor_for(circles: [Circle], radius: Microns, setup: Setup) -> Factor {
  proved require setup.holds(setup.paper.middle(), radius)
  claim every circle in circles {
    setup.holds(result.placed(circle, radius, setup).centre, radius)
  }

  // Nothing moves unless it has to, and then some circle's ink is left touching a margin.
  claim if (every circle in circles { setup.holds(circle.centre, radius) }) {
    every circle in circles { result.placed(circle, radius, setup).centre == circle.centre }
  } else {
    any circle in circles {
      not setup.holds(result.placed(circle, radius, setup).centre, radius + 1)
    }
  }

  (middle, room) = (setup.paper.middle(), setup.room())
  ink_radius = radius + setup.nib_microns() / 2
  leeway = Spot { x: room.width / 2 - ink_radius, y: room.height / 2 - ink_radius }
  across = fitting(circles.map(circle => circle.centre.x), middle.x, leeway.x)
  down = fitting(circles.map(circle => circle.centre.y), middle.y, leeway.y)
  factor = if across.is_at_most(down) { across } else { down }
  prove every circle in circles {
    setup.holds(factor.placed(circle, radius, setup).centre, radius)
  } by {
    smaller_fits(factor, across, circle.centre.x, middle.x, leeway.x)
    smaller_fits(factor, down, circle.centre.y, middle.y, leeway.y)
  }

  factor
}

pub spec fn are_as_asked(layers: [Layer], setup: Setup) -> Bool {
  every layer in layers {
    every circle in layer.circles() { setup.is_as_asked(circle) }
  }
}

// None of the layers is a stroke.
pub spec fn are_circles(layers: [Layer]) -> Bool {
  every layer in layers { layer.marks is :circles(_) }
}

// The layers are those of the plot without --dot, so they keep its pens and its order.
pub fn resized(take layers: List<Layer>, setup: Setup) -> List<Layer> {
  proved require are_circles(layers), not setup.is_dot_too_wide()
  claim are_circles(result), are_as_asked(result, setup)
  claim result.size == (old layers).size and every n, layer in old layers {
    result[n].pen == layer.pen and result[n].circles().size == layer.circles().size
  }

  radius = paper.radius_of(setup.dot else return layers)
  factor = factor_for(layers.flat_map(layer => layer.circles()), radius, setup)
  layers.map(layer => Layer {
    pen: layer.pen,
    marks: :circles(layer.circles().map(circle => factor.placed(circle, radius, setup))),
  })
}
