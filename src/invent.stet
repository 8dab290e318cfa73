// Makes up pendulums that look good together. Their rates are close to a simple ratio, and the
// small error makes the figure turn slowly as it shrinks.
import random
import ./pendulum { Pendulum, Rate, Swing, Thousandths }

const ratios = [(1, 2), (1, 3), (1, 4), (2, 3), (2, 5), (3, 4)]

fn detuned(edit rng: random.Rng, whole: Int) -> Rate {
  error = rng.between(4, 16)
  Thousandths.units(1000 * whole + if rng.chance(0.5) { error } else { -error })
}

fn pendulum(edit rng: random.Rng, swing: Swing, rate: Rate, least_size: Int) -> Pendulum {
  Pendulum { swing, rate, size: rng.between(least_size, 100), phase: rng.below(360) }
}

pub fn pendulums(seed: Int) -> List<Pendulum> {
  var rng = random.new(seed)
  (low, high) = ratios[rng.below(ratios.size)]
  slow: Rate = Thousandths.units(1000 * low)
  fast = detuned(edit rng, high)
  match rng.below(3) {
    // Two circles make a star or a flower.
    0 => [pendulum(edit rng, :ccw, slow, 80), pendulum(edit rng, :cw, fast, 40)]
    // A circle and two straight swings make a folded shell.
    1 => [
      pendulum(edit rng, :ccw, slow, 80),
      pendulum(edit rng, :x, fast, 40),
      pendulum(edit rng, :y, detuned(edit rng, high), 40),
    ]
    // Four straight swings are the classic table.
    else => [
      pendulum(edit rng, :x, slow, 80),
      pendulum(edit rng, :x, fast, 30),
      pendulum(edit rng, :y, detuned(edit rng, high), 80),
      pendulum(edit rng, :y, detuned(edit rng, low), 30),
    ]
  }
}
