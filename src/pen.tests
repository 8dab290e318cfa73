import math { tau }
import ./plain { pendulums }

// The textbook harmonograph, in units of the largest swing.
fn by_sines(figure: Figure, turns: F64) -> (F64, F64) {
  fading = if figure.half_life is some(life) {
    F64(0.5).pow(1000.0 * turns / F64(life.units))
  } else {
    1.0
  }

  var x = 0.0, y = 0.0
  for one in figure.pendulums {
    angle = tau * (turns * F64(one.rate.units) / 1000.0 + F64(one.phase) / 360.0)
    size = fading * F64(one.size) / 100.0
    (across, up) = match one.swing {
      :x => (angle.cos(), 0.0)
      :y => (0.0, angle.cos())
      :cw => (angle.cos(), -angle.sin())
      :ccw => (angle.cos(), angle.sin())
    }

    (x, y) = (x + size * across, y + size * up)
  }

  (x, y)
}

fn check_against_sines(figure: Figure) {
  largest_swing = F64(100 << 23)
  var ticks = 0, worst = 0.0
  figure.run(position => {
    ticks += 1
    (x, y) = by_sines(figure, F64(25 * ticks) / (tau * 16_384.0))
    worst = max(worst, (F64(position.x) / largest_swing - x).abs())
    worst = max(worst, (F64(position.y) / largest_swing - y).abs())
  })

  expect ticks == figure.turns * ticks_per_turn
  expect worst < 0.0005
}

test "the pen follows the sum of damped sines" {
  half_life: HalfLife? = each(none, 0.5, 30)
  recipe = each("x:1 y:2.003:50:90", "cw:3:80:17 ccw:0.001:1:359")
  check_against_sines(Figure { pendulums: pendulums(recipe), turns: 3, half_life })
}

test "the fastest and widest pendulum keeps time" {
  check_against_sines(Figure { pendulums: pendulums("ccw:100"), turns: 1, half_life: none })
}

test "a gear never drifts" (income: u8, cost: u8, ticks: u8) {
  var gear = Gear { income, cost: Int(cost) + 1 }, acts = 0
  for _ in 0..ticks {
    gear.tick(() => { acts += 1 })
  }

  expect acts == Int(income) * ticks / (Int(cost) + 1)
}

const pen_source: [u8] = embed "pen.stet"
const oscillator_source: [u8] = embed "oscillator.stet"

test "the code that moves the pen has no products, quotients or floats" {
  for source in [pen_source, oscillator_source] {
    for line in source.utf8_lossy().lines() {
      code = line.cut_text("//").0
      expect not ["*", " /", "%", "F32", "F64", "mul", "div", "pow"].any(
        word => code.contains(word)
      )
    }
  }
}

const proof_source: [u8] = embed "proofs/pen.stet"

test "the pen's proofs, which do multiply, have no code that could move it" {
  for line in proof_source.utf8_lossy().lines() {
    if line.contains("fn ") {
      expect line.starts_with("spec fn ") or line.starts_with("proof fn ")
    }
  }
}
