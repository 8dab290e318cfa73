// How the user describes one pendulum: SWING:RATE[:SIZE[:PHASE]], as in cw:2.01:80:90.

// Side to side, up and down, or in a circle, clockwise or counterclockwise.
pub type Swing = x | y | cw | ccw

pub type Thousandths = Decimal(3)
pub type Rate = Thousandths where 0 < it <= 100  // Swings in each turn of the drawing.
pub type Percent = Int where 1 <= it <= 100
pub type Degrees = Int where 0 <= it < 360

pub data Pendulum { swing: Swing, rate: Rate, size: Percent = 100, phase: Degrees = 0 }

pub Pendulum is Shown {
  fn text(self) -> Text {
    "{@swing.name}:{@rate.text().without_trailing_zeros()}:{@size}:{@phase}"
  }
}

pub Pendulum is FromText {
  misfit = "must be like cw:2.01:80:90: x, y, cw or ccw, a rate from 0.001 to 100, and optionally "
    + "a size from 1 to 100 and a phase from 0 to 359"

  fn read(text: Str) -> Pendulum? {
    parts = text.split(':').list()
    if not (2 <= parts.size <= 4) { return none }

    var pendulum = Pendulum {
      swing: try Swing.from_name(parts[0]),
      rate: try Rate.of(try Thousandths.read(parts[1])),
    }

    if parts.get(2) is some(size) { pendulum.size = try Percent.of(try size.to_int()) }
    if parts.get(3) is some(phase) { pendulum.phase = try Degrees.of(try phase.to_int()) }
    pendulum
  }
}
