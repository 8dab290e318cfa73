// The paper and the pens that a plot is made with. Places on the paper are in whole microns.

pub type Millimetres = Int where 20 <= it <= 2000
pub type Margin = Int where it >= 0
pub type Hundredths = Decimal(2)
pub type Nib = Hundredths where 0.05 <= it <= 5
pub type Diameter = Hundredths where 0.05 <= it <= 10
pub type Pens = Int where 1 <= it <= 8

pub data Paper { width: Millimetres, height: Millimetres }

pub const a4 = Paper { width: 210, height: 297 }
const a3 = Paper { width: 297, height: 420 }

pub Paper is Shown {
  fn text(self) -> Text { "{@width}x{@height}" }
}

pub Paper is FromText {
  misfit = "must be a4, a3 or like 300x200, in whole millimetres from 20 to 2000"

  fn read(text: Str) -> Paper? {
    if text == "a4" { return a4 }
    if text == "a3" { return a3 }
    (width, height) = text.cut('x')
    Paper { width: try read_side(width), height: try read_side(try height) }
  }
}

fn read_side(digits: Str) -> Millimetres? { Millimetres.of(try digits.parse_digits(10)) }

pub const microns_per_mm = 1000
pub type Microns = Int where 0 <= it <= 2_000_000

// Measured from the paper's top left corner.
pub data Spot { x: Microns, y: Microns }
pub data Circle { centre: Spot, radius: Microns }

pub fn Spot.squared_distance_to(self, other: Spot) -> Int {
  (@x - other.x) * (@x - other.x) + (@y - other.y) * (@y - other.y)
}

pub fn Paper.middle(self) -> Spot {
  Spot { x: microns_per_mm * @width / 2, y: microns_per_mm * @height / 2 }
}

// Whether the margins leave at least 10 mm each way.
pub fn Paper.has_room(self, margin: Margin) -> Bool {
  claim result == (@width - 2 * margin >= 10 and @height - 2 * margin >= 10)

  margin <= (min(@width, @height) - 10) / 2
}

pub data Setup {
  paper: Paper,
  margin: Margin,
  nib: Nib,
  pens: Pens,
  dot: Diameter? = none,  // Of every circle. If it's none, a circle's size follows its ornament's.
} where paper.has_room(margin)

pub fn Setup.nib_microns(self) -> Int { 10 * @nib.units }

// The width and height inside the margins.
pub data Room { width: Microns, height: Microns }

pub fn Setup.room(self) -> Room {
  Room {
    width: microns_per_mm * (@paper.width - 2 * @margin),
    height: microns_per_mm * (@paper.height - 2 * @margin),
  }
}

// Whether the nib stays inside the margins as it goes round a circle. This judges the code that
// lays a plot out, so it doesn't share `room` with it.
pub fn Setup.holds(self, centre: Spot, radius: Microns) -> Bool {
  clearance = microns_per_mm * @margin + @nib_microns() / 2 + radius
  clearance <= centre.x <= microns_per_mm * @paper.width - clearance
    and clearance <= centre.y <= microns_per_mm * @paper.height - clearance
}

pub fn radius_of(diameter: Diameter) -> Microns { 5 * diameter.units }

// The diameter of the largest circle whose ink fits between the margins.
pub fn Setup.largest_dot(self) -> Hundredths {
  room = @room()
  Hundredths.units((min(room.width, room.height) - @nib_microns()) / 10)
}

// The dot and the nib together are more than the room between the margins, one way or the other.
pub spec fn Setup.is_dot_too_wide(self) -> Bool {
  diameter = @dot else return false
  ink = diameter.units + @nib.units
  ink > 100 * (@paper.width - 2 * @margin) or ink > 100 * (@paper.height - 2 * @margin)
}

// A circle is as wide as was asked, and its ink is inside the margins. A hundredth is 10 microns.
pub spec fn Setup.is_as_asked(self, circle: Circle) -> Bool {
  diameter = @dot else return true
  2 * circle.radius == 10 * diameter.units and @holds(circle.centre, circle.radius)
}
