// A sheet that collects ink. The centre of the top left pixel is at (0.5, 0.5).

pub data Point { x: F64, y: F64 }

// A shade is a position on the palette, from 0 to 1. Ink has no upper limit, and 1 is a solid mark.
pub data Pixel { ink: F32 = 0.0, ink_times_shade: F32 = 0.0 }

pub type Canvas { pub readonly width: Size, pub readonly height: Size, pixels: List<Pixel> }

pub fn Canvas.new(width: Size, height: Size) -> Canvas {
  Canvas { width, height, pixels: List.filled(width * height, Pixel {}) }
}

pub fn Canvas.row(self, y: Int) -> [Pixel] { @pixels[y * @width..(y + 1) * @width] }

// Ink that falls off the sheet is dropped.
inline fn Canvas.add_ink(edit self, x: Int, y: Int, ink: F64, shade: F64) {
  if not (0 <= x < @width and 0 <= y < @height) { return }
  edit pixel = @pixels[y * @width + x]
  pixel.ink += F32(ink)
  pixel.ink_times_shade += F32(ink * shade)
}

fn whole_part(position: F64) -> Int { position.floor().to_int() else panic("a position is finite") }

// A smaller disc could fall between four pixels, and leave none of them half full.
const least_disc_radius = 0.75

// Draws a solid disc with a soft edge, or fills one pixel if the dot is too small for that.
pub fn Canvas.dot(edit self, centre: Point, radius: F64, shade: F64) {
  if radius < least_disc_radius {
    @add_ink(whole_part(centre.x), whole_part(centre.y), 1.0, shade)
    return
  }

  reach = radius + 0.5
  for y in whole_part(centre.y - reach)..=whole_part(centre.y + reach) {
    for x in whole_part(centre.x - reach)..=whole_part(centre.x + reach) {
      distance = centre.distance_to(Point { x: F64(x) + 0.5, y: F64(y) + 0.5 })
      @add_ink(x, y, (reach - distance).clamp(0.0, 1.0), shade)
    }
  }
}

// Shares ink among the four pixels nearest to a point.
fn Canvas.spot(edit self, point: Point, ink: F64, shade: F64) {
  left = whole_part(point.x - 0.5)
  top = whole_part(point.y - 0.5)
  right_share = point.x - 0.5 - F64(left)
  lower_share = point.y - 0.5 - F64(top)
  for (y, row_ink) in [(top, ink * (1.0 - lower_share)), (top + 1, ink * lower_share)] {
    @add_ink(left, y, row_ink * (1.0 - right_share), shade)
    @add_ink(left + 1, y, row_ink * right_share, shade)
  }
}

// Spreads ink equal to the line's area, in spots at most half a pixel apart. So a line that's
// thinner than a pixel is faint, and the joints between short lines don't show.
pub fn Canvas.line(edit self, from: Point, to: Point, width: F64, shade: F64) {
  length = from.distance_to(to)
  if length == 0.0 { return }

  spots = whole_part(2.0 * length) + 1
  strands = whole_part(2.0 * width) + 1
  ink = length * width / F64(spots * strands)
  (dx, dy) = (to.x - from.x, to.y - from.y)
  for spot in 0..spots {
    along = (F64(spot) + 0.5) / F64(spots)
    for strand in 0..strands {
      across = ((F64(strand) + 0.5) / F64(strands) - 0.5) * width / length
      x = from.x + along * dx - across * dy
      y = from.y + along * dy + across * dx
      @spot(Point { x, y }, ink, shade)
    }
  }
}

pub fn Point.distance_to(self, other: Point) -> F64 {
  ((@x - other.x).powi(2) + (@y - other.y).powi(2)).sqrt()
}

// The smallest rectangle around some points.
pub type Bounds { low: Point, high: Point }

pub fn Bounds.new(first: Point) -> Bounds { Bounds { low: first, high: first } }

pub fn Bounds.include(edit self, point: Point) {
  @low = Point { x: min(@low.x, point.x), y: min(@low.y, point.y) }
  @high = Point { x: max(@high.x, point.x), y: max(@high.y, point.y) }
}

pub fn Bounds.longer_side(self) -> F64 { max(@high.x - @low.x, @high.y - @low.y) }

fn Bounds.centre(self) -> Point {
  Point { x: (@low.x + @high.x) / 2.0, y: (@low.y + @high.y) / 2.0 }
}

// Places a figure, whose y points up, on a sheet, whose y points down. Its centre goes to `middle`.
pub type Frame { centre: Point, middle: Point, pub readonly scale: F64 }

const filled_share = 0.92  // The rest of the side is margin.

// Fills a square canvas.
// `padding` is in the figure's units. It leaves room for dots, and gives a lone point a size.
pub fn Bounds.frame(self, side: Size, padding: F64) -> Frame {
  extent = @longer_side() + 2.0 * padding
  Frame {
    centre: @centre(),
    middle: Point { x: F64(side) / 2.0, y: F64(side) / 2.0 },
    scale: filled_share * F64(side) / extent,
  }
}

// A rectangle on a sheet.
pub data Area { middle: Point, width: F64, height: F64 }

// Makes a figure and its padding as large as fits, without stretching it.
pub fn Bounds.fit(self, area: Area, padding: F64) -> Frame {
  require @longer_side() > 0.0 or padding > 0.0

  (width, height) = (@high.x - @low.x + 2.0 * padding, @high.y - @low.y + 2.0 * padding)
  scale = min(area.width / width, area.height / height)
  Frame { centre: @centre(), middle: area.middle, scale }
}

pub fn Frame.place(self, point: Point) -> Point {
  Point {
    x: @middle.x + (point.x - @centre.x) * @scale,
    y: @middle.y - (point.y - @centre.y) * @scale,
  }
}
