// Colors a canvas as glowing ink on a dark sheet.
import ./canvas { Canvas, Pixel }
import ./png { Color, Run }

const background: [F32; 3] = [13.0, 14.0, 28.0]

// Gold, coral, violet and turquoise, evenly spaced from shade 0 to shade 1.
const inks: [[F32; 3]; 4] = [
  [255.0, 214.0, 110.0],
  [255.0, 112.0, 122.0],
  [172.0, 134.0, 255.0],
  [96.0, 232.0, 226.0],
]

fn blend(from: F32, to: F32, share: F32) -> F32 { from + (to - from) * share }

fn color_of(pixel: Pixel) -> Color {
  shade = if pixel.ink > 0.0 { pixel.ink_times_shade / pixel.ink } else { 0.0 }
  position = shade * F32(inks.size - 1)
  index = position.to_int_clamped(0, inks.size - 2)

  // More ink comes ever closer to the full color, so crossing lines are brighter than single ones.
  cover = 1.0 - (-2.0 * pixel.ink).exp()
  var color = [u8(0); 3]
  for channel in 0..3 {
    ink = blend(inks[index][channel], inks[index + 1][channel], position - F32(index))
    color[channel] = u8(blend(background[channel], ink, cover).round().to_int_clamped(0, 255))
  }

  color
}

const background_color = color_of(Pixel {})

pub fn add_background(pixels: Int, edit runs: List<Run>) {
  for done in 0..pixels by 255 {
    runs.push(Run { color: background_color, length: u8(min(pixels - done, 255)) })
  }
}

// Most pixels have no ink, and need no coloring.
pub fn add_runs(row: [Pixel], edit runs: List<Run>) {
  var done = 0
  for at, pixel in row {
    if pixel.ink == 0.0 { continue }
    add_background(at - done, edit runs)
    runs.push(Run { color: color_of(pixel), length: 1 })
    done = at + 1
  }

  add_background(row.size - done, edit runs)
}

pub fn to_png(sheet: Canvas) -> List<u8> {
  png.encode(sheet.width, sheet.height, (y, edit runs) => add_runs(sheet.row(y), edit runs))
}
