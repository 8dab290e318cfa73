// Colors a canvas as glowing ink on a dark sheet.
import ./canvas { Canvas, Pixel }
import ./png { Color }

const paper: [F32; 3] = [13.0, 14.0, 28.0]

// Gold, coral, violet and turquoise, evenly spaced from shade 0 to shade 1.
const inks: [[F32; 3]; 4] = [
  [255.0, 214.0, 110.0],
  [255.0, 112.0, 122.0],
  [172.0, 134.0, 255.0],
  [96.0, 232.0, 226.0],
]

fn blend(from: F32, to: F32, share: F32) -> F32 { from + (to - from) * share }

fn color_of(pixel: Pixel) -> Color {
  shade = if pixel.ink > 0.0 { pixel.ink_times_shade / pixel.ink } else { 0.0 }
  position = shade * F32(inks.size - 1)
  index = position.to_int_clamped(0, inks.size - 2)

  // More ink comes ever closer to the full color, so crossing lines are brighter than single ones.
  cover = 1.0 - (-2.0 * pixel.ink).exp()
  var color = [u8(0); 3]
  for channel in 0..3 {
    ink = blend(inks[index][channel], inks[index + 1][channel], position - F32(index))
    color[channel] = u8(blend(paper[channel], ink, cover).round().to_int_clamped(0, 255))
  }

  color
}

pub fn to_png(sheet: Canvas) -> List<u8> {
  png.encode(sheet.width, sheet.height, y => sheet.row(y).map(color_of))
}
