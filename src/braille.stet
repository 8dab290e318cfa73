// Shows a canvas in a terminal, with a Braille character for each 2 by 4 pixels.
import ./canvas { Canvas }

const blank = 0x2800
const dot_bits = [[0x01, 0x08], [0x02, 0x10], [0x04, 0x20], [0x40, 0x80]]

// Half a mark of ink always shows. Less is dithered, with a 4 by 4 Bayer matrix.
const dither = [[1, 9, 3, 11], [13, 5, 15, 7], [4, 12, 2, 10], [16, 8, 14, 6]]

fn least_ink(x: Int, y: Int) -> F32 { F32(dither[y % 4][x % 4]) / 32.0 }

fn cell(sheet: Canvas, left: Int, top: Int) -> Char {
  var code = blank
  for y in top..min(top + 4, sheet.height) {
    for x in left..min(left + 2, sheet.width) {
      if sheet.row(y)[x].ink >= least_ink(x, y) { code |= dot_bits[y - top][x - left] }
    }
  }

  Char.of(u32(code)) else panic("every Braille pattern is a character")
}

pub fn render(sheet: Canvas) -> Text {
  var text = ""
  for top in 0..sheet.height by 4 {
    if top > 0 { text.push('\n') }
    for left in 0..sheet.width by 2 { text.push_char(cell(sheet, left, top)) }
  }

  text
}
