// Shows a canvas in a terminal, with a Braille character for each 2 by 4 pixels.
import ./canvas { Canvas }

const blank = 0x2800
const dot_bits = [[0x01, 0x08], [0x02, 0x10], [0x04, 0x20], [0x40, 0x80]]
const least_ink: F32 = 0.5

fn cell(sheet: Canvas, left: Int, top: Int) -> Char {
  var code = blank
  for y in top..min(top + 4, sheet.height) {
    for x in left..min(left + 2, sheet.width) {
      if sheet.row(y)[x].ink >= least_ink { code |= dot_bits[y - top][x - left] }
    }
  }

  Char.of(u32(code)) else panic("every Braille pattern is a character")
}

pub fn render(sheet: Canvas) -> Text {
  var text = ""
  for top in 0..sheet.height by 4 {
    if top > 0 { text.push('\n') }
    for left in 0..sheet.width by 2 { text.push_char(cell(sheet, left, top)) }
  }

  text
}
