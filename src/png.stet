// Writes a PNG file of 8-bit RGB pixels. The pictures are mostly background, so the compressor only
// looks for runs of one color, and uses DEFLATE's fixed codes (RFC 1951, section 3.2.6).
import crc
import cursor/low_bits

pub type Color = [u8; 3]

// Some pixels of one color. The next run may have the same color.
pub data Run { color: Color, length: u8 }

const signature: [u8] = [0x89, 'P', 'N', 'G', '\r', '\n', 0x1a, '\n']
const end_of_block = 256
const longest_run = 85  // In pixels. A match holds at most 258 bytes.

// Some bits, in the order that they're written.
data Code { bits: u32, width: u8 }

fn Code.then(self, next: Code) -> Code {
  Code { bits: @bits | (next.bits << @width), width: @width + next.width }
}

// Huffman codes are packed from their highest bit, unlike every other field.
fn huffman(code: Int, width: u8) -> Code {
  Code { bits: u16(code).reverse_bits() >> (16 - width), width }
}

fn symbol_code(symbol: Int) -> Code {
  match symbol {
    0..=143 => huffman(0x30 + symbol, 8)
    144..=255 => huffman(0x190 + symbol - 144, 9)
    256..=279 => huffman(symbol - 256, 7)
    else => huffman(0xc0 + symbol - 280, 8)
  }
}

// Repeats the previous pixel, from a distance of 3 bytes.
fn repeat_code(pixels: Int) -> Code {
  require 1 <= pixels <= longest_run

  // Past the first eight lengths, each group of four symbols has one more extra bit.
  excess = 3 * pixels - 3
  extra_bits = max(u64(excess).bit_width() - 3, 0)
  extra = Code { bits: u32(excess & ((1 << extra_bits) - 1)), width: u8(extra_bits) }
  symbol_code(257 + 4 * extra_bits + (excess >> extra_bits)).then(extra).then(huffman(2, 5))
}

const byte_codes: List<Code> = List.filled_by(256, symbol_code)
const repeat_codes: List<Code> = List.filled_by(longest_run, index => repeat_code(index + 1))

inline fn put(edit bits: low_bits.Writer, code: Code) { bits.put(code.bits, code.width) }

// zlib's checksum, Adler-32.
type Checksum { low: Int = 1, high: Int = 0 }

// Each byte adds to `low`, and then `low` adds to `high`.
inline fn Checksum.add(edit self, color: Color, pixels: Int) {
  (red, green, blue) = (Int(color[0]), Int(color[1]), Int(color[2]))
  sum = red + green + blue
  @high += pixels * (3 * @low + 3 * red + 2 * green + blue)
    + 3 * sum * ((pixels * (pixels - 1)) >> 1)
  @low += pixels * sum
}

fn put_row(edit bits: low_bits.Writer, edit checksum: Checksum, row: [Run]) {
  put(edit bits, byte_codes[0])  // The row has no filter.
  checksum.high += checksum.low

  var at = 0
  while at < row.size {
    color = row[at].color
    var pixels = 0
    while at < row.size and row[at].color == color {
      pixels += row[at].length
      at += 1
    }

    checksum.add(color, pixels)
    put(edit bits, byte_codes[color[0]].then(byte_codes[color[1]]).then(byte_codes[color[2]]))
    for done in 1..pixels by longest_run {
      put(edit bits, repeat_codes[min(pixels - done, longest_run) - 1])
    }
  }

  checksum.low %= 65_521
  checksum.high %= 65_521
}

// A chunk's size and checksum are filled in once its contents have been added to the file.
fn begin_chunk(edit file: List<u8>, kind: Str) -> Size {
  file.put_be32(0)
  file.extend(kind)
  file.size
}

fn end_chunk(edit file: List<u8>, start: Size) {
  file.store_be32(start - 8, u32(file.size - start))
  file.put_be32(crc.crc32(0, file[start - 4..]))
}

// `add_row` adds the runs of a row, none of which may be empty.
pub fn encode(width: Size, height: Size, add_row: fn(Int, edit List<Run>)) -> List<u8> {
  require width > 0, height > 0

  var head = copy signature
  header = begin_chunk(edit head, "IHDR")
  head.put_be32(u32(width))
  head.put_be32(u32(height))
  head.extend([8, 2, 0, 0, 0])  // 8 bits, RGB, and no interlacing.
  end_chunk(edit head, header)

  image = begin_chunk(edit head, "IDAT")
  head.extend([0x78, 0x01])
  var bits = low_bits.Writer.append_to(head), checksum = Checksum {}, row = List<Run>()
  bits.put(0b011, 3)  // The last block, with fixed codes.
  for y in 0..height {
    row.clear()
    add_row(y, edit row)
    put_row(edit bits, edit checksum, row)
  }

  put(edit bits, symbol_code(end_of_block))
  var file = bits.finish()
  file.put_be32(u32((checksum.high << 16) | checksum.low))
  end_chunk(edit file, image)
  end = begin_chunk(edit file, "IEND")
  end_chunk(edit file, end)
  file
}
