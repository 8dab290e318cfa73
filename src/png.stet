// Writes a PNG file of 8-bit RGB pixels. The pictures are mostly background, so the compressor only
// looks for runs of one color, and uses DEFLATE's fixed codes (RFC 1951, section 3.2.6).
import crc
import cursor/low_bits

pub type Color = [u8; 3]

const signature: [u8] = [0x89, 'P', 'N', 'G', '\r', '\n', 0x1a, '\n']
const end_of_block = 256
const longest_run = 85  // In pixels. A match holds at most 258 bytes.

// Huffman codes are packed from their highest bit, unlike every other field.
fn put_code(edit bits: low_bits.Writer, code: Int, width: Int) {
  bits.put(u16(code).reverse_bits() >> (16 - width), width)
}

fn put_symbol(edit bits: low_bits.Writer, symbol: Int) {
  match symbol {
    0..=143 => put_code(edit bits, 0x30 + symbol, 8)
    144..=255 => put_code(edit bits, 0x190 + symbol - 144, 9)
    256..=279 => put_code(edit bits, symbol - 256, 7)
    else => put_code(edit bits, 0xc0 + symbol - 280, 8)
  }
}

// Repeats the previous pixel.
fn put_run(edit bits: low_bits.Writer, pixels: Int) {
  require 1 <= pixels <= longest_run

  // Past the first eight lengths, each group of four symbols has one more extra bit.
  excess = 3 * pixels - 3
  extra_bits = max(u64(excess).bit_width() - 3, 0)
  put_symbol(edit bits, 257 + 4 * extra_bits + (excess >> extra_bits))
  bits.put(excess & ((1 << extra_bits) - 1), extra_bits)
  put_code(edit bits, 2, 5)  // A distance of 3 bytes.
}

fn put_row(edit bits: low_bits.Writer, row: [Color]) {
  put_symbol(edit bits, 0)  // The row has no filter.
  var at = 0
  while at < row.size {
    var run = 0
    while at > 0 and run < longest_run and row.get(at + run) == row[at - 1] { run += 1 }
    if run > 0 {
      put_run(edit bits, run)
      at += run
    } else {
      for byte in row[at] { put_symbol(edit bits, byte) }
      at += 1
    }
  }
}

// zlib's checksum, Adler-32.
type Checksum { low: Int = 1, high: Int = 0 }

fn Checksum.add_row(edit self, row: [Color]) {
  @high += @low  // The filter's byte is 0.
  for color in row {
    for byte in color {
      @low += byte
      @high += @low
    }
  }

  @low %= 65_521
  @high %= 65_521
}

fn put_chunk(edit file: List<u8>, kind: Str, contents: [u8]) {
  file.put_be32(u32(contents.size))
  file.extend(kind)
  file.extend(contents)
  file.put_be32(crc.crc32(crc.crc32(0, kind), contents))
}

pub fn encode(width: Size, height: Size, row_at: fn(Int) -> List<Color>) -> List<u8> {
  require width > 0, height > 0

  var bits = low_bits.Writer.append_to([0x78, 0x01]), checksum = Checksum {}
  bits.put(0b011, 3)  // The last block, with fixed codes.
  for y in 0..height {
    row = row_at(y)
    put_row(edit bits, row)
    checksum.add_row(row)
  }

  put_symbol(edit bits, end_of_block)
  var compressed = bits.finish()
  compressed.put_be32(u32((checksum.high << 16) | checksum.low))

  var header = List<u8>()
  header.put_be32(u32(width))
  header.put_be32(u32(height))
  header.extend([8, 2, 0, 0, 0])  // 8 bits, RGB, and no interlacing.

  var file = copy signature
  put_chunk(edit file, "IHDR", header)
  put_chunk(edit file, "IDAT", compressed)
  put_chunk(edit file, "IEND", [])
  file
}
