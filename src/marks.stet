// A bitmap that says which states of a section have been visited.
//
// To share a hunt among cores, a section is cut into rings, which orbits seldom leave. Each has a
// bitmap of its own, in which the other rings' states start as visited.
import masks
import ./lanes { RoughLens }
import ./lens { Lens }
import ./oscillator { State }
import ./section { Section }

// One of `count` rings, from the inside out.
pub data Ring { index: Size, count: Size }

inline fn Ring.index_at(self, rough: RoughLens, x: i32, y: i32) -> Int {
  min(rough.squared_radius(x, y).to_int_clamped(0, 1 << 20), @count - 1)
}

pub type Marks {
  row_words: Int where 0 <= it <= 1 << 26,
  words: List<u64>,
  is_shared: Bool,

  // The starts are taken a row at a time. The cursor goes round a row's words, from the outside in,
  // and takes one from each. So the lanes are on different orbits, and the longest begin early.
  row: Size = 0,
  word: Size = 0,
  has_found: Bool = false,  // In this time round the row.
}

// Rings have equal areas, and so about as many steps. A word whose ends are in one ring is all
// given to that ring.
simd fn keep_to_ring(edit words: [u64], row_words: Size, section: Section, lens: Lens, ring: Ring) {
  rough = RoughLens(lens, F64(ring.count).sqrt() / max(section.outer_radius(lens), 1.0))
  for row in 0..section.height() {
    start = section.state_at(0, row)
    var first = ring.index_at(rough, start.x, start.y)
    for column, edit word in words[row * row_words..(row + 1) * row_words] {
      x = i32(start.x + 64 * column)
      next = ring.index_at(rough, x + 64, start.y)
      word = if first != next {
        masks.bitmask_x64(k => ring.index_at(rough, x +% i32(k), start.y) != ring.index)
      } else if first != ring.index {
        u64.max_value()
      } else {
        0
      }

      first = next
    }
  }
}

pub fn Marks.new(section: Section, lens: Lens, ring: Ring) -> Marks {
  row_words = section.width.ceil_div(64)
  var words = List.filled(row_words * section.height(), u64(0))
  if ring.count > 1 { keep_to_ring(edit words, row_words, section, lens, ring) }
  Marks { row_words, words, is_shared: ring.count > 1, word: row_words }
}

// Marks a state, and returns whether it was unvisited.
pub inline fn Marks.visit(edit self, column: u32, row: u32) -> Bool {
  edit word = @words[Int(row) * @row_words + Int(column >> 6)]
  if ((word >> (column & 63)) & 1) != 0 { return false }
  word |= u64(1) << (column & 63)
  true
}

// Marks a start that's still unvisited, and returns it. Another ring's trace can end at any
// of this one's states, so then they're all starts.
pub inline fn Marks.visit_next(edit self, section: Section) -> State? {
  while @row < section.height() {
    starts = if @is_shared { section.width } else { section.row_starts[@row] }
    while @word > 0 {
      @word -= 1
      edit word = @words[@row * @row_words + @word]
      column = 64 * @word + (~word).trailing_zeros()
      if word != u64.max_value() and column < starts {
        word |= word + 1
        @has_found = true
        return section.state_at(column, @row)
      }
    }

    if not @has_found { @row += 1 }
    (@word, @has_found) = (@row_words, false)
  }

  none
}
