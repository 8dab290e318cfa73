// A bitmap that says which states of a section have been visited.
//
// To share a hunt among cores, a section is cut into rings, which orbits seldom leave. Each has a
// bitmap of its own, in which the other rings' states start as visited.
import masks
import ./lanes { RoughLens }
import ./lens { Lens }
import ./oscillator { State }
import ./section { Section }

// One of `count` rings, from the inside out.
pub data Ring { index: Size, count: Size }

inline fn Ring.index_at(self, rough: RoughLens, x: i32, y: i32) -> i32 {
  min(i32(rough.squared_radius(x, y).to_int_clamped(0, 1 << 20)), i32(@count - 1))
}

pub type Marks {
  row_words: Int where 0 <= it <= 1 << 26,
  words: List<u64>,
  is_shared: Bool,

  // The starts are taken a row at a time. The cursor goes round a row's words, from the outside in,
  // and takes one from each. So the lanes are on different orbits, and the longest begin early.
  row: Size = 0,
  word: Size = 0,
  has_found: Bool = false,  // In this time round the row.
}

// Rings have equal areas, and so about as many steps. A word whose ends are in one ring is all
// given to that ring.
simd fn keep_to_ring(edit words: [u64], row_words: Size, section: Section, lens: Lens, ring: Ring) {
  rough = RoughLens(lens, F64(ring.count).sqrt() / max(section.outer_radius(lens), 1.0))
  var owners = List.filled(row_words + 1, i32(0))
  for row in 0..section.height() {
    start = section.state_at(0, row)
    for column, edit owner in owners {
      owner = ring.index_at(rough, start.x +% i32.wrap(64 * column), start.y)
    }

    for column, edit word in words[row * row_words..(row + 1) * row_words] {
      if owners[column] != owners[column + 1] {
        x = start.x +% i32.wrap(64 * column)
        word = masks.bitmask_x64(k => ring.index_at(rough, x +% i32(k), start.y) != ring.index)
      } else if owners[column] != ring.index {
        word = u64.max_value()
      }
    }
  }
}

pub fn Marks.new(section: Section, lens: Lens, ring: Ring) -> Marks {
  row_words = section.width.ceil_div(64)
  var words = List.filled(row_words * section.height(), u64(0))
  if ring.count > 1 { keep_to_ring(edit words, row_words, section, lens, ring) }
  Marks { row_words, words, is_shared: ring.count > 1, word: row_words }
}

// Marks a state, and returns whether it was unvisited.
pub inline fn Marks.visit(edit self, column: u32, row: u32) -> Bool {
  edit word = @words[Int(row) * @row_words + Int(column >> 6)]
  if ((word >> (column & 63)) & 1) != 0 { return false }
  word |= u64(1) << (column & 63)
  true
}

// Marks a start that's still unvisited, and returns it. Another ring's trace can end at any
// of this one's states, so then they're all starts.
pub inline fn Marks.visit_next(edit self, section: Section) -> State? {
  while @row < section.height() {
    starts = if @is_shared { section.width } else { section.row_starts[@row] }
    edit words = @words[@row * @row_words..(@row + 1) * @row_words]
    while words[..@word].find_last_where(word => word != u64.max_value()) is some(index) {
      @word = index
      column = 64 * index + (~words[index]).trailing_zeros()
      if column < starts {
        words[index] |= words[index] + 1
        @has_found = true
        return section.state_at(column, @row)
      }
    }

    if not @has_found { @row += 1 }
    (@word, @has_found) = (@row_words, false)
  }

  none
}
