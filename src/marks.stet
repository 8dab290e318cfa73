// A bitmap that says which states of a section have been visited.
//
// To share a hunt among cores, a section is cut into rings, which orbits seldom leave. Each has a
// bitmap of its own, in which the other rings' states start as visited.
import ./lens { Lens }
import ./oscillator { State }
import ./section { Section }
import ./window { Visit }

// One of `count` rings, from the inside out.
pub data Ring { index: Size, count: Size }

pub type Marks {
  half_height: Size,
  width: Size,
  lefts: List<i32>,
  row_words: Size,
  words: List<u64>,
  full_words: Size = 0,  // The words before this one have no unvisited states.
}

// A ring's area, and so its number of steps, grows as the square of its radius.
fn Ring.owns(self, position: Int, positions: Int) -> Bool {
  from_middle = 2 * position + 1 - positions
  from_middle * from_middle * @count / (positions * positions) == @index
}

pub fn Marks.new(section: Section, lens: Lens, ring: Ring) -> Marks {
  row_words = section.width.ceil_div(64)
  rows = section.lefts.size
  is_cut_by_rows = not section.is_strip and lens.stretch < 1.0
  var row = List.filled_by(row_words, column => {
    if is_cut_by_rows or ring.owns(column, row_words) { u64(0) } else { u64.max_value() }
  })

  // The bits past a row's end start as visited too, so that the search needs no test for them.
  if section.width % 64 != 0 {
    row[row_words - 1] |= u64.max_value() <<% (section.width % 64)
  }

  var words = List<u64>()
  words.reserve(rows * row_words)
  for index in 0..rows {
    if is_cut_by_rows and not ring.owns(index, rows) {
      words.grow_by(row_words, u64.max_value())
    } else {
      words.extend(row)
    }
  }

  Marks {
    half_height: section.half_height,
    width: section.width,
    lefts: section.lefts,
    row_words,
    words,
  }
}

// y has to be in one of the section's rows.
pub inline fn Marks.visit(edit self, x: i32, y: i32) -> Visit {
  row = Int(y) + @half_height
  column = Int(x) - Int(@lefts[row])
  if not (0 <= column < @width) { return :outside }

  bit = u64(1) << (column & 63)
  edit word = @words[row * @row_words + (column >> 6)]
  if (word & bit) != 0 { return :again }
  word |= bit
  :first
}

// Marks the first state that's still unvisited, and returns it.
pub inline fn Marks.visit_next(edit self) -> State? {
  while (try @words.get(@full_words)) == u64.max_value() { @full_words += 1 }

  edit word = @words[@full_words]
  bit = (~word).trailing_zeros()
  word |= word + 1
  row = @full_words / @row_words
  column = @full_words % @row_words * 64 + bit
  State { x: i32(@lefts[row] + column), y: i32(row - @half_height) }
}
