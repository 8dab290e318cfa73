// A bitmap that says which states of a section have been visited.
//
// To share a hunt among cores, a section is cut into rings, which orbits seldom leave. Each has a
// bitmap of its own, in which the other rings' states count as visited.
import masks
import ./lanes { RoughLens }
import ./lens { Lens }
import ./oscillator { State }
import ./section { Section }

// One of `count` rings, from the inside out.
pub data Ring { index: Size, count: Size }

type Small = Int where 0 <= it < 1 << 30

// A word has 64 states of a row, and a slab has such a word for each row. Only the slabs that the
// ring has a part of are kept, which in a strip are few.
pub type Marks {
  height: Small,
  first_slab: Small,
  slabs: Small,
  words: List<u64>,
  is_shared: Bool,

  // The starts are taken a row at a time. The cursor goes round a row's words, from the outside in,
  // and takes one from each. So the lanes are on different orbits, and the longest begin early.
  row: Small = 0,
  slab: Small = 0,
  has_found: Bool = false,  // In this time round the row.
}

// The squared radius where a ring begins, if the section's edge is at 1. A ring's steps grow with
// its area and its marks with its width, and the two take about as long.
fn inner_edge(index: Size, count: Size) -> F32 {
  if index == count { return F32.infinity() }
  F32((((1.0 + 8.0 * F64(index) / F64(count)).sqrt() - 1.0) / 2.0).powi(2))
}

// Fills a slab whose first state is `corner`, and returns whether the ring may have any of it. A
// state counts as lying between its word's ends, so that most words are settled by those alone.
simd fn Ring.fill(self, rough: RoughLens, corner: State, edit slab: [u64]) -> Bool {
  (inner, outer) = (inner_edge(@index, @count), inner_edge(@index + 1, @count))
  var touched: u32 = 0
  for top in 0..slab.size by 16 {
    first_y = i32(corner.y + top)
    touched |= masks.bitmask_x16(k => {
      (low, high) = word_range(rough, corner.x, first_y +% i32(k))
      (high >= inner) & (low < outer)
    })
  }

  if touched == 0 { return false }
  for row, edit word in slab {
    y = i32(corner.y + row)
    (low, high) = word_range(rough, corner.x, y)
    if high < inner or low >= outer {
      word = u64.max_value()
    } else if inner <= low and high < outer {
      word = 0
    } else {
      word = split_word(
        rough,
        corner.x,
        y,
        if low < inner { inner } else { 0.0 },
        if high >= outer { outer } else { F32.infinity() },
      )
    }
  }

  true
}

// Sets the bits of the states that are outside two squared radii.
simd fn split_word(rough: RoughLens, x: i32, y: i32, inner: F32, outer: F32) -> u64 {
  masks.bitmask_x64(k => {
    squared = rough.squared_radius(x +% i32(k), y)
    (squared < inner) | (squared >= outer)
  })
}

inline fn word_range(rough: RoughLens, x: i32, y: i32) -> (F32, F32) {
  (first, last) = (rough.squared_radius(x, y), rough.squared_radius(x +% 63, y))
  (if first < last { first } else { last }, if first < last { last } else { first })
}

fn unvisited(section: Section) -> Marks {
  (height, slabs) = (section.height(), section.width.ceil_div(64))
  words = List.filled(height * slabs, u64(0))
  Marks { height, first_slab: 0, slabs, words, is_shared: false, slab: slabs }
}

pub fn Marks.new(section: Section, lens: Lens, ring: Ring) -> Marks {
  if ring.count == 1 { return unvisited(section) }

  (height, slabs) = (section.height(), section.width.ceil_div(64))
  rough = RoughLens(lens, 1.0 / max(section.outer_radius(lens), 1.0))
  var slab = List.filled(height, u64(0)), words = List<u64>(), first_slab = 0
  for index in 0..slabs {
    if not ring.fill(rough, section.state_at(64 * index, 0), edit slab) { continue }
    if words.is_empty() { first_slab = index }
    words.grow_to((index - first_slab) * height, u64.max_value())
    words.extend(slab)
  }

  kept = words.size / height
  Marks { height, first_slab, slabs: kept, words, is_shared: true, slab: kept }
}

// A bitmap of the whole section, in which just these states are visited.
pub fn Marks.of(section: Section, visited: [State]) -> Marks {
  var marks = unvisited(section)
  for state in visited {
    _ = marks.visit(u32(state.x - section.left), u32(state.y - section.bottom))
  }

  marks
}

// Marks a state, and returns whether it was unvisited.
pub inline fn Marks.visit(edit self, column: u32, row: u32) -> Bool {
  edit word = @words.get((Int(column >> 6) - @first_slab) * @height + Int(row)) else return false
  if ((word >> (column & 63)) & 1) != 0 { return false }
  word |= u64(1) << (column & 63)
  true
}

// Marks a start that's still unvisited, and returns it. Another ring's trace can end at any of this
// one's states, so then they're all starts.
pub inline fn Marks.visit_next(edit self, section: Section) -> State? {
  while @row < @height {
    starts = if @is_shared { section.width } else { section.row_starts[@row] }
    for slab in reverse 0..@slab {
      edit word = @words[slab * @height + @row]
      if word == u64.max_value() { continue }
      column = 64 * (@first_slab + slab) + (~word).trailing_zeros()
      if column >= starts { continue }
      word |= word + 1
      (@slab, @has_found) = (slab, true)
      return section.state_at(column, @row)
    }

    if not @has_found { @row += 1 }
    (@slab, @has_found) = (@slabs, false)
  }

  none
}
