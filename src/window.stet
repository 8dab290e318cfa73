// A square of states around the origin, with one bit for each that says if it has been visited.
import ./oscillator { State }

// The largest bitmap takes 512 MB.
pub type Radius = Int where 0 <= it <= 32_767

pub type Window {
  radius: Radius,
  words: List<u64>,      // Row by row, from the lowest y and x.
  full_words: Size = 0,  // The words before this one have no unvisited states.
}

pub type Visit = first | again | outside

pub fn Window.new(radius: Radius) -> Window {
  side = 2 * radius + 1
  size = side * side
  var words = List.filled(size / 64 + 1, u64(0))

  // The bits past the last state start as visited, so that the search needs no test for them.
  words[size / 64] = u64.max_value() <<% (size % 64)
  Window { radius, words }
}

pub inline fn Window.visit(edit self, state: State) -> Visit {
  side = 2 * @radius + 1
  column = Int(state.x) + @radius
  row = Int(state.y) + @radius
  if not (0 <= column < side and 0 <= row < side) { return :outside }

  index = row * side + column
  bit = u64(1) << (index & 63)
  edit word = @words[index >> 6]
  if (word & bit) != 0 { return :again }
  word |= bit
  :first
}

pub fn Window.first_unvisited(edit self) -> State? {
  while (try @words.get(@full_words)) == u64.max_value() { @full_words += 1 }

  index = @full_words * 64 + (~@words[@full_words]).trailing_zeros()
  side = 2 * @radius + 1
  State { x: i32(index % side - @radius), y: i32(index / side - @radius) }
}
