// A square of states around the origin, with one bit for each that says if it has been visited.
import ./oscillator { State }

// The largest bitmap takes 512 MB.
pub type Radius = Int where 0 <= it <= 32_767

pub spec fn is_inside(radius: Radius, state: State) -> Bool {
  -radius <= state.x <= radius and -radius <= state.y <= radius
}

// The order of a hunt: row by row, from the lowest y and x.
pub spec fn is_before(one: State, other: State) -> Bool {
  one.y < other.y or (one.y == other.y and one.x < other.x)
}

// A key that sorts states into that order.
pub inline fn row_order(state: State) -> (i32, i32) { (state.y, state.x) }

pub spec fn area(radius: Radius) -> Int { (2 * radius + 1) * (2 * radius + 1) }

pub spec fn index_of(radius: Radius, state: State) -> Int {
  (state.y + radius) * (2 * radius + 1) + state.x + radius
}

spec fn state_at(radius: Radius, index: Int) -> State {
  side = 2 * radius + 1
  State { x: i32.wrap(index % side - radius), y: i32.wrap(index / side - radius) }
}

// Each state of a window, once.
pub spec fn starts(radius: Radius) -> [State] {
  range_list(0, area(radius)).map(index => state_at(radius, index))
}

// These two say that `starts` has no other states, misses none and repeats none.
pub proof fn start_is_inside(radius: Radius, index: Int) {
  require 0 <= index < area(radius)
  claim starts(radius).size == area(radius)
  claim is_inside(radius, starts(radius)[index]), index_of(radius, starts(radius)[index]) == index
}

pub proof fn inside_is_start(radius: Radius, state: State) {
  require is_inside(radius, state)
  claim starts(radius).size == area(radius)
  claim 0 <= index_of(radius, state) < area(radius),
    starts(radius)[index_of(radius, state)] == state
}

spec fn is_set(words: [u64], index: Int) -> Bool {
  0 <= index < 64 * words.size and (words[index / 64] >> (index % 64)) & 1 == 1
}

pub type Window {
  pub readonly radius: Radius,
  words: List<u64>,      // Row by row, from the lowest y and x.
  full_words: Size = 0,  // The words before this one have no unvisited states.
}
  claim @words.size == area(@radius) / 64 + 1, @full_words <= @words.size
  claim every index in area(@radius)..64 * @words.size { is_set(@words, index) }
  claim every index in 0..64 * @full_words { is_set(@words, index) }

pub spec fn Window.has_visited(self, state: State) -> Bool {
  is_inside(@radius, state) and is_set(@words, index_of(@radius, state))
}

pub type Visit = first | again | outside

pub fn Window.new(radius: Radius) -> Window {
  claim result.radius == radius
  claim every state: State { not result.has_visited(state) }

  side = 2 * radius + 1
  size = side * side
  var words = List.filled(size / 64 + 1, u64(0))

  // The bits past the last state start as visited, so that the search needs no test for them.
  words[size / 64] = u64.max_value() <<% (size % 64)
  Window { radius, words }
}

pub inline fn Window.visit(edit self, state: State) -> Visit {
  claim @radius == old @radius
  claim (result == :outside) == not is_inside(@radius, state)
  claim (result == :again) == (old self).has_visited(state)
  claim every other: State {
    @has_visited(other) == ((old self).has_visited(other) or (other == state and result == :first))
  }

  side = 2 * @radius + 1
  column = Int(state.x) + @radius
  row = Int(state.y) + @radius
  if not (0 <= column < side and 0 <= row < side) { return :outside }

  index = row * side + column
  bit = u64(1) << (index & 63)
  edit word = @words[index >> 6]
  if (word & bit) != 0 { return :again }
  word |= bit
  :first
}

pub fn Window.first_unvisited(edit self) -> State? {
  claim @radius == old @radius
  claim every state: State { @has_visited(state) == (old self).has_visited(state) }
  claim if result is some(first) { is_inside(@radius, first) and not @has_visited(first) }
  claim every state: State {
    if is_inside(@radius, state) and not @has_visited(state) {
      result is some(first) and not is_before(state, first)
    }
  }

  while (try @words.get(@full_words)) == u64.max_value() { @full_words += 1 }

  index = @full_words * 64 + (~@words[@full_words]).trailing_zeros()
  side = 2 * @radius + 1
  State { x: i32(index % side - @radius), y: i32(index / side - @radius) }
}
