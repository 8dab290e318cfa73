// Counts the states that pieces of orbits have in the window.
import ./lanes { Rule }
import ./oscillator { State, Tuning }
import ./trace { Piece }
import ./window { Radius }

const lane_count = 32

// Orders the window's states as a hunt takes them: row by row, from the lowest y and x.
pub type Rank = u32
pub const no_rank: Rank = u32.max_value()

pub fn rank_of(state: State, radius: Radius) -> Rank? {
  if not (-radius <= state.x <= radius and -radius <= state.y <= radius) { return none }
  u32(((state.y + radius) << 16) | (state.x + radius))
}

pub fn state_at(rank: Rank, radius: Radius) -> State {
  State { x: i32(Int(rank & 0xffff) - radius), y: i32(Int(rank >> 16) - radius) }
}

pub data Count { inside: u32 = 0, first: Rank = no_rank }

pub fn total(counts: [Count]) -> Count {
  var sum = Count {}
  for one in counts {
    sum = Count { inside: sum.inside + one.inside, first: min(sum.first, one.first) }
  }

  sum
}

simd fn count_batch(
  rule: Rule,
  radius: Radius,
  pieces: [Piece],
  batch: [Int],
  edit counts: [Count],
) {
  require batch.size <= lane_count

  var x = [i32(0); lane_count], y = copy x, lengths = copy x, longest: i32 = 0
  for k, index in batch {
    (x[k], y[k], lengths[k]) =
      (pieces[index].start.x, pieces[index].start.y, i32(pieces[index].steps))
    longest = max(longest, lengths[k])
  }

  // As an unsigned number, a row or column before the window is larger than any in it.
  var inside = [u32(0); lane_count], first = [no_rank; lane_count]
  (shift, last) = (i32(radius), u32(2 * radius))
  rule.specialized(
    known => for step in 0..longest {
      for k in 0..lane_count {
        (column, row) = (u32.wrap(x[k] +% shift), u32.wrap(y[k] +% shift))
        is_inside = (max(column, row) <= last) & (i32(step) < lengths[k])
        inside[k] = if is_inside { inside[k] +% 1 } else { inside[k] }
        first[k] = if is_inside { min(first[k], (row <<% 16) | column) } else { first[k] }
      }

      known.step(edit x, edit y)
    }
  )

  for k, index in batch { counts[index] = Count { inside: inside[k], first: first[k] } }
}

// The pieces have to come from the tracer, which has seen that they stay in range.
pub fn count(tuning: Tuning, radius: Radius, pieces: [Piece]) -> List<Count> {
  var counts = List.filled(pieces.size, Count {})
  var order = List.filled_by(pieces.size, index => index)
  order.sort_by_int(index => pieces[index].steps)
  for batch in order.chunks(lane_count) {
    count_batch(Rule(tuning), radius, pieces, batch, edit counts)
  }

  counts
}
