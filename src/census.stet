// Counts the states that pieces of orbits have in the window.
import ./lanes { Rule, Span, Word }
import ./oscillator { State, Tuning }
import ./trace { Piece }
import ./window { Radius }

const lane_count = 32

// Orders the window's states as a hunt takes them: row by row, from the lowest y and x.
pub type Rank = u32
pub const no_rank: Rank = u32.max_value()

pub fn rank_of(state: State, radius: Radius) -> Rank? {
  if not (-radius <= state.x <= radius and -radius <= state.y <= radius) { return none }
  u32(((state.y + radius) << 16) | (state.x + radius))
}

pub fn state_at(rank: Rank, radius: Radius) -> State {
  State { x: i32(Int(rank & 0xffff) - radius), y: i32(Int(rank >> 16) - radius) }
}

pub data Count { inside: u32 = 0, first: Rank = no_rank }

pub fn total(counts: [Count]) -> Count {
  var sum = Count {}
  for one in counts {
    sum = Count { inside: sum.inside + one.inside, first: min(sum.first, one.first) }
  }

  sum
}

// How many pieces a core takes at a time.
const pieces_in_job = 2048

// An i16 can count this many steps.
const round_steps = 1 << 14

// A batch has the indexes of its pieces, with the longest last.
simd fn count_batch<T: Word>(
  rule: Rule,
  window: Span<T>,
  pieces: [Piece],
  batch: [Int],
  edit counts: [Count],
) {
  require 1 <= batch.size <= lane_count

  (zero, one) = (T.narrowed(0), T.narrowed(1))
  var x = [zero; lane_count], y = [zero; lane_count], lengths = [zero; lane_count]
  for k, index in batch {
    (x[k], y[k]) = (T.narrowed(pieces[index].start.x), T.narrowed(pieces[index].start.y))
  }

  longest = pieces[batch[batch.size - 1]].steps
  var first_row = [window.size; lane_count], first_column = [window.size; lane_count]
  for done in 0..longest by round_steps {
    for k, index in batch {
      lengths[k] = T.narrowed((pieces[index].steps - done).clamp(0, round_steps))
    }

    var inside = [zero; lane_count], step = zero
    rule.specialized(
      known => for _ in 0..min(longest - done, round_steps) {
        for k in 0..lane_count {
          (column, row) = (window.offset_of(x[k]), window.offset_of(y[k]))
          counts_now = step.is_below(lengths[k]) & column.is_below(window.size)
          inside[k] = if counts_now & row.is_below(window.size) {
            inside[k].plus(one)
          } else {
            inside[k]
          }

          is_lower = counts_now & row.is_below(first_row[k])
          is_lefter = counts_now & (row == first_row[k]) & column.is_below(first_column[k])
          first_column[k] = if is_lower | is_lefter { column } else { first_column[k] }
          first_row[k] = if is_lower { row } else { first_row[k] }
        }

        known.step(edit x, edit y)
        step = step.plus(one)
      }
    )

    for k, index in batch { counts[index].inside += inside[k].unsigned() }
  }

  for k, index in batch {
    if counts[index].inside == 0 { continue }
    counts[index].first = (first_row[k].unsigned() << 16) | first_column[k].unsigned()
  }
}

// The pieces have to come from a tracer with lanes of T or narrower, which has seen that they fit.
pub fn count<T: Word>(tuning: Tuning, radius: Radius, pieces: [Piece]) -> List<Count> {
  var counts = List.filled(pieces.size, Count {})
  (rule, window) = (Rule(tuning), lanes.span<T>(-radius, 2 * radius + 1))
  counts.parallel_chunks(pieces_in_job, (first, edit part) => {
    var order = List.filled_by(part.size, index => index)
    order.sort_by_int(index => pieces[first + index].steps)
    for batch in order.chunks(lane_count) {
      count_batch(rule, window, pieces[first..], batch, edit part)
    }
  })

  counts
}
