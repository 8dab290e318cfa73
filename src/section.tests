import ./hunt
import ./plain { tuned }

fn Section.has(self, state: State) -> Bool {
  @row_starts.get(Int(state.y) - @bottom) is some(starts) and 0 <= Int(state.x) - @left < starts
}

fn is_caught(section: Section, tuning: Tuning, start: State) -> Bool {
  var later = start, earlier = start
  for _ in 0..=section.lag {
    if section.has(later) or section.has(earlier) { return true }
    later = plain.step(tuning, later) else return false
    earlier = tuning.step_back(earlier) else return false
  }

  false
}

test "every state of a small window is caught" {
  tuning = tuned(each("0,0", "0,1", "2,2", "0+1,2", "2,0+1", "0+2,1-5", "0+1,0+1", "3,1-2", "0,9"))
  section = Section(tuning, 30)
  for y in -30..=30 {
    for x in -30..=30 {
      expect is_caught(section, tuning, State { x: i32(x), y: i32(y) })
    }
  }
}

// The corners have the largest swings, which are the hardest to catch.
fn check_corners(tuning: Tuning, radius: Radius, depth: Int) {
  section = Section(tuning, radius)
  for y in max(radius - depth, 0)..=radius {
    for x in max(radius - depth, 0)..=radius {
      for (left, low) in [(-x, -y), (-x, y), (x, -y), (x, y)] {
        expect is_caught(section, tuning, State { x: i32(left), y: i32(low) })
      }
    }
  }
}

test "the corners of any window are caught" (tuning: Tuning, radius: Radius) {
  check_corners(tuning, radius, 3)
}

test "the corners are caught for each tuning of the catalog" {
  for tuning in hunt.catalog() { check_corners(tuning, 1024, 3) }
}

test "a strip is a small part of a large window, unless the turn is slow or a simple fraction" {
  expect Section(tuned("0-3,1-4"), 8192).size() < 16_385 * 16_385 / 10
  expect not Section(tuned("0,17"), 512).is_strip
  expect not Section(tuned("0,0"), 512).is_strip
}
