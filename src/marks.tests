import ./oscillator { Tuning }
import ./plain { tuned }

type Rings = Int where 1 <= it <= 9

// Takes the rings' starts, and checks that none of them has a state that another has.
fn starts_of(tuning: Tuning, section: Section, count: Size) -> Set<State> {
  var starts = Set<State>()
  for index in 0..count {
    var visited = Marks(section, Lens(tuning), Ring { index, count })
    while visited.visit_next(section) is some(start) { expect starts.add(start) }
    for start in starts {
      expect not visited.visit(u32(start.x - section.left), u32(start.y - section.bottom))
    }
  }

  starts
}

test "each state of a section is in exactly one ring" (tuning: Tuning, radius: u8, count: Rings) {
  section = Section(tuning, radius / 3)
  expected = if count == 1 { section.row_starts.sum() } else { section.size() }
  expect starts_of(tuning, section, count).size == expected
}

test "a ring keeps only its own part of a strip" {
  (tuning, ring) = (tuned("0-3,1-4"), Ring { index: 4, count: 8 })
  section = Section(tuning, 2000)
  expect 64 * Marks(section, Lens(tuning), ring).words.size < section.size() / 3
}
