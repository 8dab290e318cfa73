import ./plain { tuned }

type SmallBudget = Int where 1 <= it <= 500

test "a point that never moves has period 1" {
  expect fate_of(tuned("3,3"), State { x: 7, y: 7 }, 1) == :closed(1)
}

test "a period that equals the budget is found, and a longer one is unresolved" {
  start = State { x: 5, y: 0 }
  expect fate_of(tuned("0,0"), start, 6) == :closed(6)
  expect fate_of(tuned("0,0"), start, 5) == :over_budget(5)
}

test "an orbit that would close with wider integers is still unresolved" {
  expect fate_of(tuned("0,0"), State { x: -2_147_483_648, y: 0 }, 6) == :out_of_range(3)
}

test "a closed orbit shows each of its states once" {
  var states = List<Text>()
  _ = follow(tuned("0,0"), State { x: 1, y: 0 }, 99, state => states.push("{state}"))
  expect states.join(", ") == "1 0, 1 1, 0 1, -1 0, -1 -1, 0 -1"
}

test "any orbit ends as plain stepping says" (tuning: Tuning, start: State, budget: SmallBudget) {
  expect fate_of(tuning, start, budget) == plain.fate(tuning, start, budget)
}

test "tiny orbits have the periods that plain stepping finds" {
  tuning = tuned(each("1,2", "3,3", "0-4,0+5"))
  start = State { x: i32(each(-3..4)), y: 9 }
  expect fate_of(tuning, start, 100_000) is :closed(_)
  expect fate_of(tuning, start, 100_000) == plain.fate(tuning, start, 100_000)
}
