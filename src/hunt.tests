import ./oscillator { State }
import ./plain { tuned }

type Few = Int where 0 <= it <= 5

test "the catalog lists each tuning once, and its default hunt has about a million starts" {
  expect Set.of(catalog()).size == catalog().size
  expect catalog().size * 65 * 65 == 1_068_925
}

test "the best scores are kept, one for each period" (offers: List<(Few, Few)>, top: Few) {
  var best = List<Ornament>(), ornaments = List<Ornament>()
  for (period, score) in offers {
    start = State { x: i32(ornaments.size), y: 0 }
    ornament = Ornament { orbit: ClosedOrbit { tuning: tuned("1,1"), start, period }, score }
    offer(edit best, ornament, top)
    ornaments.push(ornament)
  }

  var periods = Set<Int>(), expected = List<Ornament>()
  for one in ornaments.sorted_by(each_one => -each_one.score) {
    if expected.size < top and periods.add(one.orbit.period) { expected.push(one) }
  }

  expect best == expected
}

test "every tuning's best comes before any second best" {
  dull = tuned("0,0")
  rich = tuned("0-4,0+4")
  best = hunt([dull, rich], 12, 10_000, 4).best
  expect best.map(one => one.orbit.tuning) == [rich, dull, rich, dull]
  expect best[2].score > best[1].score
}
