import ./oscillator { State }
import ./plain { tuned }

type Few = Int where 0 <= it <= 5

test "the best scores are kept, one for each period" (offers: List<(Few, Few)>, top: Few) {
  var ornaments = List<Ornament>()
  for (period, score) in offers {
    start = State { x: i32(ornaments.size % 3), y: i32(ornaments.size / 3) }
    ornaments.push(Ornament { orbit: ClosedOrbit { tuning: tuned("1,1"), start, period }, score })
  }

  var periods = Set<Int>(), expected = List<Ornament>()
  for one in ornaments.sorted_by(each_one => -each_one.score) {
    if expected.size < top and periods.add(one.orbit.period) { expected.push(one) }
  }

  for order in [ornaments, ornaments.reversed()] {
    var ranking = Ranking(top)
    for one in order { ranking.offer(one) }
    expect ranking.best == expected
  }
}
