fn check_tour(centres: [Spot]) {
  circles = List.filled_by(centres.size, index => Circle { centre: centres[index], radius: index })
  tour = ordered(circles)
  expect tour.sorted_by(circle => circle.radius) == circles

  var here = Spot { x: 0, y: 0 }
  for turn, circle in tour {
    expect here.squared_distance_to(circle.centre)
      == tour[turn..].map(later => here.squared_distance_to(later.centre)).min()
    here = circle.centre
  }
}

test "a tour takes each circle once, and always the nearest that's left" (centres: List<Spot>) {
  check_tour(centres)
}

test "so it does with no circles, and with many that share a line or a centre" {
  (count, columns, rows) = each((0, 1, 1), (300, 1, 1), (300, 1, 301), (500, 17, 13))
  check_tour(List.filled_by(count, n => Spot { x: 7 * n % columns, y: 5 * n % rows }))
}
