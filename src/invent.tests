test "every seed gives several pendulums, near whole rates but not all on them" (seed: Int) {
  errors = pendulums(seed).map(one => (one.rate.units + 500) % 1000 - 500)
  expect errors.size >= 2 and errors.all(error => error.abs() <= 16)
  expect errors.any(error => error != 0)
}
