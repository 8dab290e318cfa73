// The algebra behind a fence. Each half of a step moves one coordinate, v, by p times the other, w.
// The other half's gain is q.
part of fence

spec fn energy(p: Int, q: Int, v: Int, w: Int) -> Int {
  unit * q * v * v - p * q * v * w + unit * p * w * w
}

// Energies up to the limit have w within its side, by `is_in_ellipse`.
spec fn is_within(limit: Int, p: Int, q: Int, w_side: Int) -> Bool {
  4 * unit * limit <= p * (4 * unit * unit - p * q) * w_side * w_side
}

spec fn added(error: Int, q: Int, v_side: Int) -> Int { error * unit * q * (2 * v_side + error) }

spec fn is_sound(fence: Fence) -> Bool {
  (on_x, on_y) = (fence.tuning.on_x, fence.tuning.on_y)
  (a, b) = (gain_of(on_x), gain_of(on_y))
  fence.by_xx == unit * b
    and fence.by_xy == a * b
    and fence.by_yy == unit * a
    and fence.x_side <= fence.largest
    and fence.y_side <= fence.largest
    and is_within(fence.limit, a, b, fence.y_side)
    and is_within(fence.limit, b, a, fence.x_side)
    and fence.growth
      == added(error_of(on_x), b, fence.x_side) + added(error_of(on_y), a, fence.y_side)
}

proof fn rounding_is_bounded(pull: Pull, value: Int) {
  claim (gain_of(pull) * value - unit * exact.pulled(pull, value)).abs() <= error_of(pull) * unit

  // Each copy rounds down by less than 1.
  copy_is_close(value, pull.shift)
  if pull.trim is :plus(finer) | :minus(finer) { copy_is_close(value, finer) }
}

proof fn copy_is_close(value: Int, shift: oscillator.Shift) {
  claim 0 <= (unit >> shift) * value - unit * value.floor_div(1 << shift) <= Int(shift > 0) * unit
}

proof fn square_is_positive(factor: Int, value: Int) {
  require factor >= 0
  claim factor * value * value >= 0
}

proof fn square_is_within(factor: Int, value: Int, side: Int) {
  require factor > 0, side >= 0, factor * value * value <= factor * side * side
  claim -side <= value <= side
}

proof fn is_in_ellipse(p: Gain, q: Gain, v: Int, w: Int, v_side: Side, w_side: Side, limit: Int) {
  require energy(p, q, v, w) <= limit,
    is_within(limit, p, q, w_side),
    is_within(limit, q, p, v_side)
  claim -w_side <= w <= w_side
  claim (2 * unit * v - p * w).abs() <= 2 * unit * v_side

  (lean, roundness) = (2 * unit * v - p * w, 4 * unit * unit - p * q)

  // The energy is a sum of two squares, so neither is over the limit.
  prove 4 * unit * energy(p, q, v, w) == q * lean * lean + p * roundness * w * w
  square_is_positive(q, lean)
  square_is_positive(p * roundness, w)
  square_is_within(p * roundness, w, w_side)
  square_is_within(q, lean, 2 * unit * v_side)
}

proof fn product_is_within(a: Int, b: Int, most_a: Int, most_b: Int, factor: Int) {
  require a.abs() <= most_a, b.abs() <= most_b, factor >= 0
  claim factor * a * b <= factor * most_a * most_b
}

proof fn half_step(
  p: Gain,
  q: Gain,
  v: Int,
  w: Int,
  moved: Int,
  error: Int,
  v_side: Side,
  w_side: Side,
  limit: Int,
) {
  require energy(p, q, v, w) <= limit,
    is_within(limit, p, q, w_side),
    is_within(limit, q, p, v_side)
  require (unit * (moved - v) + p * w).abs() <= error * unit
  claim energy(p, q, moved, -w) <= energy(p, q, v, w) + added(error, q, v_side)

  rounding = unit * (moved - v) + p * w
  is_in_ellipse(p, q, v, w, v_side, w_side, limit)

  // Only the rounding changes the energy.
  prove energy(p, q, moved, -w) - energy(p, q, v, w) == q * rounding * (moved + v)
  product_is_within(rounding, moved + v, error * unit, 2 * v_side + error, q)
}
