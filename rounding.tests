expect roundest(38.71, 41.26) == 40.0
expect roundest(41.26, 42.5) == 42.0
expect roundest(0.01234, 0.01251) == 0.0125
expect roundest(-41.26, -38.71) == -40.0
expect roundest(-3.2, 817.0) == 0.0
expect roundest(39.9, 39.99) == 39.9
expect roundest(0.1 + 0.2, 0.1 + 0.2) == 0.1 + 0.2
expect roundest(F64.max_value(), F64.max_value()) == F64.max_value()

test "the roundest number lies between its bounds" (a: F64, b: F64) {
  if not a.is_finite() or not b.is_finite() { return }
  (low, high) = if a <= b { (a, b) } else { (b, a) }
  expect low <= roundest(low, high) <= high
}
