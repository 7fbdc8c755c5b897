// Picks numbers that are easy to read.

// Returns a number from `low` to `high` that has as few significant digits as any there.
// Both have to be finite.
pub fn roundest(low: F64, high: F64) -> F64 {
  require low <= high

  if low > 0.0 { return shortened(high, low) }
  if high < 0.0 { return -shortened(-low, -high) }
  0.0
}

// Drops the last digits of a positive number, for as long as it stays at or above `least`.
fn shortened(number: F64, least: F64) -> F64 {
  (all_digits, exponent) = number.decimal_digits() else panic("the number is finite")
  var digits = all_digits, dropped = 0
  while digits >= 10 and F64.from_decimal(digits / 10, exponent + dropped + 1) >= least {
    decreases digits

    digits /= 10
    dropped += 1
  }

  F64.from_decimal(digits, exponent + dropped)
}
