// Picks numbers that are easy to read, and measures between numbers of any size.

must not panic

// No float needs more significant digits.
const max_digits = 17

// Returns a number from `low` to `high` that has as few significant digits as any there.
pub fn roundest(low: F64, high: F64) -> F64 {
  require low <= high
  claim low <= result <= high

  if low > 0.0 { return shortened(high, low) }
  if high < 0.0 { return -shortened(-low, -high) }
  0.0
}

// Drops the last digits of a positive number, for as long as it stays at or above `least`.
fn shortened(number: F64, least: F64) -> F64 {
  require least <= number
  claim least <= result <= number

  (all_digits, exponent) = number.decimal_digits() else return number
  var digits = all_digits, shortest = number
  for dropped in 1..=max_digits {
    digits /= 10
    shorter = F64.from_decimal(digits, exponent + dropped)
    if not least <= shorter <= number { break }
    shortest = shorter
  }

  shortest
}

// The whole distance between two finite numbers can overflow.
pub fn half_distance(low: F64, high: F64) -> F64 { high / 2.0 - low / 2.0 }
