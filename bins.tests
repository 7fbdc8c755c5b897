import random

fn whole_numbers(count: Size) -> List<F64> { List.filled_by(count, i => F64(i)) }
fn edges(bins: [Bin]) -> List<(F64, F64)> { bins.map(bin => (bin.low, bin.high)) }

expect divide([], 10).bins.is_empty()
expect edges(divide([2.5, 2.5, 2.5], 10).bins) == [(2.5, 2.5)]

test "whole numbers get whole edges" {
  expect edges(divide(whole_numbers(100), 4).bins)
    == [(0.0, 19.0), (20.0, 39.0), (40.0, 59.0), (60.0, 79.0), (80.0, 100.0)]
}

test "long fractions get short edges" {
  var rng = random.new(1)
  bins = divide(List.filled_by(5000, _ => rng.float() * 100.0), 10).bins
  expect bins.all(bin => bin.low == bin.low.round() and bin.high == bin.high.round())
}

test "each rating has its own bin, which touches the last" {
  bins = divide(List.filled_by(100, i => F64(i % 5 + 1)), 10).bins
  expect edges(bins) == [(1.0, 1.0), (2.0, 2.0), (3.0, 3.0), (4.0, 4.0), (5.0, 5.0)]
  expect bins[1..].all(bin => bin.touches_previous)
}

test "bins don't touch across an empty stretch" {
  bins = divide(whole_numbers(55) + whole_numbers(45).map(n => n + 500.0), 10).bins
  expect bins.filter(bin => not bin.touches_previous).map(bin => bin.low) == [0.0, 500.0]
}

test "an outlier gets its own bin, and doesn't squeeze the others" {
  values = whole_numbers(1000) + [1e12]
  bins = divide(values, 10).bins
  expect bins.all(bin => values.count(value => bin.low <= value <= bin.high) <= 101)
  expect edges(bins).last() == (1e12, 1e12)
}

test "a lone value in a tail gets short edges too" {
  expect edges(divide(whole_numbers(1000) + [2345.678], 10).bins).last() == (2300.0, 2390.0)
}

test "a sparse tail is as wide as it looks" {
  scale = divide(whole_numbers(1000) + [1200.0, 1400.0, 1600.0], 10)
  expect scale.width(scale.bins.size - 3, scale.bins.size - 1).is_near(400.0 / 1590.0, 0.01)
}

fn expect_partition(values: [F64], parts: Int) {
  scale = divide(copy values, parts)
  bins = scale.bins
  for value in values { expect bins.count(bin => bin.low <= value <= bin.high) == 1 }
  for i, bin in bins {
    inside = values.filter(value => bin.low <= value <= bin.high)
    expect inside.min() == bin.least and inside.max() == bin.greatest
    expect inside.size <= values.size.ceil_div(parts) or inside.all(value => value == inside[0])
    expect 0.0 <= scale.width(i, i) <= scale.width(0, i) <= 1.0
    expect i == 0 or bins[i - 1].high <= bin.low
  }
}

test "every value is in exactly one bin" (values: List<F64>, parts: u8) {
  expect_partition(values.filter(value => value.is_finite()), Int(parts) + 1)
}

test "every value is in exactly one bin, among many ties" (values: List<u8>, parts: u8) {
  expect_partition(values.map(value => F64(value % 8) / 10.0), Int(parts % 8) + 1)
}

test "the most extreme numbers can be divided" {
  (huge, tiny) = (F64.max_value(), 5e-324)
  expect_partition([-huge, -tiny, -0.0, 0.0, tiny, 1.0, 1.0 + F64.epsilon(), huge], each(1..10))
  expect_partition([-tiny, -0.0, 0.0, tiny, 2.0 * tiny, 3.0 * tiny], each(1..10))
}
