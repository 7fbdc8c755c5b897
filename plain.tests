// Groups that are plain to see have to be found, whatever else the table has, and only once.

import random
import ./samples { Sample, table_of }
import ./subspace { Group, Options, find_groups }

fn groups_in(sample: Sample, options: Options = Options {}) -> List<Group> {
  outcome =
    find_groups(sample.names, sample.records, Options { ..options, categories: sample.categories })
  :complete(groups) = outcome else panic("the search was cut short")
  groups
}

// Whether one group has 90% of the records from `from` up to `to`, and they're 90% of its members.
fn are_found(groups: [Group], from: Size, to: Size) -> Bool {
  groups.any(found => {
    found.members.count(row => from <= row < to) * 10 >= max(to - from, found.members.size) * 9
  })
}

// test/skewed.stet has the same table with 100,000 records.
test "a large group in skewed columns is found in a large table" {
  sample = table_of(30_000, start: each(1..=10), cell: (row, column, x) => match column {
    1 if row < 21_000 => 200 + x % 100
    2 if row < 21_000 => 5 + x % 20
    1 | 2 => (-100.0 * (F64(x) / 2147483647.0).ln()).floor().to_int()
    else => none
  })

  expect are_found(groups_in(sample), 0, 21_000)
}

// Each range has up to a fifth of the other records, as README.md allows, and is a peak.
test "a large group is found wherever it is in skewed columns" (seed: u32) {
  var rng = random.new(Int(seed) + 1)
  var sample = Sample.noise(12_000, 2, seed)
  size = rng.between(5000, 10_500)
  for column in 0..2 {
    start = if column == 0 { 150.0 + 150.0 * rng.float() } else { 200.0 * rng.float().powi(3) }
    width = min(20.0 * (start / 100.0).exp(), 100.0) * (0.5 + 0.5 * rng.float())
    sample.fill(0, size, column, (edit values) => start + width * values.float())
    sample.fill(size, 12_000, column, (edit values) => -100.0 * (1.0 - values.float()).ln())
  }

  expect are_found(groups_in(sample), 0, size)
}
