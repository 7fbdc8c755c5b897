// Groups that are plain to see have to be found, whatever else the table has, and only once.

import ./samples { Sample, table_of }
import ./subspace { Group, Options, find_groups }

fn groups_in(sample: Sample, options: Options = Options {}) -> List<Group> {
  outcome =
    find_groups(sample.names, sample.records, Options { ..options, categories: sample.categories })
  :complete(groups) = outcome else panic("the search was cut short")
  groups
}

// Whether one group has 90% of the records from `from` up to `to`, and they're 90% of its members.
fn are_found(groups: [Group], from: Size, to: Size) -> Bool {
  groups.any(found => {
    found.members.count(row => from <= row < to) * 10 >= max(to - from, found.members.size) * 9
  })
}

// test/skewed.stet has the same table with 100,000 records.
test "a large group in skewed columns is found in a large table" {
  sample = table_of(30_000, start: each(1..=10), cell: (row, column, x) => match column {
    1 if row < 21_000 => 200 + x % 100
    2 if row < 21_000 => 5 + x % 20
    1 | 2 => (-100.0 * (F64(x) / 2147483647.0).ln()).floor().to_int()
    else => none
  })

  expect are_found(groups_in(sample), 0, 21_000)
}
