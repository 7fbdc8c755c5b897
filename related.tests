// Tables with columns that go together. Each has 3,000 records.

import ./samples { Sample, table_of }
import ./subspace { Group, Options, find_groups }

// The first 300 records agree on c1 and c2.
fn planted(cell: fn(Int, Int) -> Int?) -> Sample {
  table_of(3000, (row, column, x) => match column {
    1 if row < 300 => 20 + x % 10
    2 if row < 300 => 50 + x % 10
    else => cell(column, x)
  })
}

// Works a column out from each record's entry there, and its entry in a leading column.
fn Sample.derive(edit self, column: Size, leader: Size, value: fn(F64, F64) -> F64) {
  for edit record in @records {
    own = record[column] else panic("no value is missing")
    record[column] = record[leader].map(leading => value(leading, own))
  }
}

fn in_two_units() -> Sample {
  var sample = planted((_, _) => none)
  sample.derive(9, 8, (celsius, _) => 2.0 * celsius + 32.0)
  sample
}

fn groups_in(sample: Sample, related: [List<Text>]) -> List<Group> {
  options = Options { categories: sample.categories, related }
  :complete(groups) = find_groups(sample.names, sample.records, options) else {
    panic("the search was cut short")
  }

  groups
}

test "the tables are filled in as the owner's were" {
  expect in_two_units().records[0].filter_map(entry => entry)
    == [71.0, 24.0, 56.0, 37.0, 41.0, 83.0, 61.0, 5.0, 91.0, 214.0]
}

test "lists of fewer than two names relate nothing" {
  groups = groups_in(in_two_units(), [])
  expect groups.size == 71 and groups_in(in_two_units(), [[], ["c8"]]) == groups
}

test "a list is refused if it has a name that isn't a column, or has one twice" {
  sample = in_two_units()
  expect groups_in(sample, [["c8", "c10"]]) fails :unknown_related("c10")
  expect groups_in(sample, [["c10"]]) fails :unknown_related("c10")
  expect groups_in(sample, [["c8", "c9", "c8"]]) fails :repeated_related("c8")
  expect groups_in(sample, [["c8", "c9"], [], ["c1", "c1"]]) fails :repeated_related("c1")
}
