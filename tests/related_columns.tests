// Tables with columns that go together. Each has 3,000 records, unless it says otherwise.

import random
import ../model
import ../samples { Sample, table_of }
import ../subspace { Category, Group, Options }
import ./checks { Bar, columns_of, groups_in, hardly_ever, only_group, recovers }

// The first 300 records agree on c1 and c2.
fn planted(cell: fn(Int, Int) -> Int?) -> Sample {
  table_of(3000, (row, column, x) => match column {
    1 if row < 300 => 20 + x % 10
    2 if row < 300 => 50 + x % 10
    else => cell(column, x)
  })
}

// Works a column out from each record's entry there, and its entry in a leading column.
fn Sample.derive(edit self, column: Size, leader: Size, value: fn(F64, F64) -> F64) {
  for edit record in @records {
    own = record[column] else panic("no value is missing")
    record[column] = record[leader].map(leading => value(leading, own))
  }
}

fn in_two_units() -> Sample {
  var sample = planted((_, _) => none)
  sample.derive(9, 8, (celsius, _) => 2.0 * celsius + 32.0)
  sample
}

fn is_the_planted_box(found: Group) -> Bool {
  found.columns == ["c1", "c2"]
    and found.description.alternatives.size == 1
    and recovers(found, 0, 300, Bar { share: 95, size: 330 })
}

test "the table in two units starts with the record that the fixed sequence gives" {
  expect in_two_units().records[0].filter_map(entry => entry)
    == [71.0, 24.0, 56.0, 37.0, 41.0, 83.0, 61.0, 5.0, 91.0, 214.0]
}

test "a column and its copy in other units give no groups" {
  expect is_the_planted_box(only_group(in_two_units(), Options { related: [["c8", "c9"]] }))
}

test "one list in related relates all of its columns" {
  var sample = planted((column, x) => match column {
    8 => x % 10
    9 => x % 20
    else => none
  })

  for column in 8..10 { sample.derive(column, 7, (leading, own) => leading + own) }
  [_, _, _, last] = groups_in(sample) else panic("there are four groups")
  expect is_the_planted_box(last)
  expect is_the_planted_box(only_group(sample, Options { related: [["c7", "c8", "c9"]] }))
}

test "related columns may be categories" {
  var sample = planted((column, x) => if column == 0 { x % 20 } else { none })
  sample.derive(3, 0, (city, _) => city - 4.0 * (city / 4.0).floor())
  sample.categories = [
    Category { name: "c0", labels: "abcdefghijklmnopqrst".char_list().map(letter => "{letter}") },
    Category { name: "c3", labels: ["east", "north", "south", "west"] },
  ]

  expect groups_in(sample).size == 5
  expect is_the_planted_box(only_group(sample, Options { related: [["c0", "c3"]] }))
}

test "related columns may be a category and a number" {
  var sample = planted((_, _) => none)
  sample.follow(9, 8, 0.0)
  sample.categorize(9, 10)
  expect groups_in(sample).size > 1
  expect is_the_planted_box(only_group(sample, Options { related: [["c8", "c9"]] }))
}

test "columns that are related to the same one aren't related to each other" {
  expect is_the_planted_box(only_group(in_two_units(), Options {
    related: [["c9", "c8"], ["c1", "c5"], ["c5", "c2"]],
  }))
}

test "a real group isn't reported if its only two columns are related" {
  expect groups_in(in_two_units(), Options { related: [["c8", "c9"], ["c1", "c2"]] }).is_empty()
}

test "columns that no list names still give their groups" {
  var sample = in_two_units()
  sample.follow(7, 6, 0.0)
  groups = groups_in(sample, Options { related: [["c8", "c9"]] })
  first = groups.first_where(found => found.columns.has("c1")) else panic("it's reported")
  expect is_the_planted_box(first)
  expect groups.any(found => found.columns == ["c6", "c7"])
  expect not groups.any(found => found.columns.has("c8") and found.columns.has("c9"))
}

test "lists of fewer than two names relate nothing" {
  groups = groups_in(in_two_units())
  expect groups.size == 71
    and groups_in(in_two_units(), Options { related: [[], ["c8"]] }) == groups
}

test "a list of related columns is refused if it has a name that isn't a column, or has one twice" {
  sample = in_two_units()
  expect groups_in(sample, Options { related: [["c8", "c10"]] }) fails :unknown_related("c10")
  expect groups_in(sample, Options { related: [["c10"]] }) fails :unknown_related("c10")
  expect groups_in(sample, Options { related: [["c8", "c9", "c8"]] }) fails :repeated_related("c8")
  expect groups_in(sample, Options {
    related: [["c8", "c9"], [], ["c1", "c1"]],
  }) fails :repeated_related("c1")
}

// Each of the first few columns gets a copy that it's related to, in as many columns after them.
fn Sample.add_copies(edit self, count: Size) -> List<List<Text>> {
  for column in 0..count { @follow(count + column, column, 0.0) }
  List.filled_by(count, column => ["c{column}", "c{count + column}"])
}

test "a group is reported once, and not again for each copy of its columns" {
  (size, width) = (each(300, 1350, 1800, 2400), each(2, 3))
  var sample = Sample.noise(3000, 7)
  sample.plant(0, size, List.filled_by(width, column => (column, 20.0 + 25.0 * F64(column))), 2.0)
  related = sample.add_copies(width)
  found = only_group(sample, Options { related })
  expect found.columns.size == width and recovers(found, 0, size, Bar { share: 90 })
}

// In bell curves, a chance piece of those records is reported in about one table of fifteen, even
// without any copies. If pruning ignored the copies, there'd be over one for each table.
test "the records that a group leaves behind aren't a group in the copies of its columns" {
  size = each(900, 1200, 1500)
  var pieces = 0
  for seed in 1..=10 {
    var sample = Sample.noise(3000, 6, seed)
    sample.plant(0, 3000, List.filled_by(3, column => (column, 50.0)), 15.0)
    sample.plant(0, size, [(0, 30.0), (1, 80.0), (2, 25.0)], 2.0)
    related = sample.add_copies(3)
    for row in 0..3000 by 50 { sample.records[row][3] = none }
    groups = groups_in(sample, Options { related })
    expect recovers(groups[0], 0, size, Bar { share: 90 })
    pieces += groups.size - 1
  }

  expect pieces <= 3
}

test "a large group doesn't stand for another, small or large, in columns related to its own" {
  (from, to) = each((0, 200), (2300, 2500), (600, 3000))
  var sample = Sample.noise(3000, 4)
  sample.plant(0, 2400, [(0, 20.0), (1, 70.0)], 2.0)
  sample.plant(from, to, [(2, 40.0), (3, 90.0)], 2.0)
  groups = groups_in(sample, Options { related: [["c0", "c2"], ["c1", "c3"]] })
  expect columns_of(groups) == ["c0 c1", "c2 c3"]
}

test "of related columns, a group gets the one that it's tightest in, wherever that is" {
  var sample = planted((_, _) => none)
  loose = each(0, 9)
  sample.follow(loose, 1, each(3.0, 5.0))
  expect is_the_planted_box(only_group(sample, Options { related: [["c1", "c{loose}"]] }))
}

test "a column doesn't keep a group from having two that it's related to" {
  var sample = Sample.noise(3000, 5, each(1..=3))
  sample.plant(0, 300, List.filled_by(4, column => (column, 20.0 * F64(column + 1))), 2.0)
  middle = each(0..4)
  others = sample.names[..4].filter(name => name != "c{middle}")
  groups =
    groups_in(sample, Options { related: [[others[1], "c{middle}"], ["c{middle}", others[2]]] })
  expect groups.map(found => found.columns) == [others]
}

// Column c0 is one of 24 cities, c3 is its region of 12, and c4 is its country of 4.
test "a group in one city, region or country is reported once, without any others" {
  (column, label_count) = each((0, 24), (3, 12), (4, 4))
  size = each(300, 1800)
  var sample = Sample.noise(3000, 6)
  sample.fill(0, size, 0, (edit rng) => 100.0 / F64(label_count) * rng.float())
  sample.plant(0, size, [(1, 35.0)], 2.0)
  for wider in 3..5 { sample.follow(wider, 0, 0.0) }
  for (place, count) in [(0, 24), (3, 12), (4, 4)] { sample.categorize(place, count) }
  found = only_group(sample, Options { related: [["c0", "c3", "c4"]] })
  expect found.columns.size == 2 and found.columns.has("c1")
  expect recovers(found, 0, size, Bar { share: 90 })
  expect found.members.all(row => sample.records[row][column] == 0.0)
}

test "a group is found, however many columns are related to its own" (seed: u32) {
  expect_found_among_copies(seed)
}

test "nothing else is reported where a group is repeated in the columns related to its own" {
  expect_found_among_copies(each(35, 867, 1562153900))
}

test "a chance piece of a group isn't reported in a copy of its column" {
  expect_found_among_copies(each(101035, 110537, 302661, 307934, 402601))
}

// Four of the columns are copies of others, which may be a little off, or turned into labels.
fn expect_found_among_copies(seed: Int) {
  var rng = random.new(seed + 1)
  var sample = Sample.noise(1200, 8, seed)
  var columns = List.filled_by(8, column => Size(column))
  rng.shuffle(edit columns)
  (size, width) = (rng.between(150, 1000), rng.between(2, 3))
  sample.plant(0, size, columns[..width].map(column => (column, 5.0 + 90.0 * rng.float())))
  var related = columns[..4].map(column => List.filled(1, sample.names[column]))
  for column in columns[4..] {
    leader = rng.below(4)
    sample.follow(column, columns[leader], if rng.chance(0.5) { 0.0 } else { rng.float() })
    if rng.chance(0.3) { sample.categorize(column, 20) }
    related[leader].push(sample.names[column])
  }

  groups = groups_in(sample, Options { ..hardly_ever, related })
  expect groups[0].columns.size == width and recovers(groups[0], 0, size, Bar { share: 75 })
  for found in groups {
    expect not model.has_related(found, related)
    expect recovers(found, 0, size, Bar { purity: 75 })
  }

  // A label may cut off enough records for a group, and then the wider version is reported too.
  expect groups.size == 1 or not groups[0].description.sets.is_empty()
}
