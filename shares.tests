// Groups that have most of a table, or most of another group.

import ./samples { Sample, table_of }
import ./subspace { Options }
import ./tests/checks { groups_in, only_group, planted_in }
import ./tests/tables { Planted, first_records, table_with }

test "a group that's most of the table is reported whole, with its true density" {
  (count, size, density) = each((1300, 1302, 1.45), (1800, 1800, 1.1))
  sample = table_with(2000, [first_records(count)])
  found = only_group(sample)
  expect first_records(count).is_among([found], size)
  expect (found.density - density).abs() < 0.03
}

test "a large group is reported beside a small one that it overlaps" {
  small = Planted { from: 1300, to: 1500, starts: [(5, 10), (6, 70)] }
  groups = groups_in(table_with(2000, [first_records(1400), small]))
  expect groups.size == 2
    and first_records(1400).is_among(groups, 1400)
    and small.is_among(groups, 217)
}

test "a wide group that's just short of min_density is reported whole" {
  wide = Planted { from: 0, to: 800, starts: [(1, 20), (2, 50)] }
  found = only_group(table_with(2000, [wide], width: 25))
  expect wide.is_among([found], 871)
  expect (found.density - 1.47).abs() < 0.02
}

test "most of the table isn't a group if independence predicts it" {
  sample = table_of(2000, (row, column, x) => match column {
    1 if row % 10 < 7 => 20 + x % 10
    2 if row % 100 < 70 => 50 + x % 10
    else => none
  })

  expect groups_in(sample).is_empty()
}

test "two groups that share most of their records are reported, and their overlap isn't" {
  first = Planted { from: 0, to: 500, starts: [(1, 20), (2, 50)] }
  second = Planted { from: 100, to: 600, starts: [(5, 10), (6, 70)] }
  groups = groups_in(table_with(3000, [first, second]))
  expect groups.size == 2 and first.is_among(groups, 528) and second.is_among(groups, 517)
}

test "a group is reported beside a narrower one that has most of its records" {
  simpler = Planted { from: 0, to: 500, starts: [(1, 20), (2, 50)] }
  narrower = Planted { from: 100, to: 500, starts: [(1, 20), (2, 50), (5, 10)] }
  groups = groups_in(table_with(3000, [simpler, narrower]))
  expect groups.size == 2 and simpler.is_among(groups, 528) and narrower.is_among(groups, 415)
}

test "a group with soft edges is one group" {
  soft = Planted { from: 0, to: 500, starts: [(1, 20), (2, 50), (5, 10), (6, 70)] }
  sample = table_of(3000, (row, column, x) => {
    soft.start(row, column).map(start => start + x % 10 + x / 10 % 10)
  })

  expect soft.is_among([only_group(sample)], 505)
}

test "a large group that's short of its margin leaves no lumps" {
  var sample = Sample.noise(2000, 5, each(1..=10))
  for column in 0..3 {
    sample.fill(0, 900, column, (edit rng) => 20.0 + 10.0 * rng.float())
  }

  expect groups_in(sample, Options { min_density: 2.6 }).is_empty()
}

test "two large groups that share a range aren't one" {
  var sample = Sample.noise(3000, 4, each(1..=3))
  sample.plant(0, 2100, [(0, 20.0)], 0.5)
  sample.plant(0, 1050, [(1, 40.0)], 0.5)
  sample.plant(1050, 2100, [(1, 50.0)], 0.5)
  groups = groups_in(sample).sorted_by(found => found.members[found.members.size / 2])
  expect groups.map(found => planted_in(found, 0, 1050) > 1000) == [true, false]
  expect planted_in(groups[1], 1050, 3000) > 1000
}

test "two blobs that make up the table are both found, however unequal" {
  var sample = Sample.noise(2000, 3)
  size = each(1300, 1600, 1900)
  sample.plant(0, size, [(0, 0.0), (1, 0.0)])
  sample.plant(size, 2000, [(0, 15.0), (1, 15.0)])
  [small, large] = groups_in(sample).map(found => found.members.size).sorted() else {
    panic("there are two groups")
  }

  expect small * 100 >= (2000 - size) * 90 and large * 100 >= size * 95
}

test "the bulk of skewed columns isn't a group, and hides none, beside one in their tails" {
  var sample = Sample.noise(4000, 4, each(1..=3))
  for column in 0..4 {
    sample.fill(0, 4000, column, (edit rng) => 20.0 * rng.normal().exp())
  }

  sample.plant(0, 900, [(0, 70.0), (1, 80.0), (2, 75.0)], 2.0)
  sample.plant(900, 1050, [(0, 10.0), (1, 20.0)], 0.2)
  expect groups_in(sample).map(found => found.columns.join(" ")) == ["c0 c1 c2", "c0 c1"]
  expect groups_in(sample)[1].members.size < 250
}

test "a group's share is of the records that have values in all of its columns" {
  var sample = Sample.noise(5000, 3)
  sample.plant(0, 3500, [(0, 20.0), (1, 70.0)])
  for row, edit record in sample.records {
    if row % 5 != 0 { record[1] = none }
  }

  found = only_group(sample)
  expect planted_in(found, 0, 3500) >= 665 and found.density < 1.5
}

test "a large group isn't lost for a range that another group leaves behind" {
  var sample = Sample.noise(300, 5, each(1..=10))
  sample.plant(0, 300, List.filled_by(5, column => (column, 50.0)), 15.0)
  sample.plant(0, 135, [(0, 20.0), (1, 70.0)])
  sample.plant(210, 300, [(2, 90.0), (3, 90.0)], 1.5)
  expect groups_in(sample).any(found => {
    found.columns.first_items(2) == ["c0", "c1"] and planted_in(found, 0, 135) >= 100
  })
}
