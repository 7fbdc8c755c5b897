// Groups that have most of a table, or most of another group.

import ./samples { Sample, table_of }
import ./tests/checks { groups_in, only_group, planted_in }
import ./tests/tables { Planted, table_with }

test "two groups that share most of their records are reported, and their overlap isn't" {
  first = Planted { from: 0, to: 500, starts: [(1, 20), (2, 50)] }
  second = Planted { from: 100, to: 600, starts: [(5, 10), (6, 70)] }
  groups = groups_in(table_with(3000, [first, second]))
  expect groups.size == 2 and first.is_among(groups, 528) and second.is_among(groups, 517)
}

test "a group is reported beside a narrower one that has most of its records" {
  simpler = Planted { from: 0, to: 500, starts: [(1, 20), (2, 50)] }
  narrower = Planted { from: 100, to: 500, starts: [(1, 20), (2, 50), (5, 10)] }
  groups = groups_in(table_with(3000, [simpler, narrower]))
  expect groups.size == 2 and simpler.is_among(groups, 528) and narrower.is_among(groups, 415)
}

test "a group with soft edges is one group" {
  soft = Planted { from: 0, to: 500, starts: [(1, 20), (2, 50), (5, 10), (6, 70)] }
  sample = table_of(3000, (row, column, x) => {
    soft.start(row, column).map(start => start + x % 10 + x / 10 % 10)
  })

  expect soft.is_among([only_group(sample)], 505)
}

test "the bulk of skewed columns isn't a group, and hides none, beside one in their tails" {
  var sample = Sample.noise(4000, 4, each(1..=3))
  for column in 0..4 {
    sample.fill(0, 4000, column, (edit rng) => 20.0 * rng.normal().exp())
  }

  sample.plant(0, 900, [(0, 70.0), (1, 80.0), (2, 75.0)], 2.0)
  sample.plant(900, 1050, [(0, 10.0), (1, 20.0)], 0.2)
  expect groups_in(sample).map(found => found.columns.join(" ")) == ["c0 c1 c2", "c0 c1"]
  expect groups_in(sample)[1].members.size < 250
}

test "a large group isn't lost for a range that another group leaves behind" {
  var sample = Sample.noise(300, 5, each(1..=10))
  sample.plant(0, 300, List.filled_by(5, column => (column, 50.0)), 15.0)
  sample.plant(0, 135, [(0, 20.0), (1, 70.0)])
  sample.plant(210, 300, [(2, 90.0), (3, 90.0)], 1.5)
  expect groups_in(sample).any(found => {
    found.columns.first_items(2) == ["c0", "c1"] and planted_in(found, 0, 135) >= 100
  })
}
