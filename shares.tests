// Groups that have most of a table, or most of another group.

import ./samples { table_of }
import ./tests/checks { groups_in, only_group }
import ./tests/tables { Planted, table_with }

test "two groups that share most of their records are reported, and their overlap isn't" {
  first = Planted { from: 0, to: 500, starts: [(1, 20), (2, 50)] }
  second = Planted { from: 100, to: 600, starts: [(5, 10), (6, 70)] }
  groups = groups_in(table_with(3000, [first, second]))
  expect groups.size == 2 and first.is_among(groups, 528) and second.is_among(groups, 517)
}

test "a group is reported beside a narrower one that has most of its records" {
  simpler = Planted { from: 0, to: 500, starts: [(1, 20), (2, 50)] }
  narrower = Planted { from: 100, to: 500, starts: [(1, 20), (2, 50), (5, 10)] }
  groups = groups_in(table_with(3000, [simpler, narrower]))
  expect groups.size == 2 and simpler.is_among(groups, 528) and narrower.is_among(groups, 415)
}

test "a group with soft edges is one group" {
  soft = Planted { from: 0, to: 500, starts: [(1, 20), (2, 50), (5, 10), (6, 70)] }
  sample = table_of(3000, (row, column, x) => {
    soft.start(row, column).map(start => start + x % 10 + x / 10 % 10)
  })

  expect soft.is_among([only_group(sample)], 505)
}
