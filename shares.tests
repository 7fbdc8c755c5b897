// Groups that have most of a table, or most of another group.

import ./samples { table_of }
import ./tests/checks { only_group }
import ./tests/tables { Planted }

test "a group with soft edges is one group" {
  soft = Planted { from: 0, to: 500, starts: [(1, 20), (2, 50), (5, 10), (6, 70)] }
  sample = table_of(3000, (row, column, x) => {
    soft.start(row, column).map(start => start + x % 10 + x / 10 % 10)
  })

  expect soft.is_among([only_group(sample)], 505)
}
