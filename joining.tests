import ./blocks { Block, Span, Subset }
import ./categories { Category }

// A table with `counts[x][y]` records at each point.
fn table_of(counts: [[Size; 3]]) -> List<List<F64?>> {
  var records = List<List<F64?>>()
  for x, row in counts {
    for y, count in row { records.grow_by(count, [F64(x), F64(y)]) }
  }

  records
}

fn find_of(x: (Size, Size), y: (Size, Size)) -> Find {
  block: Block = [
    :span(Span { column: 0, first: x.0, last: x.1 }),
    :span(Span { column: 1, first: y.0, last: y.1 }),
  ]
  Find { block, core: block, reach: block, tallies: [], complete: 0 }
}

fn cell(x: Size, y: Size) -> Find { find_of((x, x), (y, y)) }

fn joined(
  finds: [Find],
  records: [List<F64?>],
  min_density: F64,
  spares: [Find] = [],
) -> List<Text> {
  grid = Grid.new(["x", "y"], records, 50)
  standard = Standard { min_members: 1, min_density, min_surprise: 0.0 }
  groups = groups_of(join(finds, spares, grid), grid, ["x", "y"], records, standard)
  groups.map(group => "{group.description}")
}

test "a find joins two that don't touch each other" {
  records = table_of([[9, 9, 1], [1, 9, 1], [1, 1, 90]])
  expect joined([cell(1, 1), cell(2, 2), cell(0, 0), cell(0, 1)], records, 1.2)
    == ["(x = 0 and y = 0) or (x = 0 and y = 1) or (x = 1 and y = 1)", "x = 2 and y = 2"]
}

test "a description leaves out a box that lies within another" {
  records = table_of([[9, 9, 1], [9, 9, 1], [1, 1, 90]])
  square = find_of((0, 1), (0, 1))
  inner = each(cell(0, 0), cell(1, 1), square)
  expect joined([inner, square], records, 1.2) == ["0 <= x <= 1 and 0 <= y <= 1"]
}

test "finds stay apart if their whole wouldn't be dense enough" {
  records = table_of([[20, 5, 10], [5, 20, 0], [10, 0, 30]])
  arms = [find_of((1, 1), (0, 1)), find_of((0, 1), (1, 1))]
  expect joined(arms, records, 1.2) == ["(0 <= x <= 1 and y = 1) or (x = 1 and 0 <= y <= 1)"]
  expect joined(arms, records, 1.5) == ["x = 1 and 0 <= y <= 1", "0 <= x <= 1 and y = 1"]
}

test "a whole that's over a third of the records needs less" {
  records = table_of([[20, 0, 10], [0, 20, 0], [10, 0, 40]])
  (finds, spares) = ([cell(0, 0), cell(1, 1)], [find_of((1, 1), (0, 1))])
  expect joined(finds, records, 2.2, spares) == ["(x = 0 and y = 0) or (x = 1 and 0 <= y <= 1)"]
}

test "a spare is used only where it links two chains" {
  grid = Grid.new(["x", "y"], table_of([[1; 3]; 3]), 50)
  chains = join([cell(0, 0), cell(0, 2)], [cell(1, 0), cell(0, 1), cell(2, 2)], grid)
  expect chains == [Chain { finds: [cell(0, 0), cell(0, 2)], links: [cell(0, 1)] }]
}

test "a link isn't a group of its own when its chain stays apart" {
  records = table_of([[20, 0, 10], [0, 20, 0], [10, 0, 70]])
  (finds, spares) = ([cell(0, 0), cell(1, 1)], [find_of((1, 1), (0, 1))])
  expect joined(finds, records, 1.2, spares).size == 1
  expect joined(finds, records, 2.8, spares) == ["x = 0 and y = 0", "x = 1 and y = 1"]
}

fn labeled(x: [Size], y: Size) -> Find {
  block: Block = [:subset(Subset(0, x)), :span(Span { column: 1, first: y, last: y })]
  Find { block, core: block, reach: block, tallies: [], complete: 0 }
}

test "finds only join if they have the same labels" {
  records = table_of([[9, 9, 1], [1, 1, 90], [9, 9, 1]])
  grid = Grid.new(["x", "y"], records, 50, [Category { name: "x", labels: ["a", "b", "c"] }])
  expect join([labeled([0], 0), labeled([1], 0), labeled([0, 2], 1)], [], grid).size == 3

  chains = join([labeled([0, 2], 1), labeled([0, 2], 0)], [], grid)
  standard = Standard { min_members: 1, min_density: 1.5, min_surprise: 0.0 }
  expect groups_of(chains, grid, ["x", "y"], records, standard).map(group => "{group}")
    == [`36 records with (x in {"a", "c"} and y = 0) or (x in {"a", "c"} and y = 1)`]
}
