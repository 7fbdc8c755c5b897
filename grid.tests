import ./blocks { with_side }
import ./description { Description }

// Column x counts from 0 to 9, and y is missing where x is 9.
fn sample_grid() -> Grid {
  records = List.filled_by(100, row => {
    record: List<F64?> = [F64(row / 10), if row < 90 { F64(row % 10) } else { none }]
    record
  })

  Grid.new(["x", "y"], records, 10)
}

fn x(first: Size, last: Size) -> Span { Span { column: 0, first, last } }
fn y(first: Size, last: Size) -> Span { Span { column: 1, first, last } }

fn block_of(spans: [Span]) -> Block { spans.map(span => Side.span(span)) }

// Picks this many records from each bin of x.
fn histogram_of_x(counts: [Size]) -> Histogram {
  var rows = List<Size>()
  for bin, count in counts {
    rows.extend(sample_grid().rows_in(block_of([x(bin, bin)]))[..count])
  }

  sample_grid().histogram(rows, 0)
}

expect with_side(block_of([y(1, 2)]), :span(x(3, 4))) == block_of([x(3, 4), y(1, 2)])
expect with_side(block_of([x(3, 4), y(1, 2)]), :span(x(5, 5))) == block_of([x(5, 5), y(1, 2)])

test "a tally leaves out the records that have no value" {
  grid = sample_grid()
  histogram = grid.histogram(grid.rows_in(block_of([x(8, 9)])), 1)
  expect grid.tally(histogram, y(0, 1))
    == Tally { population: 90, in_range: 18, candidates: 10, members: 2 }
}

test "a tally among the rest is that of a table without the records that are gone" (
  picks: Set<u8>,
) {
  grid = sample_grid()
  rest = List.filled_by(90, row => row).filter(row => not picks.has(u8(row)))
  gone = BitSet.of(List.filled_by(90, row => Size(row)).filter(row => not rest.has(row)))
  expect grid.tally_among_rest(gone, block_of([x(7, 9), y(0, 1)]), :span(y(0, 1))) == Tally {
    population: rest.size,
    in_range: rest.count(row => row % 10 <= 1),
    candidates: rest.count(row => row >= 70),
    members: rest.count(row => row >= 70 and row % 10 <= 1),
  }
}

test "crowded cells are joined only where they touch" {
  grid = sample_grid()
  histogram =
    grid.histogram(grid.rows_in(block_of([x(1, 2)])) + grid.rows_in(block_of([x(4, 4)])), 0)
  expect grid.crowded_spans(histogram, 1.5) == [x(1, 2), x(4, 4)]
}

test "a cell that's only a little above the prediction links crowded ones, but doesn't end a span" {
  histogram = histogram_of_x([5, 9, 5, 9, 5, 0, 0, 7, 0, 0])
  expect sample_grid().crowded_spans(histogram, 1.5) == [x(1, 3), x(7, 7)]
}

test "a large span crosses a cell that's thin by chance, but not a valley" {
  expect sample_grid().large_spans(histogram_of_x([0, 9, 9, 4, 9, 9, 9, 0, 1, 0]), 8.0) == [x(1, 6)]
  expect sample_grid().large_spans(histogram_of_x([9, 9, 9, 0, 0, 9, 9, 9, 0, 0]), 8.0)
    == [x(0, 2), x(5, 7)]
}

test "crowded cells aren't joined across an empty stretch" {
  values = [0.0, 1.0, 2.0, 50.0, 51.0, 52.0]
  grid = Grid.new(["x"], values.map(value => List.filled(1, some(value))), 6)
  expect grid.crowded_spans(grid.histogram([2, 3], 0), 1.5) == [x(2, 2), x(3, 3)]
}

test "blocks touch at a cell or a face, but not at a corner" {
  grid = sample_grid()
  block = block_of([x(2, 3), y(2, 3)])
  for other in [[x(3, 5), y(3, 5)], [x(4, 5), y(0, 2)], [x(0, 9), y(1, 1)]] {
    expect grid.touch(block, block_of(other)) and grid.touch(block_of(other), block)
  }

  expect not grid.touch(block, block_of([x(4, 5), y(4, 5)]))
    and not grid.touch(block, block_of([x(5, 6), y(2, 3)]))
  expect not grid.touch(block, block_of([x(2, 3)]))
}

test "a fringe takes in the cells that stand out from the rest of the column" {
  histogram = histogram_of_x([0, 1, 0, 4, 10, 10, 1, 1, 0, 1])
  expect sample_grid().with_fringe(histogram, x(4, 5)) == x(3, 5)
}

test "flanks are a quarter as wide as their span, or one cell, but don't cross an empty stretch" {
  values = List.filled_by(40, row => F64(if row < 30 { row } else { row + 50 }))
  grid = Grid.new(["x"], values.map(value => List.filled(1, some(value))), 100)
  expect grid.with_flanks(x(10, 20)) == x(8, 22) and grid.with_flanks(x(0, 1)) == x(0, 2)
  expect grid.with_flanks(x(19, 29)) == x(17, 29)
}

test "a span ends sharply with a tenth as many records on its flanks, or more beside a corner" {
  (beside, is_open, is_cornered) =
    each((2, true, true), (3, false, true), (7, false, true), (8, false, false))
  histogram = histogram_of_x([9, 0, 0, beside, 10, 10, 0, 0, 0, 9])
  expect sample_grid().ends_sharply(histogram, x(4, 5), :open) == is_open
  expect sample_grid().ends_sharply(histogram, x(4, 5), :cornered) == is_cornered
}

test "a block holds the records that fit its ranges" (pairs: List<(i8?, i8?)>, picks: [u8; 4]) {
  records = pairs.map(((a, b)) => [a, b].map(value => value.map(n => F64(n) / 3.0)))
  grid = Grid.new(["x", "y"], records, 4)
  var block = Block()
  for column in 0..2 {
    size = grid.bin_count(column)
    if size == 0 { return }
    (a, b) = (Int(picks[column]) % size, Int(picks[column + 2]) % size)
    block.push(:span(Span { column, first: min(a, b), last: max(a, b) }))
  }

  description = Description { alternatives: [spans_of(block).map(span => grid.range(span))] }
  expect grid.rows_in(block).sorted() == description.members(records)
}

test "each label that a record has is a bin, in the order of the texts, whatever the resolution" {
  records: List<List<F64?>> = [[3.0], [0.0], [none], [2.0], [F64.nan()], [-0.0]]
  category = Category { name: "x", labels: ["west", "unused", "north", "east"] }
  column = Grid.new(["x"], records, each(2, 50), [category]).columns[0]
  expect column.labels.map(label => (label.position, label.text))
    == [(3, "east"), (2, "north"), (0, "west")]
  expect column.bin_at == [0, 2, 3, 1, 3, 2] and column.population() == 4
}

test "a subset holds the records that fit its set" (entries: List<u8?>, picks: List<u8>) {
  records = entries.map(entry => List.filled(1, entry.map(n => F64(n % 5))))
  grid = Grid.new(["x"], records, 4, [Category { name: "x", labels: ["c", "a", "e", "d", "b"] }])
  if grid.bin_count(0) == 0 { return }
  subset = Subset(0, picks.map(pick => Size(Int(pick) % grid.bin_count(0))))
  members = Description { alternatives: [[]], sets: [grid.label_set(subset)] }.members(records)
  expect grid.rows_in([:subset(subset)]).sorted() == members

  half = entries.size / 2
  expect grid.tally_subset(List.filled_by(half, row => Size(row)), subset) == Tally {
    population: entries.count(entry => entry is not none),
    in_range: members.size,
    candidates: entries[..half].count(entry => entry is not none),
    members: members.count(row => row < half),
  }
}
