part of grid

proof fn no_more_than_all(bin_at: [u32], rows: [Size], to: Int) {
  require are_rows(rows, bin_at.size)
  claim every from in 0..=to {
    0
      <= rows.count(row => bin_in(bin_at, row) < to) - rows.count(row => bin_in(bin_at, row) < from)
      <= count_below(bin_at, to) - count_below(bin_at, from)
  } by {
    no_more_between(bin_at, rows, from, to)
  }
}

proof fn no_more_between(bin_at: [u32], rows: [Size], from: Int, to: Int) {
  require are_rows(rows, bin_at.size), from <= to
  claim 0
    <= rows.count(row => bin_in(bin_at, row) < to) - rows.count(row => bin_in(bin_at, row) < from)
    <= count_below(bin_at, to) - count_below(bin_at, from)

  prove rows.count(row => bin_in(bin_at, row) < to) - rows.count(row => bin_in(bin_at, row) < from)
    == rows.count(row => from <= bin_in(bin_at, row) < to)

  count_rows(
    rows,
    bin_at.size,
    row => from <= bin_in(bin_at, row) < to,
    row => is_among(row, rows) and from <= bin_in(bin_at, row) < to,
  )
}

pub proof fn across_other_spans(grid: Grid, histogram: Histogram, rows: [Size], block: [Side]) {
  require grid.are_rows_in(rows, block.filter(side => side.column() != histogram.column))
  require grid.is_spread_of(histogram, rows)
  claim grid.is_across(histogram, block)

  column = histogram.column

  prove every bin in 0..histogram.below.size {
    rows.count(row => grid.bin(row, column) < bin) == grid.candidates_below(block, column, bin)
  } by {
    count_rows(
      rows,
      grid.record_count,
      row => grid.bin(row, column) < bin,
      row => grid.is_candidate(row, block, column) and grid.bin(row, column) < bin,
    )
  }
}

pub proof fn true_tally(grid: Grid, histogram: Histogram, tally: Tally, block: [Side], span: Span) {
  require grid.is_block(block), block.has(:span(span)), histogram.column == span.column
  require grid.could_have(histogram), grid.is_across(histogram, block)
  require grid.is_tally_from(tally, histogram, span)
  claim grid.is_tally_of(tally, block, :span(span))

  all = range_list(0, grid.record_count)
  prove every row in all {
    grid.is_within(row, block)
      == (grid.is_candidate(row, block, span.column) and grid.is_in(row, :span(span)))
  }

  prove tally.members
    == grid.candidates_below(block, span.column, span.last + 1)
      - grid.candidates_below(block, span.column, span.first)
  prove tally.members
    == all.count(row => grid.is_candidate(row, block, span.column) and grid.is_in(row, :span(span)))
  prove tally.candidates == grid.candidates_below(block, span.column, histogram.below.size - 1)
}

pub proof fn true_tally_among(grid: Grid, rows: [Size], tally: Tally, block: [Side], side: Side) {
  require grid.is_block(block), block.has(side), grid.is_tally_among(tally, rows, side)
  require grid.are_rows_in(rows, block.filter(other => other.column() != side.column()))
  claim grid.is_tally_of(tally, block, side)

  column = side.column()
  count_rows(
    rows,
    grid.record_count,
    row => grid.is_in(row, side),
    row => grid.is_within(row, block),
  )
  count_rows(
    rows,
    grid.record_count,
    row => grid.has_value(row, column),
    row => grid.is_candidate(row, block, column) and grid.has_value(row, column),
  )
}

// Some records have no more in a side, or in its column, than the grid does.
proof fn within_column(grid: Grid, rows: [Size], side: Side) {
  require grid.has_side(side), are_rows(rows, grid.record_count)

  spec column = side.column()
  claim rows.count(row => grid.is_in(row, side))
    <= grid.records_in(side)
    <= grid.records_with(column)
  claim rows.count(row => grid.is_in(row, side))
    <= rows.count(row => grid.has_value(row, column))
    <= grid.records_with(column)

  count_rows(
    rows,
    grid.record_count,
    row => grid.is_in(row, side),
    row => is_among(row, rows) and grid.is_in(row, side),
  )
  count_rows(
    rows,
    grid.record_count,
    row => grid.has_value(row, column),
    row => is_among(row, rows) and grid.has_value(row, column),
  )
}

// Without some of its records, a column still has room for the rest of a side's, or of any others.
proof fn room_for_rest(
  grid: Grid,
  gone: BitSet,
  dropped: [Size],
  inside: [Size],
  across: [Size],
  side: Side,
) {
  require grid.has_side(side), grid.have_values(gone, side.column())
  require are_rows(dropped, grid.record_count)
  require every row in 0..grid.record_count { is_among(row, dropped) == gone.has(row) }
  require are_rows(inside, grid.record_count), are_rows(across, grid.record_count)
  require every row in 0..grid.record_count { is_among(row, inside) == grid.is_in(row, side) }

  spec column = side.column()
  spec in_range = inside.count(row => not gone.has(row))
  spec candidates = across.count(row => not gone.has(row) and grid.has_value(row, column))
  spec members = across.count(row => grid.is_in(row, side) and not gone.has(row))
  claim members <= in_range and members <= candidates
  claim dropped.size + in_range <= grid.records_with(column)
  claim dropped.size + candidates <= grid.records_with(column)

  all = range_list(0, grid.record_count)
  count_rows(dropped, grid.record_count, _ => true, row => gone.has(row))
  count_rows(
    inside,
    grid.record_count,
    row => not gone.has(row),
    row => grid.is_in(row, side) and not gone.has(row),
  )
  count_rows(
    across,
    grid.record_count,
    row => not gone.has(row) and grid.has_value(row, column),
    row => is_among(row, across) and not gone.has(row) and grid.has_value(row, column),
  )
  count_rows(
    across,
    grid.record_count,
    row => grid.is_in(row, side) and not gone.has(row),
    row => is_among(row, across) and grid.is_in(row, side) and not gone.has(row),
  )
  prove dropped.size == all.count(row => gone.has(row))
  prove every row in all {
    if grid.is_in(row, side) { grid.has_value(row, column) }
  }

  prove all.count(row => gone.has(row))
      + all.count(row => grid.is_in(row, side) and not gone.has(row))
    <= grid.records_with(column)
  prove all.count(row => gone.has(row)) + all.count(
    row => is_among(row, across) and not gone.has(row) and grid.has_value(row, column)
  ) <= grid.records_with(column)
}

pub proof fn described_as_declared(grid: Grid, description: Description, categories: [Category]) {
  require grid.follows_categories(categories), grid.is_source_of(description)
  claim is_as_declared(description, categories)
}

pub proof fn members_are_complete(grid: Grid, block: [Side]) {
  require grid.has_sides(block)

  spec columns = block.map(side => side.column())
  claim range_list(0, grid.record_count).count(row => grid.is_within(row, block))
    <= grid.records_with_all(columns)

  prove every side in block {
    every row in 0..grid.record_count {
      if grid.is_in(row, side) { grid.has_value(row, side.column()) }
    }
  }
}

pub proof fn part_is_on(grid: Grid, part: Side, whole: Side) {
  require grid.has_side(whole), is_part_of(part, whole)
  claim grid.has_side(part)
}
