part of grid

proof fn no_more_than_all(bin_at: [u32], rows: [Size], to: Int) {
  require are_rows(rows, bin_at.size)
  claim every from in 0..=to {
    0
      <= rows.count(row => bin_in(bin_at, row) < to) - rows.count(row => bin_in(bin_at, row) < from)
      <= count_below(bin_at, to) - count_below(bin_at, from)
  } by {
    no_more_between(bin_at, rows, from, to)
  }
}

proof fn no_more_between(bin_at: [u32], rows: [Size], from: Int, to: Int) {
  require are_rows(rows, bin_at.size), from <= to
  claim 0
    <= rows.count(row => bin_in(bin_at, row) < to) - rows.count(row => bin_in(bin_at, row) < from)
    <= count_below(bin_at, to) - count_below(bin_at, from)

  prove rows.count(row => bin_in(bin_at, row) < to) - rows.count(row => bin_in(bin_at, row) < from)
    == rows.count(row => from <= bin_in(bin_at, row) < to)

  count_rows(
    rows,
    bin_at.size,
    row => from <= bin_in(bin_at, row) < to,
    row => is_among(row, rows) and from <= bin_in(bin_at, row) < to,
  )
}

pub proof fn across_other_spans(grid: Grid, histogram: Histogram, rows: [Size], block: [Side]) {
  require grid.are_rows_in(rows, block.filter(side => side.column() != histogram.column))
  require grid.is_spread_of(histogram, rows)
  claim grid.is_across(histogram, block)

  column = histogram.column

  prove every bin in 0..histogram.below.size {
    rows.count(row => grid.bin(row, column) < bin) == grid.candidates_below(block, column, bin)
  } by {
    count_rows(
      rows,
      grid.record_count,
      row => grid.bin(row, column) < bin,
      row => grid.is_candidate(row, block, column) and grid.bin(row, column) < bin,
    )
  }
}

pub proof fn true_tally(grid: Grid, histogram: Histogram, tally: Tally, block: [Side], span: Span) {
  require grid.is_block(block), block.has(:span(span)), histogram.column == span.column
  require grid.could_have(histogram), grid.is_across(histogram, block)
  require grid.is_tally_from(tally, histogram, span)
  claim grid.is_tally_of(tally, block, :span(span))

  all = range_list(0, grid.record_count)
  prove every row in all {
    grid.is_within(row, block)
      == (grid.is_candidate(row, block, span.column) and grid.is_in(row, :span(span)))
  }

  prove tally.members
    == grid.candidates_below(block, span.column, span.last + 1)
      - grid.candidates_below(block, span.column, span.first)
  prove tally.members
    == all.count(row => grid.is_candidate(row, block, span.column) and grid.is_in(row, :span(span)))
  prove tally.candidates == grid.candidates_below(block, span.column, histogram.below.size - 1)
}

pub proof fn true_tally_among(grid: Grid, rows: [Size], tally: Tally, block: [Side], side: Side) {
  require grid.is_block(block), block.has(side), grid.is_tally_among(tally, rows, side)
  require grid.are_rows_in(rows, block.filter(other => other.column() != side.column()))
  claim grid.is_tally_of(tally, block, side)

  column = side.column()
  count_rows(
    rows,
    grid.record_count,
    row => grid.is_in(row, side),
    row => grid.is_within(row, block),
  )
  count_rows(
    rows,
    grid.record_count,
    row => grid.has_value(row, column),
    row => grid.is_candidate(row, block, column) and grid.has_value(row, column),
  )
}

// Some records have no more in a side, or in its column, than the grid does.
proof fn within_column(grid: Grid, rows: [Size], side: Side) {
  require grid.has_side(side), are_rows(rows, grid.record_count)

  spec column = side.column()
  claim rows.count(row => grid.is_in(row, side))
    <= grid.records_in(side)
    <= grid.records_with(column)
  claim rows.count(row => grid.is_in(row, side))
    <= rows.count(row => grid.has_value(row, column))
    <= grid.records_with(column)

  count_rows(
    rows,
    grid.record_count,
    row => grid.is_in(row, side),
    row => is_among(row, rows) and grid.is_in(row, side),
  )
  count_rows(
    rows,
    grid.record_count,
    row => grid.has_value(row, column),
    row => is_among(row, rows) and grid.has_value(row, column),
  )
}

// A column's population has room for some records outside a span, beside the span's or any others.
pub proof fn room_for_both(grid: Grid, outside: [Size], others: [Size], span: Span) {
  require grid.has_span(span),
    are_rows(outside, grid.record_count),
    are_rows(others, grid.record_count)
  require every row in outside {
    grid.has_value(row, span.column)
      and not grid.is_in(row, :span(span))
      and not is_among(row, others)
  }

  claim outside.size + grid.records_in(:span(span)) <= grid.records_with(span.column)
  claim outside.size + others.count(row => grid.has_value(row, span.column))
    <= grid.records_with(span.column)

  all = range_list(0, grid.record_count)
  count_rows(outside, grid.record_count, _ => true, row => is_among(row, outside))
  count_rows(
    others,
    grid.record_count,
    row => grid.has_value(row, span.column),
    row => is_among(row, others) and grid.has_value(row, span.column),
  )
  prove outside.size == all.count(row => is_among(row, outside))
  prove all.count(row => is_among(row, outside)) + grid.records_in(:span(span))
    <= grid.records_with(span.column)
  prove all.count(row => is_among(row, outside))
      + all.count(row => is_among(row, others) and grid.has_value(row, span.column))
    <= grid.records_with(span.column)
}

pub proof fn described_as_declared(grid: Grid, description: Description, categories: [Category]) {
  require grid.follows_categories(categories), grid.is_source_of(description)
  claim is_as_declared(description, categories)
}

pub proof fn members_are_complete(grid: Grid, block: [Side]) {
  require grid.has_sides(block)

  spec columns = block.map(side => side.column())
  claim range_list(0, grid.record_count).count(row => grid.is_within(row, block))
    <= grid.records_with_all(columns)

  prove every side in block {
    every row in 0..grid.record_count {
      if grid.is_in(row, side) { grid.has_value(row, side.column()) }
    }
  }
}

pub proof fn part_is_on(grid: Grid, part: Side, whole: Side) {
  require grid.has_side(whole), is_part_of(part, whole)
  claim grid.has_side(part)
}
