// Counts how some records are spread over one column, and tallies a side against them.

part of grid

// How some records are spread over the bins of one column.
pub type Histogram {
  pub readonly column: Size,
  // How many are in the bins before each bin, and then in all of them.
  pub readonly below: List<Int>,
}

pub fn Grid.histogram(self, rows: [Size], column: Size) -> Histogram {
  proved require column < @columns.size and are_rows(rows, @record_count)
  claim result.column == column and @could_have(result)
  claim @is_spread_of(result, rows)

  bin_at = @columns[column].bin_at
  var counts = List.filled(@bin_count(column) + 1, 0)
  for at, row in rows {
    invariant counts.size == @bin_count(column) + 1
    invariant every bin, count in counts {
      count == rows[..at].count(done => @bin(done, column) == bin)
    }

    counts[bin_at[row]] += 1
  }

  // The last count is for missing values, so it's in no total.
  var below = List<Int>(), total = 0
  for bin, count in counts {
    invariant below.size == bin and total == rows.count(row => @bin(row, column) < bin)
    invariant every at, each in below { each == rows.count(row => @bin(row, column) < at) }

    below.push(total)
    total += count
  }

  prove every j in 0..below.size {
    every i in 0..=j {
      0 <= below[j] - below[i] <= count_below(bin_at, j) - count_below(bin_at, i)
    }
  } by {
    no_more_than_all(bin_at, rows, j)
  }

  Histogram { column, below }
}

// Takes some records as the candidates for the labels of a column.
pub fn Grid.census(self, rows: [Size], column: Size) -> Census {
  proved require column < @columns.size and are_rows(rows, @record_count)
  claim @is_census_of(result, column)

  own = @columns[column]
  var shares = Map<Size, Share>(), candidates = 0.0
  for row in rows {
    bin = Size(own.bin_at[row])
    if bin >= own.labels.size { continue }
    edit share = shares.get_or_insert_by(bin, () => {
      Share { candidates: 0.0, records: F64(own.rows_in(bin, bin).size) }
    })

    share.candidates += 1.0
    candidates += 1.0
  }

  whole = Share { candidates, records: F64(own.population()) }
  Census { column, choices: own.choices, whole, shares }
}

// Takes the histogram's records as the candidates for a span of the same column.
pub fn Grid.tally(self, histogram: Histogram, span: Span) -> Tally {
  proved require @could_have(histogram) and @has_span(span) and span.column == histogram.column
  claim @is_tally_from(result, histogram, span)

  Tally {
    population: @columns[span.column].population(),
    in_range: @count_in_span(span),
    candidates: histogram.below[@bin_count(span.column)],
    members: histogram.below[span.last + 1] - histogram.below[span.first],
  }
}

// Takes some records as the candidates for a subset.
pub fn Grid.tally_subset(self, rows: [Size], subset: Subset) -> Tally {
  proved require @has_subset(subset) and are_rows(rows, @record_count)
  claim @is_tally_among(result, rows, :subset(subset))

  column = @columns[subset.column]
  candidates = rows.count(row => column.bin_at[row] < column.bin_count)
  members = rows.count(row => subset.has(column.bin_at[row]))
  side = Side.subset(subset)
  prove candidates == rows.count(row => @has_value(row, side.column()))
  prove members == rows.count(row => @is_in(row, side))
  prove column.population() == @records_with(side.column())
  proof within_column(self, rows, side)
  Tally { population: column.population(), in_range: @count(side), candidates, members }
}

// Tallies one of a block's sides as if some records had never existed.
pub fn Grid.tally_among_rest(self, gone: BitSet, block: [Side], side: Side) -> Tally {
  proved require @is_block(block) and @has_side(side) and @have_values(gone, side.column())
  claim result.population + gone.list().size == @records_with(side.column())

  (column, dropped) = (@columns[side.column()], gone.list())
  (inside, across) = (@rows_in_side(side), @rows_in(without_column(block, side.column())))
  in_range = inside.count(row => not gone.has(row))
  candidates = across.count(row => not gone.has(row) and column.bin_at[row] < column.bin_count)
  members = across.count(row => side.has(column.bin_at[row]) and not gone.has(row))
  prove candidates == across.count(row => not gone.has(row) and @has_value(row, side.column()))
  prove members == across.count(row => @is_in(row, side) and not gone.has(row))
  prove column.population() == @records_with(side.column())
  proof room_for_rest(self, gone, dropped, inside, across, side)
  Tally { population: column.population() - dropped.size, in_range, candidates, members }
}

// A tally in which a span counts as holding at least what an even spread would put there. So being
// dense by it means being close together too, and not just sharing a long, empty stretch.
pub fn Grid.crowding(self, histogram: Histogram, span: Span) -> Tally {
  proved require @could_have(histogram) and @has_span(span) and span.column == histogram.column

  tally = @tally(histogram, span)
  evenly = (@width(span) * F64(tally.population)).to_int_clamped(0, tally.population)
  Tally { ..tally, in_range: max(tally.in_range, evenly) }
}

// Tallies a span among just the records of a wider one.
pub fn Grid.tally_within(self, histogram: Histogram, span: Span, wider: Span) -> Tally {
  proved require @could_have(histogram) and @has_span(span) and @has_span(wider)
  proved require span.column == histogram.column and wider.column == histogram.column
  proved require wider.first <= span.first and span.last <= wider.last

  whole = @tally(histogram, wider)
  Tally { ..@tally(histogram, span), population: whole.in_range, candidates: whole.members }
}
