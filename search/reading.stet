// The only methods of the search that read records. Each claims that it pays the budget first, and
// `search` claims that there's no other way to the records.

part of search

spec fn has_just_paid(least: Int) -> Bool {
  last Budget.spend(_, steps, times) returned _ and steps * times >= least
}

fn Search.rows_in(edit self, block: [Side]) -> List<Size> {
  proved require block.size >= 1 and @grid.has_sides(block)
  claim before Grid.rows_in(cells, sides) {
    any side in sides { has_just_paid(cells.records_in(side) * sides.size) }
  }

  claim if succeeds { @grid.are_rows_in(result, block) }

  narrowest = block.map(side => @grid.count(side)).min() else panic("a block has a side")
  @budget.spend(narrowest, times: block.size)
  @grid.rows_in(block)
}

fn Search.histogram(edit self, rows: [Size], column: Size) -> Histogram {
  proved require column < @grid.columns.size and are_rows(rows, @grid.record_count)
  claim before Grid.histogram(_, counted, _) { has_just_paid(counted.size) }
  claim if succeeds {
    result.column == column and @grid.could_have(result) and @grid.is_spread_of(result, rows)
  }

  @budget.spend(rows.size + @grid.bin_count(column))
  @grid.histogram(rows, column)
}

// Returns the histogram, in one of a block's columns, of the records that fit its other sides.
fn Search.histogram_across(edit self, block: [Side], column: Size) -> Histogram {
  proved require @grid.is_block(block) and column < @grid.columns.size
  claim if succeeds {
    result.column == column and @grid.could_have(result) and @grid.is_across(result, block)
  }

  rows = @rows_in(without_column(block, column))
  histogram = @histogram(rows, column)
  proof across_other_spans(@grid, histogram, rows, block)
  histogram
}

fn Search.census(edit self, rows: [Size], column: Size) -> Census {
  proved require column < @grid.columns.size and are_rows(rows, @grid.record_count)
  claim before Grid.census(_, counted, _) { has_just_paid(counted.size) }
  claim if succeeds { @grid.is_census_of(result, column) }

  @budget.spend(rows.size)
  @grid.census(rows, column)
}

fn Search.census_across(edit self, block: [Side], column: Size) -> Census {
  proved require @grid.is_block(block) and column < @grid.columns.size
  claim if succeeds { @grid.is_census_of(result, column) }

  @census(@rows_in(without_column(block, column)), column)
}

// Tallies one of a block's subsets, among the records that fit its other sides.
fn Search.tally_across(edit self, block: [Side], subset: Subset) -> Tally {
  proved require @grid.is_block(block) and block.has(:subset(subset))
  claim before Grid.tally_subset(_, counted, _) { has_just_paid(counted.size) }
  claim if succeeds { @grid.is_tally_of(result, block, :subset(subset)) }

  rows = @rows_in(without_column(block, subset.column))
  @budget.spend(rows.size + subset.bins.size)
  tally = @grid.tally_subset(rows, subset)
  proof true_tally_among(@grid, rows, tally, block, :subset(subset))
  tally
}

fn Search.count_within_any(edit self, rows: [Size], blocks: [Block]) -> Int {
  proved require are_rows(rows, @grid.record_count)
  proved require every block in blocks { @grid.has_sides(block) }
  claim before Grid.count_within_any(_, counted, all) { has_just_paid(counted.size * all.size) }
  claim if succeeds { 0 <= result <= rows.size }

  @budget.spend(rows.size, times: blocks.size)
  @grid.count_within_any(rows, blocks)
}

fn Search.count_complete(edit self, block: [Side]) -> Count {
  proved require @grid.has_sides(block)
  claim before Grid.count_complete(cells, all) { has_just_paid(cells.record_count * all.size) }
  claim if succeeds {
    result == @grid.records_with_all(block.map(side => side.column()))
  }

  columns = block.map(side => side.column())
  if @complete_counts.get(columns) is some(known) { return known }
  @budget.spend(@grid.record_count, times: columns.size)
  count = @grid.count_complete(columns)
  @complete_counts[columns] = count
  count
}

fn Search.is_echo(edit self, find: Find, rows: [Size], others: [Find], standard: Standard) -> Bool {
  proved require find.is_on(@grid) and are_on(others, @grid) and are_rows(rows, @grid.record_count)
  claim before Grid.count_within(_, counted, _) { has_just_paid(counted.size) }
  claim before Grid.count_within_any(_, counted, all) { has_just_paid(counted.size * all.size) }
  claim before Grid.count_possible(_, counted, all, _) { has_just_paid(counted.size * all.size) }

  // The rows are read twice: for the finds that hold half of them, and for what all of them keep.
  for other in others { @budget.spend(rows.size, times: other.block.size) }
  @budget.spend(rows.size, times: others.size)
  find.is_echo(rows, others, @grid, standard)
}

// Returns the pairs that were grown, and have at least half of their members among these rows.
fn Search.twins_of(edit self, rows: [Size]) -> List<Find> {
  proved require are_rows(rows, @grid.record_count)
  claim before Grid.count_within(_, counted, _) { has_just_paid(counted.size) }
  claim if succeeds { are_on(result, @grid) }

  @budget.spend(rows.size, times: @grown_pairs.size)
  @grown_pairs.filter(other => other.is_half_within(rows, @grid))
}

fn Search.is_half_in_one(edit self, rows: [Size], finds: [Find]) -> Bool {
  proved require are_rows(rows, @grid.record_count) and are_on(finds, @grid)
  claim before Grid.count_within(_, counted, _) { has_just_paid(counted.size) }

  @budget.spend(rows.size, times: finds.size)
  finds.any(find => find.has_half_of(rows, @grid))
}
