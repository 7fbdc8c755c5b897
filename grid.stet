// The records, with each value replaced by its bin. The search only sees them in this form.
//
// This file says what's in a side or a block: its records, its width, and the ranges and sets that
// describe it. grid/tallies.stet counts how records are spread over a column, and grid/edges.stet
// judges from that where a range ends.

must not panic

part grid/edges, grid/tallies, proofs/grid

import bitset { BitSet }
import ./bins { is_finite }
import ./blocks {
  Block, Side, Span, Subset, has_own_columns, have_same_columns, is_part_of, spans_of, subsets_of,
  without_column,
}
import ./categories { Category, has_known_labels, is_as_declared, is_declared_label }
import ./column { Column, bin_in, count_below, is_bin_of, is_label_of }
import ./description { Description, LabelSet, Range }
import ./independence { Count, Tally, max_records }
import ./labels { Census, Share, min_label_members }
import ./proofs/lists { are_rows, count_rows, is_among }
import ./related { Relations, are_lists_of }

pub type Grid {
  pub readonly record_count: Count,
  pub readonly columns: List<Column>,
  pub readonly relations: Relations,
}
  claim every column in @columns { column.bin_at.size == @record_count }
  claim @relations.column_count() == @columns.size

pub fn Grid.new(
  names: [Text],
  records: [List<F64?>],
  parts: Int,
  categories: [Category] = [],
  related: [List<Text>] = [],
) -> Grid {
  require parts >= 1, records.size <= max_records
  proved require are_records_of(names, records)
  proved require names.all_distinct(name => name) and are_lists_of(names, related)
  proved require every category in categories { has_known_labels(names, records, category) }
  claim result.names() == names and result.is_of(records)
  claim result.follows_categories(categories) and result.relations.are_of(names, related)

  var columns = List<Column>()
  for at, name in names {
    values = records.map(record => record[at] else F64.nan())
    columns.push(match categories.first_where(category => category.name == name) {
      some(category) => Column.of_labels(name, values, category.labels)
      none => Column.new(name, values, parts)
    })
  }

  Grid { record_count: records.size, columns, relations: Relations(names, related) }
}

// Whether a column is related to one of a block's.
pub fn Grid.is_related_to(self, column: Size, block: [Side]) -> Bool {
  proved require column < @columns.size and @has_sides(block)
  claim result == not @is_unrelated_to(column, block)

  block.any(side => @relations.has(column, side.column()))
}

pub fn Grid.bin_count(self, column: Size) -> Count {
  require column < @columns.size

  @columns[column].bin_count
}

// Returns the range that exactly the records in this span satisfy.
pub fn Grid.range(self, span: Span) -> Range {
  proved require @has_span(span)
  claim @is_range_of(result, span) and @has_scale_for(result)

  column = @columns[span.column]
  (low, high) = (column.scale.bins[span.first].low, column.scale.bins[span.last].high)
  Range { column: span.column, name: column.name, low, high }
}

// Returns the set that exactly the records in this subset fit.
pub fn Grid.label_set(self, subset: Subset) -> LabelSet {
  proved require @has_subset(subset)
  claim @is_set_of(result, subset) and @has_labels_of(result)

  column = @columns[subset.column]
  LabelSet {
    column: subset.column,
    name: column.name,
    labels: subset.bins.map(bin => column.labels[bin]),
  }
}

// Returns how many blocks of two columns there are. Each is a chance for noise to look like a
// group. This only counts subsets of one label, and `ln_choices` allows for the rest.
pub fn Grid.pair_block_count(self) -> F64 {
  var blocks = 0.0, earlier_sides = 0.0
  for column in @columns {
    spans = F64(column.scale.bins.size) * F64(column.scale.bins.size + 1) / 2.0
    sides = spans + F64(column.choices)
    blocks += sides * earlier_sides
    earlier_sides += sides
  }

  blocks
}

// Returns ln of the number of ways to choose a block's labels, after the first of each subset.
pub fn Grid.ln_choices(self, block: [Side]) -> F64 {
  proved require @has_sides(block)

  subsets_of(block)
    .sum(subset => F64(subset.bins.size - 1) * F64(@columns[subset.column].choices).ln())
}

// Returns the largest share of a column's labels that a block has.
pub fn Grid.label_share(self, block: [Side]) -> F64 {
  proved require @has_sides(block)

  shares =
    subsets_of(block).map(subset => F64(subset.bins.size) / F64(@columns[subset.column].choices))
  shares.max() else 0.0
}

// Returns how many records are in a side.
pub fn Grid.count(self, side: Side) -> Count {
  proved require @has_side(side)
  claim result == @records_in(side)

  match side {
    :span(span) => @count_in_span(span)
    :subset(subset) => @columns[subset.column].count_among(subset.bins)
  }
}

fn Grid.count_in_span(self, span: Span) -> Count {
  proved require @has_span(span)
  claim result == @records_in(:span(span))

  @columns[span.column].rows_in(span.first, span.last).size
}

// Returns the share of its column's spread that a span covers.
inline fn Grid.width(self, span: Span) -> F64 {
  proved require @has_span(span)

  @columns[span.column].scale.width(span.first, span.last)
}

// Whether a span has `min_density` times the records that an even spread would put there.
pub fn Grid.is_peak(self, span: Span, min_density: F64) -> Bool {
  proved require @has_span(span)

  evenly = @width(span) * F64(@columns[span.column].population())
  F64(@count_in_span(span)) >= min_density * evenly
}

// Returns the bins around a column's quartiles, where those are peaks. Any range that has over a
// third of the values takes in a quartile. A span has up to `size` values, apart from ties.
pub fn Grid.quartile_peaks(self, column: Size, size: Size, min_density: F64) -> List<Span> {
  require column < @columns.size
  claim @has_spans(result)

  population = @columns[column].population()
  var peaks = List<Span>()
  if population == 0 or @columns[column].scale.bins.is_empty() { return peaks }
  for quarters in 1..4 {
    // The wide span may reach out of a peak that its middle is in.
    rank = population * quarters / 4
    wide = @span_around(column, rank, min(population / 4, size) / 2)
    span = if @is_peak(wide, min_density) { wide } else { @span_around(column, rank, 0) }
    if @is_peak(span, min_density) { peaks.push_unique(span) }
  }

  peaks
}

fn Grid.span_around(self, column: Size, rank: Size, radius: Size) -> Span {
  require column < @columns.size, radius <= rank, rank + radius < @columns[column].population()
  require @columns[column].labels.is_empty()
  claim @has_span(result)

  (first, last) = @columns[column].bins_between(rank - radius, rank + radius)
  Span { column, first, last }
}

// Returns the bins of a column's labels that have at least this many records, commonest first.
pub fn Grid.commonest_labels(self, column: Size, min_count: Int) -> List<Size> {
  require column < @columns.size
  claim every bin in result { bin < @columns[column].labels.size }

  own = @columns[column]
  List
    .filled_by(own.labels.size, bin => Size(bin))
    .filter(bin => own.rows_in(bin, bin).size >= min_count)
    .sorted_by(bin => -own.rows_in(bin, bin).size)
}

// Shares out a column's commonest labels among three subsets, each with about a quarter of its
// records. Any set that has over a third of the records has labels in one of them.
pub fn Grid.label_quarters(self, column: Size) -> List<Subset> {
  require column < @columns.size
  claim every subset in result { @has_subset(subset) }

  own = @columns[column]
  var quarters = List<Subset>(), bins = List<Size>(), share = 0.0
  for bin in @commonest_labels(column, min_label_members) {
    invariant every each in bins { each < own.labels.size }

    bins.push(bin)
    share += F64(own.rows_in(bin, bin).size) / F64(own.population())
    if share * 4.0 >= F64(quarters.size + 1) and quarters.size < 3 {
      quarters.push(Subset(column, replace(edit bins, [])))
    }
  }

  if quarters.size < 3 and not bins.is_empty() { quarters.push(Subset(column, bins)) }
  quarters
}

// Counts the records that have values in all of these columns.
pub fn Grid.count_complete(self, columns: [Size]) -> Count {
  proved require every column in columns { column < @columns.size }
  claim result == @records_with_all(columns)

  var count = 0
  for row in 0..@record_count {
    if columns.all(at => @columns[at].bin_at[row] < @bin_count(at)) { count += 1 }
  }

  count
}

// Returns those of some records that have a value in a column.
pub fn Grid.with_values(self, rows: [Size], column: Size) -> List<Size> {
  proved require column < @columns.size and are_rows(rows, @record_count)
  claim every row in result { row < @record_count and @has_value(row, column) }

  rows.filter(row => @columns[column].bin_at[row] < @bin_count(column))
}

// Returns the records in a block, in no particular order.
pub fn Grid.rows_in(self, block: [Side]) -> List<Size> {
  proved require block.size >= 1 and @has_sides(block)
  claim @are_rows_in(result, block)

  sides = @narrowest_first(block)
  var rows = @rows_in_side(sides[0])
  for at in 1..sides.size {
    invariant @are_rows_in(rows, sides[..at])

    side = sides[at]
    bin_at = @columns[side.column()].bin_at
    match side {
      :span(span) => rows.retain(row => span.first <= bin_at[row] <= span.last)
      :subset(subset) => rows.retain(row => subset.has(bin_at[row]))
    }
  }

  rows
}

fn Grid.narrowest_first(self, block: [Side]) -> Block {
  proved require @has_sides(block)
  claim result.size == block.size and @has_sides(result)
  claim every side in result { block.has(side) }
  claim every side in block { result.has(side) }

  block.sorted_by(side => @count(side))
}

fn Grid.rows_in_side(self, side: Side) -> List<Size> {
  proved require @has_side(side)
  claim are_rows(result, @record_count)
  claim every row in 0..@record_count { is_among(row, result) == @is_in(row, side) }

  match side {
    :span(span) => copy @columns[span.column].rows_in(span.first, span.last)
    :subset(subset) => @columns[subset.column].rows_among(subset.bins)
  }
}

// Counts the records among `rows` that are in one of the blocks, or might be in one of the `loose`
// ones but for missing values.
pub fn Grid.count_possible(self, rows: [Size], blocks: [Block], loose: [Block]) -> Int {
  proved require are_rows(rows, @record_count) and every block in blocks { @has_sides(block) }
  proved require every block in loose { @has_sides(block) }
  claim 0 <= result <= rows.size

  rows.count(row => @is_possible(row, blocks, loose))
}

pub fn Grid.is_possible(self, row: Size, blocks: [Block], loose: [Block]) -> Bool {
  proved require row < @record_count and every block in blocks { @has_sides(block) }
  proved require every block in loose { @has_sides(block) }

  blocks.any(block => @holds(row, block)) or loose.any(block => @may_be_in(row, block))
}

fn Grid.holds(self, row: Size, block: [Side]) -> Bool {
  proved require row < @record_count and @has_sides(block)

  block.all(side => match side {
    :span(span) => span.first <= @columns[span.column].bin_at[row] <= span.last
    :subset(subset) => subset.has(@columns[subset.column].bin_at[row])
  })
}

fn Grid.may_be_in(self, row: Size, block: [Side]) -> Bool {
  proved require row < @record_count and @has_sides(block)

  block.all(side => {
    column = @columns[side.column()]
    side.has(column.bin_at[row]) or column.bin_at[row] == column.bin_count
  })
}

// Counts the records among `rows` that are in a block.
pub fn Grid.count_within(self, rows: [Size], block: [Side]) -> Int {
  proved require are_rows(rows, @record_count) and @has_sides(block)

  rows.count(row => @holds(row, block))
}

pub fn Grid.count_within_any(self, rows: [Size], blocks: [Block]) -> Int {
  proved require are_rows(rows, @record_count) and every block in blocks { @has_sides(block) }
  claim 0 <= result <= rows.size

  rows.count(row => blocks.any(block => @holds(row, block)))
}

// Whether two blocks have the same columns, and share a cell or a face. A corner isn't enough.
// Labels have no neighbors, so the two also need the same ones.
pub fn Grid.touch(self, a: [Side], b: [Side]) -> Bool {
  proved require @has_sides(a) and @has_sides(b)
  claim if result { have_same_columns(a, b) }

  if a.map(side => side.column()) != b.map(side => side.column()) { return false }
  var faces = 0
  for at, side in a {
    if side == b[at] { continue }
    :span(span) = side else return false
    :span(other) = b[at] else return false
    if span.overlaps(other) { continue }
    if not @follows(span, other) and not @follows(other, span) { return false }
    faces += 1
  }

  faces <= 1
}

fn Grid.follows(self, span: Span, previous: Span) -> Bool {
  proved require @has_span(span)

  span.first == previous.last + 1 and @columns[span.column].scale.bins[span.first].touches_previous
}

// The claims are written in these terms.

// Whether every record has an entry for each name, and none is infinite.
pub spec fn are_records_of(names: [Text], records: [List<F64?>]) -> Bool {
  every record in records {
    record.size == names.size and every value in record {
      if value is some(number) { number.is_nan() or is_finite(number) }
    }
  }
}

pub spec fn Grid.names(self) -> [Text] { @columns.map(column => column.name) }

// Whether each of the records' values has the bin that its edges say.
pub spec fn Grid.is_of(self, records: [List<F64?>]) -> Bool {
  @record_count == records.size
    and every at, column in @columns { is_column_of(column, records, at) }
}

spec fn is_column_of(column: Column, records: [List<F64?>], at: Int) -> Bool {
  column.bin_at.size == records.size and every row, record in records {
    0 <= at < record.size and is_binned(record[at] else F64.nan(), column.bin_at[row], column)
  }
}

spec fn is_binned(value: F64, own: Int, column: Column) -> Bool {
  if column.labels.size == 0 {
    is_bin_of(value, own, column.scale.bins)
  } else {
    is_label_of(value, own, column.labels)
  }
}

pub spec fn Grid.follows_categories(self, categories: [Category]) -> Bool {
  every column in @columns { is_declared_column(column, categories) }
}

// Whether a column has only its category's labels, or else no category.
spec fn is_declared_column(column: Column, categories: [Category]) -> Bool {
  (every label in column.labels { is_declared_label(label, column.name, categories) })
    and (column.scale.bins.size == 0
      or every category in categories { category.name != column.name })
}

// Whether a description only has sets of its columns' own labels, and ranges in those of numbers.
pub spec fn Grid.is_source_of(self, description: Description) -> Bool {
  (every set in description.sets { @has_labels_of(set) })
    and every ranges in description.alternatives {
      every range in ranges { @has_scale_for(range) }
    }
}

pub spec fn Grid.has_labels_of(self, set: LabelSet) -> Bool {
  set.column < @columns.size
    and set.name == @columns[set.column].name
    and every label in set.labels { @columns[set.column].labels.has(label) }
}

pub spec fn Grid.has_scale_for(self, range: Range) -> Bool {
  range.column < @columns.size
    and range.name == @columns[range.column].name
    and @columns[range.column].scale.bins.size > 0
}

pub spec fn Grid.is_range_of(self, range: Range, span: Span) -> Bool {
  @has_span(span)
    and range.column == span.column
    and identical(range.low, @columns[span.column].scale.bins[span.first].low)
    and identical(range.high, @columns[span.column].scale.bins[span.last].high)
}

pub spec fn Grid.is_set_of(self, set: LabelSet, subset: Subset) -> Bool {
  @has_subset(subset)
    and set.column == subset.column
    and set.labels.size == subset.bins.size
    and every at, bin in subset.bins { set.labels[at] == @columns[subset.column].labels[bin] }
}

pub spec fn Grid.has_span(self, span: Span) -> Bool {
  span.column < @columns.size and span.first <= span.last < @columns[span.column].scale.bins.size
}

pub spec fn Grid.has_spans(self, spans: [Span]) -> Bool {
  every span in spans { @has_span(span) }
}

pub spec fn Grid.has_subset(self, subset: Subset) -> Bool {
  subset.column < @columns.size
    and every bin in subset.bins { bin < @columns[subset.column].labels.size }
}

pub spec fn Grid.has_side(self, side: Side) -> Bool {
  opaque

  match side {
    :span(span) => @has_span(span)
    :subset(subset) => @has_subset(subset)
  }
}

pub spec fn Grid.has_sides(self, sides: [Side]) -> Bool {
  every side in sides { @has_side(side) }
}

// Whether these are sides in two or more different columns.
pub spec fn Grid.is_block(self, sides: [Side]) -> Bool {
  sides.size >= 2 and @has_sides(sides) and has_own_columns(sides)
}

pub spec fn Grid.is_unrelated_to(self, column: Int, sides: [Side]) -> Bool {
  every side in sides {
    not @relations.relates(column, side.column()) and not @relations.relates(side.column(), column)
  }
}

// Whether no two sides are in related columns.
pub spec fn Grid.are_unrelated(self, sides: [Side]) -> Bool {
  opaque

  every side in sides { @is_unrelated_to(side.column(), sides) }
}

pub spec fn Grid.has_value(self, row: Int, column: Size) -> Bool {
  column < @columns.size and @bin(row, column) < @columns[column].bin_count
}

pub spec fn Grid.have_values(self, rows: BitSet, column: Size) -> Bool {
  every row: Size {
    if rows.has(row) { row < @record_count and @has_value(row, column) }
  }
}

pub spec fn Grid.bin(self, row: Int, column: Size) -> Int {
  if column < @columns.size { bin_in(@columns[column].bin_at, row) } else { 0 }
}

pub spec fn Grid.is_in(self, row: Int, side: Side) -> Bool {
  match side {
    :span(span) => span.first <= @bin(row, span.column) <= span.last
    :subset(subset) => any bin in subset.bins { bin == @bin(row, subset.column) }
  }
}

pub spec fn Grid.is_within(self, row: Int, block: [Side]) -> Bool {
  every side in block { @is_in(row, side) }
}

pub spec fn Grid.records_in(self, side: Side) -> Int {
  range_list(0, @record_count).count(row => @is_in(row, side))
}

pub spec fn Grid.are_rows_in(self, rows: [Size], block: [Side]) -> Bool {
  are_rows(rows, @record_count)
    and every row in 0..@record_count { is_among(row, rows) == @is_within(row, block) }
}

// Whether a histogram has no more records in any stretch of its column than the grid does.
pub spec fn Grid.could_have(self, histogram: Histogram) -> Bool {
  if histogram.column >= @columns.size { return false }
  (below, bin_at) = (histogram.below, @columns[histogram.column].bin_at)
  below.size == @columns[histogram.column].bin_count + 1
    and below[0] == 0
    and every j in 0..below.size {
      every i in 0..=j {
        0 <= below[j] - below[i] <= count_below(bin_at, j) - count_below(bin_at, i)
      }
    }
}

pub spec fn Grid.is_census_of(self, census: Census, column: Size) -> Bool {
  census.column == column and column < @columns.size and every bin: Size {
    if census.shares.has(bin) { bin < @columns[column].labels.size }
  }
}

pub spec fn Grid.is_spread_of(self, histogram: Histogram, rows: [Size]) -> Bool {
  every bin, count in histogram.below {
    count == rows.count(row => @bin(row, histogram.column) < bin)
  }
}

// Whether a record is in all the sides of a block that aren't in this column.
pub spec fn Grid.is_candidate(self, row: Int, block: [Side], column: Size) -> Bool {
  every side in block { side.column() == column or @is_in(row, side) }
}

pub spec fn Grid.is_across(self, histogram: Histogram, block: [Side]) -> Bool {
  every bin, count in histogram.below { count == @candidates_below(block, histogram.column, bin) }
}

spec fn Grid.candidates_below(self, block: [Side], column: Size, bin: Int) -> Int {
  range_list(0, @record_count)
    .count(row => @is_candidate(row, block, column) and @bin(row, column) < bin)
}

pub spec fn Grid.records_with(self, column: Size) -> Int {
  range_list(0, @record_count).count(row => @has_value(row, column))
}

pub spec fn Grid.has_values(self, row: Int, columns: [Size]) -> Bool {
  every column in columns { @has_value(row, column) }
}

pub spec fn Grid.records_with_all(self, columns: [Size]) -> Int {
  range_list(0, @record_count).count(row => @has_values(row, columns))
}

pub spec fn Grid.is_tally_from(self, tally: Tally, histogram: Histogram, span: Span) -> Bool {
  below = histogram.below
  span.first <= span.last < below.size - 1
    and tally.population == @records_with(span.column)
    and tally.in_range == @records_in(:span(span))
    and tally.candidates == below[below.size - 1]
    and tally.members == below[span.last + 1] - below[span.first]
}

pub spec fn Grid.is_tally_among(self, tally: Tally, rows: [Size], side: Side) -> Bool {
  tally.population == @records_with(side.column())
    and tally.in_range == @records_in(side)
    and tally.candidates == rows.count(row => @has_value(row, side.column()))
    and tally.members == rows.count(row => @is_in(row, side))
}

// Whether a tally has the true counts for one side of a block.
pub spec fn Grid.is_tally_of(self, tally: Tally, block: [Side], side: Side) -> Bool {
  (all, column) = (range_list(0, @record_count), side.column())
  tally.population == @records_with(column)
    and tally.in_range == @records_in(side)
    and tally.candidates
      == all.count(row => @is_candidate(row, block, column) and @has_value(row, column))
    and tally.members == all.count(row => @is_within(row, block))
}
