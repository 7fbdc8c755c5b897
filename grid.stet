// The records, with each value replaced by its bin. The search only sees them in this form.

import ./bins { is_finite }
import ./column { Column }
import ./description { Range }
import ./independence { Tally, is_denser }

// A cell is on a span's fringe if it's this many times as dense as the rest of the column. Most of
// its records then belong with the span's.
const fringe_density = 3.0

// The bins from `first` to `last` of one column.
pub data Span { column: Size, first: Size, last: Size }

// A box of cells that touch, with a span for each of its columns, in the order of the columns.
pub type Block = List<Span>

pub fn Span.overlaps(self, other: Span) -> Bool {
  @column == other.column and @first <= other.last and other.first <= @last
}

pub fn has_column(block: [Span], column: Size) -> Bool { block.any(span => span.column == column) }

// Returns the block with this span added, in place of any that it had for the same column.
pub fn with_span(block: [Span], span: Span) -> Block {
  (without_column(block, span.column) + [span]).sorted_by(each => each.column)
}

pub fn without_column(block: [Span], column: Size) -> Block {
  block.filter(span => span.column != column)
}

pub type Grid { pub readonly record_count: Size, pub readonly columns: List<Column> }

pub fn Grid.new(names: [Text], records: [List<F64?>], parts: Int) -> Grid {
  proved require are_records_of(names, records)
  claim result.names() == names

  columns = List.filled_by(names.size, column => {
    Column.new(names[column], records.map(record => record[column] else F64.nan()), parts)
  })

  Grid { record_count: records.size, columns }
}

// Whether every record has an entry for each name, and none is infinite.
pub spec fn are_records_of(names: [Text], records: [List<F64?>]) -> Bool {
  every record in records {
    record.size == names.size and every value in record {
      if value is some(number) { number.is_nan() or is_finite(number) }
    }
  }
}

pub spec fn Grid.names(self) -> [Text] { @columns.map(column => column.name) }

pub fn Grid.bin_count(self, column: Size) -> Size { @columns[column].scale.bins.size }

// Returns the range that exactly the records in this span satisfy.
pub fn Grid.range(self, span: Span) -> Range {
  column = @columns[span.column]
  (low, high) = (column.scale.bins[span.first].low, column.scale.bins[span.last].high)
  Range { column: span.column, name: column.name, low, high }
}

// Returns how many blocks of two columns there are. Each is a chance for noise to look like a
// group.
pub fn Grid.pair_block_count(self) -> F64 {
  var blocks = 0.0, earlier_spans = 0.0
  for column in @columns {
    spans = F64(column.scale.bins.size) * F64(column.scale.bins.size + 1) / 2.0
    blocks += spans * earlier_spans
    earlier_spans += spans
  }

  blocks
}

// Returns how many records are in a span.
pub fn Grid.count(self, span: Span) -> Int {
  @columns[span.column].rows_in(span.first, span.last).size
}

// Returns the records in a block, in no particular order. It needs at least one span.
pub fn Grid.rows_in(self, block: [Span]) -> List<Size> {
  spans = block.sorted_by(span => @count(span))
  narrowest = spans[0]
  var rows = copy @columns[narrowest.column].rows_in(narrowest.first, narrowest.last)
  for span in spans[1..] {
    bin_at = @columns[span.column].bin_at
    rows.retain(row => span.first <= bin_at[row] <= span.last)
  }

  rows
}

// Counts the records among `rows` that are in one of the blocks, or might be but for missing
// values.
pub fn Grid.count_possible(self, rows: [Size], blocks: [Block]) -> Int {
  rows.count(row => blocks.any(block => @may_be_in(row, block)))
}

fn Grid.may_be_in(self, row: Size, block: [Span]) -> Bool {
  block.all(span => {
    column = @columns[span.column]
    span.first <= column.bin_at[row] <= span.last or column.bin_at[row] == column.scale.bins.size
  })
}

// Counts the records among `rows` that are in a block.
pub fn Grid.count_within(self, rows: [Size], block: [Span]) -> Int {
  rows.count(row => block.all(span => span.first <= @columns[span.column].bin_at[row] <= span.last))
}

// Whether two blocks have the same columns, and share a cell or a face. A corner isn't enough.
pub fn Grid.touch(self, a: [Span], b: [Span]) -> Bool {
  if a.map(span => span.column) != b.map(span => span.column) { return false }
  var faces = 0
  for at, span in a {
    if span.overlaps(b[at]) { continue }
    if not @follows(span, b[at]) and not @follows(b[at], span) { return false }
    faces += 1
  }

  faces <= 1
}

fn Grid.follows(self, span: Span, previous: Span) -> Bool {
  span.first == previous.last + 1 and @columns[span.column].scale.bins[span.first].touches_previous
}

// How some records are spread over the bins of one column.
pub type Histogram {
  column: Size,
  below: List<Int>,  // How many are in the bins before each bin, and then in all of them.
}

pub fn Grid.histogram(self, rows: [Size], column: Size) -> Histogram {
  bin_at = @columns[column].bin_at
  var counts = List.filled(@bin_count(column) + 1, 0)
  for row in rows { counts[bin_at[row]] += 1 }

  // The last count is for missing values, so it's in no total.
  var total = 0
  for edit count in counts { total += replace(edit count, total) }
  Histogram { column, below: counts }
}

// Takes the histogram's records as the candidates for a span of the same column.
pub fn Grid.tally(self, histogram: Histogram, span: Span) -> Tally {
  Tally {
    population: @columns[span.column].population(),
    in_range: @count(span),
    candidates: histogram.below[@bin_count(span.column)],
    members: histogram.below[span.last + 1] - histogram.below[span.first],
  }
}

// The same, but a span counts as holding at least what an even spread would put there. So being
// dense by this tally means being close together too, and not just sharing a long, empty stretch.
pub fn Grid.crowding(self, histogram: Histogram, span: Span) -> Tally {
  tally = @tally(histogram, span)
  width = @columns[span.column].scale.width(span.first, span.last)
  evenly = (width * F64(tally.population)).to_int() else panic("a width is from 0 to 1")
  Tally { ..tally, in_range: max(tally.in_range, evenly) }
}

// Finds the cells where the histogram's records are crowded, and joins those that touch. Chance
// alone thins out some cells of a group, so one that's at all above the prediction still links its
// neighbors.
pub fn Grid.crowded_spans(self, histogram: Histogram, min_density: F64) -> List<Span> {
  var spans = List<Span>(), is_linked = false
  for at, bin in @columns[histogram.column].scale.bins {
    cell = Span { column: histogram.column, first: at, last: at }
    tally = @crowding(histogram, cell)
    is_linked = is_linked and bin.touches_previous and tally.is_dense(1.0)
    if not tally.is_dense(min_density) { continue }
    if is_linked { spans[spans.size - 1].last = at } else { spans.push(cell) }
    is_linked = true
  }

  spans
}

// Widens a span over the cells beside it where the histogram's records thin out.
pub fn Grid.with_fringe(self, histogram: Histogram, span: Span) -> Span {
  bins = @columns[span.column].scale.bins
  core = @tally(histogram, span)
  var (first, last) = (span.first, span.last)
  while bins[first].touches_previous and @is_fringe(histogram, first - 1, core) { first -= 1 }
  while bins.get(last + 1) is some(next) and next.touches_previous {
    if not @is_fringe(histogram, last + 1, core) { break }
    last += 1
  }

  Span { ..span, first, last }
}

fn Grid.is_fringe(self, histogram: Histogram, bin: Size, core: Tally) -> Bool {
  cell = @tally(histogram, Span { column: histogram.column, first: bin, last: bin })
  observed = cell.members * (core.population - core.in_range)
  is_denser(observed, (core.candidates - core.members) * cell.in_range, fringe_density)
}
