// Every judgment of where a range ends. Each looks at one column, through a histogram of the
// records that fit a block's other sides. From the inside out, a range has these:
// - Its *core* is its crowded cells. Only cores count when finds are joined.
// - Its *fringe* is the cells beside those where the records thin out, but are still far more
//   common than in the rest of the column. The range takes it in.
// - A *sequel* is a stretch beside it where its records carry on about as thickly, though the cells
//   aren't crowded, since other groups have them too. The range takes it in if that makes an
//   island.
// - Its *reach* is the range with the stragglers past its soft edges. They aren't members, but they
//   don't count as left out when one find replaces another.
// - Its *flanks* are a fixed width on either side, whatever is there. They're only looked at, to
//   see if the range ends sharply.

part of grid

// A cell is on a span's fringe if it's this many times as dense as the rest of the column. Most of
// its records then belong with the span's.
const fringe_density = 3.0

// Past the fringe, an edge is soft for as long as it's this many times as dense.
const soft_edge_density = 1.5

// A span ends sharply if its flanks have at most this many records for each of its own. A group
// with another at its corner is allowed more.
pub table Surroundings | max_flanks: F64 {
  open                 | 0.1
  cornered             | 0.35
}

// A span's records carry on into a cell that's this share as full as the span, for its width.
const sequel_share = 0.25

// A large group is hardly above the prediction, so chance would cut off its ends if they had to
// reach all of it. This share of it is still well above the rest of the column.
const large_baseline = 0.8

// Finds the cells where the histogram's records are crowded, and joins those that touch. Chance
// alone thins out some cells of a group, so one that's at all above the prediction still links its
// neighbors.
pub fn Grid.crowded_spans(self, histogram: Histogram, min_density: F64) -> List<Span> {
  proved require @could_have(histogram)
  claim every span in result { @has_span(span) and span.column == histogram.column }
  claim result.size <= @bin_count(histogram.column)

  var spans = List<Span>(), is_linked = false
  for at, bin in @columns[histogram.column].scale.bins {
    invariant every span in spans {
      span.column == histogram.column and span.first <= span.last < at
    }

    cell = Span { column: histogram.column, first: at, last: at }
    tally = @crowding(histogram, cell)
    can_link = bin.is_between_ratings or tally.is_dense(1.0)
    is_linked = is_linked and bin.touches_previous and can_link
    if not tally.is_dense(min_density) { continue }
    if is_linked { spans[spans.size - 1].last = at } else { spans.push(cell) }
    is_linked = true
  }

  spans
}

// Finds the spans that have over a third of the histogram's records. A large group can't be told
// cell by cell, so each is the run with the most excess before the next valley or empty stretch.
pub fn Grid.large_spans(self, histogram: Histogram, min_surprise: F64) -> List<Span> {
  proved require @could_have(histogram)
  claim every span in result { @has_span(span) and span.column == histogram.column }

  column = histogram.column
  var spans = List<Span>(), best: Span? = none, most = 0.0, first = 0
  for at, bin in @columns[column].scale.bins {
    invariant every span in spans { span.column == column and span.first <= span.last < at }
    invariant if best is some(span) { span.column == column and span.first <= span.last < at }

    if best is some(span)
        and (not bin.touches_previous or @has_valley(histogram, span, at, min_surprise)) {
      spans.push(span)
      (best, most, first) = (none, 0.0, at)
    }

    run = Span { column, first, last: at }
    excess = @tally(histogram, run).excess(large_baseline)
    if excess > most { (best, most) = (run, excess) }
    if excess <= 0.0 { first = at + 1 }
  }

  if best is some(span) { spans.push(span) }
  spans.filter(span => @tally(histogram, span).has_over_a_third())
}

// Whether the cells after a span, up to `last`, are thin, and thinner than it by more than chance.
// Between two groups there may be too few records to show that, and then it goes by their width.
fn Grid.has_valley(self, histogram: Histogram, span: Span, last: Size, min_surprise: F64) -> Bool {
  proved require @could_have(histogram) and span.column == histogram.column
  proved require span.first <= span.last < last < @columns[span.column].scale.bins.size

  cells = Span { ..span, first: span.last + 1, last }
  not @columns[span.column].scale.bins[last].is_between_ratings
    and @tally(histogram, cells).excess(large_baseline) < 0.0
    and (@tally_within(histogram, span, Span { ..span, last }).surprise() >= min_surprise
      or not @carries_on(histogram, span, @extension(span, cells)))
}

// Leaves out a cell at either end of a span that its records don't carry on into.
pub fn Grid.without_thin_ends(self, histogram: Histogram, take span: Span) -> Span {
  proved require @could_have(histogram) and @has_span(span) and span.column == histogram.column
  claim @has_span(result) and result.column == histogram.column

  if span.first < span.last {
    rest = Span { ..span, first: span.first + 1 }
    end = @extension(rest, Span { ..span, last: span.first })
    if not @carries_on(histogram, rest, end) { span = rest }
  }

  if span.first < span.last {
    rest = Span { ..span, last: span.last - 1 }
    end = @extension(rest, Span { ..span, first: span.last })
    if not @carries_on(histogram, rest, end) { span = rest }
  }

  span
}

// Widens a span over the cells beside it where the histogram's records thin out. Other groups make
// those records common in plain noise too. So past a sharp edge, a cell that's mostly other records
// also needs more of them for its width than the rest of the column has.
pub fn Grid.with_fringe(self, histogram: Histogram, span: Span) -> Span {
  proved require @could_have(histogram) and @has_span(span) and span.column == histogram.column
  claim @has_span(result) and result.column == span.column

  core = @tally(histogram, span)
  is_sharp = @ends_sharply(histogram, span, :open)
  elsewhere = F64(core.candidates - core.members) / (1.0 - @width(span))
  @widened(span, next => {
    tally = @tally(histogram, next.cells)
    is_noise = tally.members * 2 <= tally.in_range
      and F64(tally.members) < soft_edge_density * elsewhere * next.width
    tally.outdoes_rest(core, fringe_density) and not (is_sharp and is_noise)
  })
}

// Returns the stretches on either side of a span where the histogram's records carry on, however
// many other records those cells have.
pub fn Grid.sequels(self, histogram: Histogram, span: Span) -> List<Span> {
  proved require @could_have(histogram) and @has_span(span) and span.column == histogram.column
  claim every sequel in result { @has_span(sequel) and sequel.column == span.column }

  whole = @widened(span, next => @carries_on(histogram, span, next))
  var sequels = List<Span>()
  if whole.first < span.first { sequels.push(Span { ..whole, last: span.first - 1 }) }
  if whole.last > span.last { sequels.push(Span { ..whole, first: span.last + 1 }) }

  // Chance alone fills a cell now and then, but not with more than lies beyond it.
  beyond = @count_on_flanks(histogram, whole)
  sequels.filter(sequel => @tally(histogram, sequel).members > beyond)
}

// Whether a span's records carry on into some more cells, about as thickly for their width.
fn Grid.carries_on(self, histogram: Histogram, span: Span, next: Extension) -> Bool {
  proved require @could_have(histogram) and @has_span(span) and @has_span(next.cells)
  proved require span.column == histogram.column and next.cells.column == histogram.column

  least = sequel_share * F64(@tally(histogram, span).members)
  F64(@tally(histogram, next.cells).members) * (@width(span) + next.width) > least * next.width
}

// Widens a span for as long as the next cell touches it and passes a test.
inline fn Grid.widened(self, span: Span, passes: fn(Extension) -> Bool) -> Span {
  proved require @has_span(span)

  bins = @columns[span.column].scale.bins
  var (first, last) = (span.first, span.last)
  while bins[first].touches_previous {
    cell = Span { ..span, first: first - 1, last: first - 1 }
    if not passes(@extension(Span { ..span, first }, cell)) { break }
    first -= 1
  }

  while bins.get(last + 1) is some(next) and next.touches_previous {
    cell = Span { ..span, first: last + 1, last: last + 1 }
    if not passes(@extension(Span { ..span, first, last }, cell)) { break }
    last += 1
  }

  Span { ..span, first, last }
}

// Some cells next to a span, and the width that they'd add to it. That isn't 0 even if they have
// just one value.
type Extension { cells: Span, width: F64 }

fn Grid.extension(self, span: Span, cells: Span) -> Extension {
  proved require @has_span(cells) and @has_span(span) and cells.column == span.column
  claim result.cells == cells

  Extension { cells, width: @width(span.joined(cells)) - @width(span) }
}

// Widens a span for as long as the histogram's records keep thinning out on either side of it.
pub fn Grid.with_soft_edges(self, histogram: Histogram, span: Span) -> Span {
  proved require @could_have(histogram) and @has_span(span) and span.column == histogram.column
  claim @has_span(result) and result.column == span.column

  width = @width(span)
  var reach = span
  for distance in 1..@bin_count(span.column) {
    if distance <= span.first {
      below = Span { ..span, first: span.first - distance, last: reach.first - 1 }
      if @is_soft_edge(histogram, below, reach, width) { reach.first = below.first }
    }

    if span.last + distance < @bin_count(span.column) {
      above = Span { ..span, first: reach.last + 1, last: span.last + distance }
      if @is_soft_edge(histogram, above, reach, width) { reach.last = above.last }
    }
  }

  // A span that would gain half as many records again has cut through them, and isn't at an edge.
  is_cut = @tally(histogram, reach).members * 2 > @tally(histogram, span).members * 3
  if is_cut { span } else { reach }
}

// Stragglers are sparse, so cells may be judged together, up to the width of the span itself.
fn Grid.is_soft_edge(self, histogram: Histogram, cells: Span, reach: Span, width: F64) -> Bool {
  proved require @could_have(histogram) and @has_span(cells) and @has_span(reach)
  proved require cells.column == histogram.column and reach.column == histogram.column

  (cells.first == cells.last or @width(cells) <= width)
    and @tally(histogram, cells).outdoes_rest(@tally(histogram, reach), soft_edge_density)
}

// An *island* is a block whose spans all end sharply. What a group leaves behind isn't one, since
// it carries on into that group's ranges. The search has to pay for its histograms, so it can't
// call this, and asks `ends_sharply` of those that it has.
pub fn Grid.is_island(self, block: [Side]) -> Bool {
  proved require @is_block(block)

  spans_of(block).all(span => {
    candidates = @rows_in(without_column(block, span.column))
    @ends_sharply(@histogram(candidates, span.column), span, :open)
  })
}

pub fn Grid.ends_sharply(
  self,
  histogram: Histogram,
  span: Span,
  surroundings: Surroundings,
) -> Bool {
  proved require @could_have(histogram) and @has_span(span) and span.column == histogram.column

  flank_share = F64(@count_on_flanks(histogram, span)) / F64(@tally(histogram, span).members)
  flank_share <= surroundings.max_flanks
}

fn Grid.count_on_flanks(self, histogram: Histogram, span: Span) -> Int {
  proved require @could_have(histogram) and @has_span(span) and span.column == histogram.column

  @tally(histogram, @with_flanks(span)).members - @tally(histogram, span).members
}

// Widens a span by a quarter of its width on each side, and at least by a cell that touches it.
fn Grid.with_flanks(self, span: Span) -> Span {
  proved require @has_span(span)
  claim @has_span(result) and result.column == span.column

  (bins, limit) = (@columns[span.column].scale.bins, 1.25 * @width(span))
  var (first, last) = (span.first, span.last)
  if bins[first].touches_previous { first -= 1 }
  if bins.get(last + 1) is some(next) and next.touches_previous { last += 1 }
  while first > 0 and @width(Span { ..span, first: first - 1 }) < limit { first -= 1 }
  while last + 1 < bins.size and @width(Span { ..span, last: last + 1 }) < limit { last += 1 }
  Span { ..span, first, last }
}
