// When groups crowd into parts of some columns, all the other records are denser in the rest of
// those columns than independence predicts. They're *leftovers*, and can pass for a group. To tell
// them from one, the records of the groups are set aside, to see if the find still stands out.
//
// This file does that for ranges, once the search is over. Labels can't wait that long, or they'd
// join the sets of real groups. So survey.stet finds the groups first, and labels.stet judges them.

must not panic

import bitset { BitSet }
import ../blocks { Span, has_column, spans_of }
import ../finds { Find, are_on, is_most }
import ../grid { Grid }
import ../independence { Standard }

// What some finds have gathered.
pub type Grouping {
  // For each column, the records that a find gathers in it, or in a related one.
  pub readonly rows_by_column: List<BitSet>,
  islands: List<Find>,
}

pub fn Grouping.new(finds: [Find], grid: Grid) -> Grouping {
  proved require are_on(finds, grid)
  claim result.is_on(grid)

  Grouping {
    rows_by_column: List.filled_by(grid.columns.size, column => grouped_in(column, finds, grid)),
    islands: finds.filter(find => grid.is_island(find.block)),
  }
}

// This saves reading the records of the islands that are already known.
pub fn Grouping.islands_among(self, finds: [Find], grid: Grid) -> List<Find> {
  proved require are_on(finds, grid)
  claim are_on(result, grid)

  finds.filter(find => @islands.has(find) or grid.is_island(find.block))
}

// Whether a find is only what the groups leave behind.
pub fn Grouping.is_leftover(self, find: Find, grid: Grid, standard: Standard) -> Bool {
  proved require @is_on(grid) and find.is_on(grid)

  spans = spans_of(find.block)
  if spans.all(span => @stands_without_groups(find, span, grid, standard)) { return false }
  if not grid.is_island(find.block) { return true }

  // An island may only fail to stand out from what it leaves behind itself, or from groups that are
  // short of their margin. So it stays, unless it's just what independence predicts once the other
  // islands are gone.
  others = clear_of(find, @islands, grid)
  spans.any(span => is_foretold(find, span, others, grid))
}

// Whether one of a find's spans is still tight without the grouped records that lie outside it.
fn Grouping.stands_without_groups(
  self,
  find: Find,
  span: Span,
  grid: Grid,
  standard: Standard,
) -> Bool {
  proved require @is_on(grid) and find.is_on(grid) and grid.has_span(span)

  gone = outside(span, @rows_by_column[span.column], grid)
  tally = grid.tally_among_rest(gone, find.block, :span(span))

  // If the span has most of the remaining records, then they really are gathered there. A find
  // that's short of `min_density` needs nearly all, or the bulk of any skewed column would do.
  is_gathered = if find.is_dense(standard.min_density) {
    is_most(tally.in_range, tally.population)
  } else {
    tally.in_range * 20 >= tally.population * 19
  }

  is_gathered or standard.accepts_among_rest(tally)
}

fn outside(span: Span, take rows: BitSet, grid: Grid) -> BitSet {
  proved require grid.has_span(span) and grid.have_values(rows, span.column)
  claim are_outside(result, span, grid)

  rows.remove_all(BitSet.of(grid.rows_in([:span(span)])))
  rows
}

// Returns those that have under a quarter of a find's records. One with more may be the same
// leftovers in other columns.
fn clear_of(find: Find, others: [Find], grid: Grid) -> List<Find> {
  proved require find.is_on(grid) and are_on(others, grid)
  claim are_on(result, grid)

  rows = grid.rows_in(find.block)
  others.filter(other => {
    other.is_apart_from(find) or grid.count_within(rows, other.block) * 4 < rows.size
  })
}

// Whether the records around one of a find's spans predict its size, without those of some others.
fn is_foretold(find: Find, span: Span, others: [Find], grid: Grid) -> Bool {
  proved require find.is_on(grid) and grid.has_span(span) and are_on(others, grid)

  var gone = grouped_in(span.column, others, grid)
  gone.remove_all(BitSet.of(grid.rows_in(find.block)))
  grid.tally_among_rest(gone, find.block, :span(span)).is_foretold()
}

fn grouped_in(column: Size, finds: [Find], grid: Grid) -> BitSet {
  proved require are_on(finds, grid) and column < grid.columns.size
  claim grid.have_values(result, column)

  var rows = BitSet.new()
  for find in finds {
    if has_column(find.block, column) {
      rows.add_all(BitSet.of(grid.rows_in(find.block)))
    } else if grid.is_related_to(column, find.block) {
      rows.add_all(BitSet.of(grid.with_values(grid.rows_in(find.block), column)))
    }
  }

  rows
}

// The claims are written in these terms.

pub spec fn Grouping.is_on(self, grid: Grid) -> Bool {
  are_on(@islands, grid)
    and @rows_by_column.size == grid.columns.size
    and every column, rows in @rows_by_column { grid.have_values(rows, column) }
}

// Whether each of these records has a value in a span's column, but outside the span.
spec fn are_outside(rows: BitSet, span: Span, grid: Grid) -> Bool {
  every row: Size {
    if rows.has(row) {
      row < grid.record_count
        and grid.has_value(row, span.column)
        and not grid.is_in(row, :span(span))
    }
  }
}
