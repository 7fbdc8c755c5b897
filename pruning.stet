// Drops the finds that others explain.

must not panic

import bitset { BitSet }
import ./finds { Find, are_on, is_most }
import ./grid { Grid, Span, has_column, room_for_both, without_column }
import ./independence { Standard, Tally, is_denser }
import ./proofs/lists { are_rows }

// Returns the finds that have something of their own to say, strongest first.
pub fn prune(finds: [Find], grid: Grid, standard: Standard) -> List<Find> {
  proved require are_on(finds, grid)
  claim every find in result { finds.has(find) }

  var distinct = List<Find>()
  for find in finds.sorted_by(each => -strength(each, grid)) {
    invariant every each in distinct { finds.has(each) }

    if not repeats(find, distinct, grid, standard) { distinct.push(find) }
  }

  grouped = grouped_by_column(distinct, grid)
  tight = distinct.filter(find => {
    not find.block.any(span => is_left_over(find, span, grouped[span.column], grid, standard))
  })

  prove every each in tight { finds.has(each) }
  tight.filter(find => not is_explained_by_simpler(find, tight, grid, standard))
}

// Weighs a find's members by how unlikely they'd be if all of its columns were independent.
fn strength(find: Find, grid: Grid) -> F64 {
  proved require find.is_on(grid)

  records = F64(grid.record_count)
  ln_predicted = records.ln() + find.tallies.sum(tally => (F64(tally.in_range) / records).ln())
  F64(find.size()) * (F64(find.size()).ln() - ln_predicted)
}

// Whether a find is just stronger ones again, seen in fewer columns or with other edges.
fn repeats(find: Find, stronger: [Find], grid: Grid, standard: Standard) -> Bool {
  proved require find.is_on(grid) and are_on(stronger, grid)

  rows = grid.rows_in(find.block)
  related = stronger.filter(other => may_account_for(other, find, rows, grid))
  find.is_echo(rows, related, grid, standard.for_second_look())
}

// Sharing members isn't enough, since a record may belong to unrelated groups.
fn may_account_for(other: Find, find: Find, rows: [Size], grid: Grid) -> Bool {
  proved require other.is_on(grid) and are_rows(rows, grid.record_count)

  // A find may lie wholly within a simpler one, since it has a column that the other lacks.
  if other.is_simpler_than(find) or other.is_apart_from(find) { return false }

  // The two have to rest on the same columns, or else be largely the same records.
  other.block.count(span => has_column(find.block, span.column)) >= 2
    or other.is_half_within(rows, grid)
}

// Whether a find is just where simpler ones overlap, so that they imply each of its ranges.
fn is_explained_by_simpler(find: Find, others: [Find], grid: Grid, standard: Standard) -> Bool {
  proved require find.is_on(grid) and are_on(others, grid)

  rows = grid.rows_in(find.block)
  hosts = others.filter(other => {
    other.is_simpler_than(find) and is_most(grid.count_within(rows, other.block), rows.size)
  })

  find.block.all(span => hosts.any(host => implies(host, span, grid, standard)))
}

// Whether so many of a find's members are in a span that it picks out nothing denser among them.
fn implies(find: Find, span: Span, grid: Grid, standard: Standard) -> Bool {
  proved require find.is_on(grid) and grid.has_span(span)

  has_column(find.block, span.column)
    and not is_denser(find.size(), grid.rows_in(find.block + [span]).size, standard.min_density)
}

// When a large group crowds into one part of a column, all the other records are denser in the rest
// of it than independence predicts. Returns true if that's all there is to this span of a find.
fn is_left_over(find: Find, span: Span, grouped: BitSet, grid: Grid, standard: Standard) -> Bool {
  proved require find.is_on(grid)
    and grid.has_span(span)
    and have_values(grouped, span.column, grid)

  tally = tally_without(outside(span, grouped, grid), find, span, grid)

  // If the span has most of the remaining records, then they really are gathered there.
  if is_most(tally.in_range, tally.population) { return false }

  not tally.stands_out(standard.min_density)
    or tally.surprise() < standard.for_second_look().min_surprise
}

// Returns, for each column, the records that some find gathers in it.
fn grouped_by_column(finds: [Find], grid: Grid) -> List<BitSet> {
  proved require are_on(finds, grid)
  claim result.size == grid.columns.size
  claim every column, rows in result { have_values(rows, column, grid) }

  List.filled_by(grid.columns.size, column => grouped_in(column, finds, grid))
}

fn grouped_in(column: Size, finds: [Find], grid: Grid) -> BitSet {
  proved require are_on(finds, grid)
  claim have_values(result, column, grid)

  var rows = BitSet.new()
  for find in finds {
    if has_column(find.block, column) { rows.add_all(BitSet.of(grid.rows_in(find.block))) }
  }

  rows
}

fn outside(span: Span, take rows: BitSet, grid: Grid) -> BitSet {
  proved require grid.has_span(span) and have_values(rows, span.column, grid)
  claim are_outside(result, span, grid)

  rows.remove_all(BitSet.of(grid.rows_in([span])))
  rows
}

// Tallies a find's span again, without some records that lie outside it.
fn tally_without(rows: BitSet, find: Find, span: Span, grid: Grid) -> Tally {
  proved require find.is_on(grid) and grid.has_span(span) and are_outside(rows, span, grid)
  claim result.population + rows.list().size == grid.records_with(span.column)

  candidates = grid.rows_in(without_column(find.block, span.column))
  others = candidates.filter(row => not rows.has(row))
  histogram = grid.histogram(others, span.column)
  tally = grid.tally(histogram, span)
  dropped = rows.list()
  proof room_for_both(grid, dropped, others, span)
  Tally { ..tally, population: tally.population - dropped.size }
}

// Whether each of these records has a value in a span's column, but outside the span.
spec fn are_outside(rows: BitSet, span: Span, grid: Grid) -> Bool {
  every row: Size {
    if rows.has(row) {
      row < grid.record_count and grid.has_value(row, span.column) and not grid.is_in(row, span)
    }
  }
}

spec fn have_values(rows: BitSet, column: Size, grid: Grid) -> Bool {
  every row: Size {
    if rows.has(row) { row < grid.record_count and grid.has_value(row, column) }
  }
}
