// Drops the finds that others explain.

must not panic

import bitset { BitSet }
import ./blocks { Side, Span, has_column, spans_of, subsets_of, without_column }
import ./finds { Find, are_on, blocks_of, is_most, reaches_of }
import ./grid { Grid, island_flanks }
import ./independence { Standard, Tally, is_denser }
import ./proofs/lists { are_rows }

// Returns the finds that have something of their own to say, strongest first. A shadow only comes
// back if the find that replaced it is dropped.
pub fn prune(finds: [Find], shadows: [Find], grid: Grid, standard: Standard) -> List<Find> {
  proved require are_on(finds, grid) and are_on(shadows, grid)
  claim every find in result { finds.has(find) or shadows.has(find) }

  // A find that gave way to one in related columns still accounts for its own pieces.
  var distinct = List<Find>(), restated = List<Find>()
  for find in strongest_first(finds, grid) {
    invariant are_on(restated, grid) and every each in distinct { finds.has(each) }

    if is_piece(find, restated, grid, standard) { continue }
    if not repeats(find, distinct, grid, standard) {
      distinct.push(find)
    } else if distinct.any(other => find.is_related_to(other, grid)) {
      restated.push(find)
    }
  }

  grouped = grouped_by_column(distinct, grid)
  islands = islands_among(distinct, grid)
  var tight = distinct.filter(find => not is_left_behind(find, grouped, islands, grid, standard))

  // A find that was left over no longer stands for others, as when a group took in one such range.
  if tight.size < distinct.size {
    for find in strongest_first(finds + shadows, grid) {
      invariant every each in tight { finds.has(each) or shadows.has(each) }

      if not is_lost(find, tight, grid, standard) { continue }
      if not is_left_behind(find, grouped, islands, grid, standard) { tight.push(find) }
    }
  }

  prove every each in tight { finds.has(each) or shadows.has(each) }
  own = without_padded(strongest_first(tight, grid), grouped, grid, standard)
  prove every each in own { tight.has(each) }
  unexplained = own.filter(find => not is_explained_by_simpler(find, own, grid, standard))
  prove every each in unexplained { finds.has(each) or shadows.has(each) }
  without_split(unexplained, grid, standard)
}

fn strongest_first(finds: [Find], grid: Grid) -> List<Find> {
  proved require are_on(finds, grid)
  claim every find in result { finds.has(find) }

  finds.sorted_by(find => -strength(find, grid))
}

// Weighs a find's members by how unlikely they'd be if all of its columns were independent.
fn strength(find: Find, grid: Grid) -> F64 {
  proved require find.is_on(grid)

  records = F64(grid.record_count)
  ln_predicted = records.ln() + find.tallies.sum(tally => (F64(tally.in_range) / records).ln())
  F64(find.size()) * (F64(find.size()).ln() - ln_predicted)
}

// Whether a find is just stronger ones again, seen in fewer columns or with other edges.
fn repeats(find: Find, stronger: [Find], grid: Grid, standard: Standard) -> Bool {
  proved require find.is_on(grid) and are_on(stronger, grid)

  rows = grid.rows_in(find.block)
  accounts = stronger.filter(other => may_account_for(other, find, rows, grid, standard))
  find.is_echo(rows, accounts, grid, standard.for_second_look())
}

// Whether a find only repeats stronger ones that have all of its columns.
fn is_piece(find: Find, stronger: [Find], grid: Grid, standard: Standard) -> Bool {
  proved require find.is_on(grid) and are_on(stronger, grid)

  wholes = stronger.filter(other => find.has_only_columns_of(other))
  not wholes.is_empty() and repeats(find, wholes, grid, standard)
}

// Whether others have under half of a find, and leave a group out of it.
fn is_lost(find: Find, others: [Find], grid: Grid, standard: Standard) -> Bool {
  proved require find.is_on(grid) and are_on(others, grid)

  rows = grid.rows_in(find.block)
  near = others.filter(other => not other.is_apart_from(find))
  kept = grid.count_within_any(rows, blocks_of(near, grid))
  kept * 2 < rows.size and find.is_group_without(kept, standard)
}

// Sharing members isn't enough, since a record may belong to unrelated groups.
fn may_account_for(other: Find, find: Find, rows: [Size], grid: Grid, standard: Standard) -> Bool {
  proved require find.is_on(grid) and other.is_on(grid) and are_rows(rows, grid.record_count)

  // A find may lie wholly within a simpler one, since it has a column that the other lacks.
  if other.is_simpler_than(find) or other.is_apart_from(find) { return false }

  // A find that has most of the table has most of an unrelated group too.
  if other.is_dominant(standard) {
    return find.has_only_columns_of(other) or may_restate(find, rows, other, grid)
  }

  // The two have to rest on the same columns, or else be largely the same records.
  other.block.count(side => has_column(find.block, side.column())) >= 2
    or other.is_half_within(rows, grid)
}

// A group shows again in the columns that are related to its own, since it can't take those too.
fn may_restate(find: Find, rows: [Size], other: Find, grid: Grid) -> Bool {
  proved require find.is_on(grid) and other.is_on(grid) and are_rows(rows, grid.record_count)

  columns = find.block.map(side => side.column())
  columns.all(column => has_column(other.block, column) or grid.is_related_to(column, other.block))
    and other.is_half_within(rows, grid)
}

// Where groups fill much of some columns, plain noise is denser there than independence predicts.
// So it passes for a group when it's all that a find adds to narrower ones. This drops such finds.
fn without_padded(finds: [Find], grouped: [BitSet], grid: Grid, standard: Standard) -> List<Find> {
  proved require are_on(finds, grid) and are_by_column(grouped, grid)
  claim every find in result { finds.has(find) }

  islands = islands_among(finds, grid)
  padded = islands.filter(find => is_padded(find, islands, grouped, grid, standard))
  unpadded = finds.filter(find => not padded.has(find))
  finds.filter(find => {
    if not padded.has(find) { return true }
    heirs = heirs_of(find, islands, unpadded, grid, standard)
    not is_padded(find, heirs, grouped, grid, standard)
  })
}

// Returns the narrower islands that could replace a find. It isn't shared out among its own
// overlaps with others.
fn heirs_of(
  find: Find,
  islands: [Find],
  others: [Find],
  grid: Grid,
  standard: Standard,
) -> List<Find> {
  proved require find.is_on(grid) and are_on(islands, grid) and are_on(others, grid)
  claim are_on(result, grid)

  hosts = others + [find]
  narrower_than(find, islands).filter(other => {
    is_most(other.size(), find.size()) or not is_explained_by_simpler(other, hosts, grid, standard)
  })
}

fn narrower_than(find: Find, others: [Find]) -> List<Find> {
  claim every other in result { others.has(other) }

  others.filter(other => other.is_narrower_than(find))
}

// Whether narrower finds have half of a find's members, and the rest wouldn't be a group once the
// records of all the groups are set aside.
fn is_padded(
  find: Find,
  others: [Find],
  grouped: [BitSet],
  grid: Grid,
  standard: Standard,
) -> Bool {
  proved require find.is_on(grid) and are_on(others, grid) and are_by_column(grouped, grid)

  candidates = narrower_than(find, others)
  if candidates.is_empty() { return false }
  rows = grid.rows_in(find.block)
  narrower = candidates.filter(other => not is_slice(other, find, rows, grid))
  if grid.count_within_any(rows, blocks_of(narrower, grid)) * 2 < rows.size { return false }

  (reaches, loose) = (reaches_of(narrower, grid), find.excusing_reaches(rows, narrower, grid))
  left_out = BitSet.of(rows.filter(row => not grid.is_possible(row, reaches, loose)))
  if left_out.count() < standard.min_members { return true }
  find.block.any(side => {
    var gone = BitSet.of(rows)
    gone.add_all(grouped[side.column()])
    gone.remove_all(left_out)
    tally = grid.tally_among_rest(gone, find.block, side)
    not is_most(tally.in_range, tally.population) and not stands_out(tally, standard)
  })
}

// Slices of a group in one more column are no better an account of it, however many there are.
fn is_slice(other: Find, find: Find, rows: [Size], grid: Grid) -> Bool {
  proved require other.is_on(grid) and are_rows(rows, grid.record_count)

  shared = other.block.filter(side => has_column(find.block, side.column()))
  other.block.size == shared.size + 1
    and not other.has_half_of(rows, grid)
    and grid.count_within(rows, shared) * 10 >= rows.size * 9
}

fn without_split(finds: [Find], grid: Grid, standard: Standard) -> List<Find> {
  proved require are_on(finds, grid)
  claim every find in result { finds.has(find) }

  finds.filter(find => not is_split_by_narrower(find, finds, grid, standard))
}

// Groups that share a range always make a find of all their labels, and it may be stronger than any
// one of them. Returns true if that's all there is to this find.
fn is_split_by_narrower(find: Find, others: [Find], grid: Grid, standard: Standard) -> Bool {
  proved require find.is_on(grid) and are_on(others, grid)

  if subsets_of(find.block).all(subset => subset.bins.size < 2) { return false }
  narrower = narrower_than(find, others)
  narrower.size >= 2
    and find.is_echo(grid.rows_in(find.block), narrower, grid, standard.for_second_look())
}

// Whether a find is just where simpler ones overlap, so that they imply each of its sides.
fn is_explained_by_simpler(find: Find, others: [Find], grid: Grid, standard: Standard) -> Bool {
  proved require find.is_on(grid) and are_on(others, grid)

  rows = grid.rows_in(find.block)
  hosts = others.filter(other => {
    other.is_simpler_than(find) and is_most(grid.count_within(rows, other.block), rows.size)
  })

  find.block.all(side => hosts.any(host => implies(host, side, grid, standard)))
}

// Whether so many of a find's members are in a side that it picks out nothing denser among them.
fn implies(find: Find, side: Side, grid: Grid, standard: Standard) -> Bool {
  proved require find.is_on(grid) and grid.has_side(side)

  has_column(find.block, side.column())
    and not is_denser(find.size(), grid.rows_in(find.block + [side]).size, standard.min_density)
}

// Whether a find is only what others leave behind. An island may only fail to stand out from what
// it leaves behind itself, or from groups that are short of their margin. So it stays, unless it's
// just what independence predicts once the other islands are gone.
fn is_left_behind(
  find: Find,
  grouped: [BitSet],
  islands: [Find],
  grid: Grid,
  standard: Standard,
) -> Bool {
  proved require find.is_on(grid) and are_by_column(grouped, grid) and are_on(islands, grid)

  if not has_left_over(find, grouped, grid, standard) { return false }
  if not is_island(find, grid) { return true }

  others = besides(find, islands, grid)
  spans_of(find.block).any(span => is_foretold(find, span, others, grid))
}

// One that has many of a find's records may be the same leftovers in other columns.
fn besides(find: Find, others: [Find], grid: Grid) -> List<Find> {
  proved require find.is_on(grid) and are_on(others, grid)
  claim are_on(result, grid)

  rows = grid.rows_in(find.block)
  others.filter(other => {
    other.is_apart_from(find) or grid.count_within(rows, other.block) * 4 < rows.size
  })
}

// Whether the records around one of a find's spans predict its size, without those of some others.
fn is_foretold(find: Find, span: Span, others: [Find], grid: Grid) -> Bool {
  proved require find.is_on(grid) and grid.has_span(span) and are_on(others, grid)

  var gone = grouped_in(span.column, others, grid)
  gone.remove_all(BitSet.of(grid.rows_in(find.block)))
  grid.tally_among_rest(gone, find.block, :span(span)).is_foretold()
}

fn islands_among(finds: [Find], grid: Grid) -> List<Find> {
  proved require are_on(finds, grid)
  claim are_on(result, grid)

  finds.filter(find => is_island(find, grid))
}

// Whether a find's records end where its ranges do. What a group leaves behind carries on into that
// group's ranges.
fn is_island(find: Find, grid: Grid) -> Bool {
  proved require find.is_on(grid)

  spans_of(find.block).all(span => {
    candidates = grid.rows_in(without_column(find.block, span.column))
    grid.flank_share(grid.histogram(candidates, span.column), span) <= island_flanks
  })
}

// The search has already left out the labels that are only left over.
fn has_left_over(find: Find, grouped: [BitSet], grid: Grid, standard: Standard) -> Bool {
  proved require find.is_on(grid) and are_by_column(grouped, grid)

  spans_of(find.block).any(span => is_left_over(find, span, grouped[span.column], grid, standard))
}

// When a large group crowds into one part of a column, all the other records are denser in the rest
// of it than independence predicts. Returns true if that's all there is to this span of a find.
fn is_left_over(find: Find, span: Span, grouped: BitSet, grid: Grid, standard: Standard) -> Bool {
  proved require find.is_on(grid) and grid.has_span(span) and grid.have_values(grouped, span.column)

  tally = grid.tally_among_rest(outside(span, grouped, grid), find.block, :span(span))

  // If the span has most of the remaining records, then they really are gathered there. A find
  // that's short of `min_density` needs nearly all, or the bulk of any skewed column would do.
  is_gathered = if find.is_dense(standard.min_density) {
    is_most(tally.in_range, tally.population)
  } else {
    tally.in_range * 20 >= tally.population * 19
  }

  not is_gathered and not stands_out(tally, standard)
}

fn stands_out(tally: Tally, standard: Standard) -> Bool {
  tally.stands_out(standard.min_density)
    and tally.surprise() >= standard.for_second_look().min_surprise
}

// Returns, for each column, the records that some find gathers in it, or in a related one.
fn grouped_by_column(finds: [Find], grid: Grid) -> List<BitSet> {
  proved require are_on(finds, grid)
  claim are_by_column(result, grid)

  List.filled_by(grid.columns.size, column => grouped_in(column, finds, grid))
}

fn grouped_in(column: Size, finds: [Find], grid: Grid) -> BitSet {
  proved require are_on(finds, grid) and column < grid.columns.size
  claim grid.have_values(result, column)

  var rows = BitSet.new()
  for find in finds {
    if has_column(find.block, column) {
      rows.add_all(BitSet.of(grid.rows_in(find.block)))
    } else if grid.is_related_to(column, find.block) {
      rows.add_all(BitSet.of(grid.with_values(grid.rows_in(find.block), column)))
    }
  }

  rows
}

fn outside(span: Span, take rows: BitSet, grid: Grid) -> BitSet {
  proved require grid.has_span(span) and grid.have_values(rows, span.column)
  claim are_outside(result, span, grid)

  rows.remove_all(BitSet.of(grid.rows_in([:span(span)])))
  rows
}

// Whether each of these records has a value in a span's column, but outside the span.
spec fn are_outside(rows: BitSet, span: Span, grid: Grid) -> Bool {
  every row: Size {
    if rows.has(row) {
      row < grid.record_count
        and grid.has_value(row, span.column)
        and not grid.is_in(row, :span(span))
    }
  }
}

spec fn are_by_column(grouped: [BitSet], grid: Grid) -> Bool {
  grouped.size == grid.columns.size
    and every column, rows in grouped { grid.have_values(rows, column) }
}
