// Drops the finds that others explain, in five passes. A find that's still there can be the reason
// to drop another, so each pass clears away those that would mislead the next.
//
// 1. Repeats: a find that's just stronger ones again. The later passes then see each group once.
// 2. Leftovers: a find that's only what the groups leave behind. It mustn't stand for a real group,
//    so any that it has already replaced comes back.
// 3. Padded finds: one that only adds noise to narrower ones. It would pass for a simpler group
//    that explains them.
// 4. Overlaps: a find that's only where simpler ones overlap. Several of those would pass for the
//    parts of the group that they're in.
// 5. Pools: a find that only pools the labels of narrower ones.

must not panic

import bitset { BitSet }
import ./blocks { Side, has_column, subsets_of }
import ./finds { Find, are_on, blocks_of, is_most, reaches_of }
import ./grid { Grid }
import ./independence { Standard, is_denser }
import ./leftovers/ranges { Grouping }
import ./proofs/lists { are_rows }

// Returns the finds that have something of their own to say, strongest first. A shadow only comes
// back if the find that replaced it is dropped.
pub fn prune(finds: [Find], shadows: [Find], grid: Grid, standard: Standard) -> List<Find> {
  proved require are_on(finds, grid) and are_on(shadows, grid)
  claim every find in result { finds.has(find) or shadows.has(find) }

  distinct = without_repeats(strongest_first(finds, grid), grid, standard)
  grouping = Grouping(distinct, grid)
  tight = without_leftovers(distinct, finds, shadows, grouping, grid, standard)
  prove every each in tight { finds.has(each) or shadows.has(each) }
  unpadded = without_padded(strongest_first(tight, grid), grouping, grid, standard)
  prove every each in unpadded { tight.has(each) }
  unexplained = without_overlaps(unpadded, grid, standard)
  prove every each in unexplained { finds.has(each) or shadows.has(each) }
  without_pools(unexplained, grid, standard)
}

fn strongest_first(finds: [Find], grid: Grid) -> List<Find> {
  proved require are_on(finds, grid)
  claim every find in result { finds.has(find) }

  finds.sorted_by(find => -strength(find, grid))
}

// Weighs a find's members by how unlikely they'd be if all of its columns were independent.
fn strength(find: Find, grid: Grid) -> F64 {
  proved require find.is_on(grid)

  records = F64(grid.record_count)
  ln_predicted = records.ln() + find.tallies.sum(tally => (F64(tally.in_range) / records).ln())
  F64(find.size()) * (F64(find.size()).ln() - ln_predicted)
}

// Pass 1. The finds come strongest first.
fn without_repeats(finds: [Find], grid: Grid, standard: Standard) -> List<Find> {
  proved require are_on(finds, grid)
  claim every find in result { finds.has(find) }

  // A find that gave way to one in related columns still accounts for its own pieces.
  var distinct = List<Find>(), restated = List<Find>()
  for find in finds {
    if is_piece(find, restated, grid, standard) { continue }
    if not repeats(find, distinct, grid, standard) {
      distinct.push(find)
    } else if distinct.any(other => find.is_related_to(other, grid)) {
      restated.push(find)
    }
  }

  distinct
}

// Whether a find is just stronger ones again, seen in fewer columns or with other edges.
fn repeats(find: Find, stronger: [Find], grid: Grid, standard: Standard) -> Bool {
  proved require find.is_on(grid) and are_on(stronger, grid)

  rows = grid.rows_in(find.block)
  accounts = stronger.filter(other => may_account_for(other, find, rows, grid, standard))
  find.is_echo(rows, accounts, grid, standard.for_second_look())
}

// Whether a find only repeats stronger ones that have all of its columns.
fn is_piece(find: Find, stronger: [Find], grid: Grid, standard: Standard) -> Bool {
  proved require find.is_on(grid) and are_on(stronger, grid)

  wholes = stronger.filter(other => find.has_only_columns_of(other))
  not wholes.is_empty() and repeats(find, wholes, grid, standard)
}

// Sharing members isn't enough, since a record may belong to unrelated groups.
fn may_account_for(other: Find, find: Find, rows: [Size], grid: Grid, standard: Standard) -> Bool {
  proved require find.is_on(grid) and other.is_on(grid) and are_rows(rows, grid.record_count)

  // A find may lie wholly within a simpler one, since it has a column that the other lacks.
  if other.is_simpler_than(find) or other.is_apart_from(find) { return false }

  // A find that has most of the table has most of an unrelated group too.
  if other.is_dominant(standard) {
    return find.has_only_columns_of(other) or may_restate(find, rows, other, grid)
  }

  // The two have to rest on the same columns, or else be largely the same records.
  other.block.count(side => has_column(find.block, side.column())) >= 2
    or other.is_half_within(rows, grid)
}

// A group shows again in the columns that are related to its own, since it can't take those too.
fn may_restate(find: Find, rows: [Size], other: Find, grid: Grid) -> Bool {
  proved require find.is_on(grid) and other.is_on(grid) and are_rows(rows, grid.record_count)

  columns = find.block.map(side => side.column())
  columns.all(column => has_column(other.block, column) or grid.is_related_to(column, other.block))
    and other.is_half_within(rows, grid)
}

// Pass 2. `finds` and `shadows` are all that the search found, which is where lost ones come from.
fn without_leftovers(
  distinct: [Find],
  finds: [Find],
  shadows: [Find],
  grouping: Grouping,
  grid: Grid,
  standard: Standard,
) -> List<Find> {
  proved require are_on(finds, grid) and are_on(shadows, grid) and grouping.is_on(grid)
  proved require every find in distinct { finds.has(find) }
  claim every find in result { finds.has(find) or shadows.has(find) }

  var tight = distinct.filter(find => not grouping.is_leftover(find, grid, standard))
  if tight.size == distinct.size { return tight }

  // A find that was left over no longer stands for others, as when a group took in one such range.
  for find in strongest_first(finds + shadows, grid) {
    if not is_lost(find, tight, grid, standard) { continue }
    if not grouping.is_leftover(find, grid, standard) { tight.push(find) }
  }

  tight
}

// Whether others have under half of a find, and leave a group out of it.
fn is_lost(find: Find, others: [Find], grid: Grid, standard: Standard) -> Bool {
  proved require find.is_on(grid) and are_on(others, grid)

  rows = grid.rows_in(find.block)
  near = others.filter(other => not other.is_apart_from(find))
  kept = grid.count_within_any(rows, blocks_of(near, grid))
  kept * 2 < rows.size and find.is_group_without(kept, standard)
}

// Pass 3. Where groups fill much of some columns, plain noise is denser there than independence
// predicts. So it passes for a group when it's all that a find adds to narrower ones.
fn without_padded(finds: [Find], grouping: Grouping, grid: Grid, standard: Standard) -> List<Find> {
  proved require are_on(finds, grid) and grouping.is_on(grid)
  claim every find in result { finds.has(find) }

  islands = grouping.islands_among(finds, grid)
  padded = islands.filter(find => is_padded(find, islands, grouping, grid, standard))
  unpadded = finds.filter(find => not padded.has(find))
  finds.filter(find => {
    if not padded.has(find) { return true }
    heirs = heirs_of(find, islands, unpadded, grid, standard)
    not is_padded(find, heirs, grouping, grid, standard)
  })
}

// Whether narrower finds have half of a find's members, and the rest wouldn't be a group once the
// records of all the groups are set aside.
fn is_padded(
  find: Find,
  others: [Find],
  grouping: Grouping,
  grid: Grid,
  standard: Standard,
) -> Bool {
  proved require find.is_on(grid) and are_on(others, grid) and grouping.is_on(grid)

  candidates = narrower_than(find, others)
  if candidates.is_empty() { return false }
  rows = grid.rows_in(find.block)
  narrower = candidates.filter(other => not is_slice(other, find, rows, grid))
  if grid.count_within_any(rows, blocks_of(narrower, grid)) * 2 < rows.size { return false }

  (reaches, loose) = (reaches_of(narrower, grid), find.excusing_reaches(rows, narrower, grid))
  left_out = BitSet.of(rows.filter(row => not grid.is_possible(row, reaches, loose)))
  if left_out.count() < standard.min_members { return true }
  for side in find.block {
    var gone = BitSet.of(rows)
    gone.add_all(grouping.rows_by_column[side.column()])
    gone.remove_all(left_out)
    tally = grid.tally_among_rest(gone, find.block, side)
    if not is_most(tally.in_range, tally.population) and not standard.accepts_among_rest(tally) {
      return true
    }
  }

  false
}

// Slices of a group in one more column are no better an account of it, however many there are.
fn is_slice(other: Find, find: Find, rows: [Size], grid: Grid) -> Bool {
  proved require other.is_on(grid) and are_rows(rows, grid.record_count)

  shared = other.block.filter(side => has_column(find.block, side.column()))
  other.block.size == shared.size + 1
    and not other.has_half_of(rows, grid)
    and grid.count_within(rows, shared) * 10 >= rows.size * 9
}

// Returns the narrower islands that could replace a find. It isn't shared out among its own
// overlaps with others.
fn heirs_of(
  find: Find,
  islands: [Find],
  others: [Find],
  grid: Grid,
  standard: Standard,
) -> List<Find> {
  proved require find.is_on(grid) and are_on(islands, grid) and are_on(others, grid)
  claim are_on(result, grid)

  hosts = others + [find]
  narrower_than(find, islands).filter(other => {
    is_most(other.size(), find.size()) or not is_explained_by_simpler(other, hosts, grid, standard)
  })
}

fn narrower_than(find: Find, others: [Find]) -> List<Find> {
  claim every other in result { others.has(other) }

  others.filter(other => other.is_narrower_than(find))
}

// Pass 4. overlaps.stet does the like for whole groups, once these finds have been joined.
fn without_overlaps(finds: [Find], grid: Grid, standard: Standard) -> List<Find> {
  proved require are_on(finds, grid)
  claim every find in result { finds.has(find) }

  finds.filter(find => not is_explained_by_simpler(find, finds, grid, standard))
}

// Whether a find is just where simpler ones overlap, so that they imply each of its sides.
fn is_explained_by_simpler(find: Find, others: [Find], grid: Grid, standard: Standard) -> Bool {
  proved require find.is_on(grid) and are_on(others, grid)

  rows = grid.rows_in(find.block)
  hosts = others.filter(other => {
    other.is_simpler_than(find) and is_most(grid.count_within(rows, other.block), rows.size)
  })

  find.block.all(side => hosts.any(host => implies(host, side, grid, standard)))
}

// Whether so many of a find's members are in a side that it picks out nothing denser among them.
fn implies(find: Find, side: Side, grid: Grid, standard: Standard) -> Bool {
  proved require find.is_on(grid) and grid.has_side(side)

  has_column(find.block, side.column())
    and not is_denser(find.size(), grid.rows_in(find.block + [side]).size, standard.min_density)
}

// Pass 5. Groups that share a range always make a find of all their labels. It may be stronger than
// any one of them, and then it isn't a repeat.
fn without_pools(finds: [Find], grid: Grid, standard: Standard) -> List<Find> {
  proved require are_on(finds, grid)
  claim every find in result { finds.has(find) }

  finds.filter(find => not is_pool(find, finds, grid, standard))
}

// Whether a find has several labels in a set, and is only an echo of two or more narrower ones.
fn is_pool(find: Find, others: [Find], grid: Grid, standard: Standard) -> Bool {
  proved require find.is_on(grid) and are_on(others, grid)

  if subsets_of(find.block).all(subset => subset.bins.size < 2) { return false }
  narrower = narrower_than(find, others)
  narrower.size >= 2
    and find.is_echo(grid.rows_in(find.block), narrower, grid, standard.for_second_look())
}
