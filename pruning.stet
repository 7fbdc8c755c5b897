// Drops the finds that others explain.

import ./finds { Find, is_most }
import ./grid { Grid, Span, has_column }
import ./independence { Standard, is_denser }

// Returns the finds that have something of their own to say, strongest first.
pub fn prune(finds: [Find], grid: Grid, standard: Standard) -> List<Find> {
  var distinct = List<Find>()
  for find in finds.sorted_by(each => -strength(each, grid)) {
    if not repeats(find, distinct, grid, standard) { distinct.push(find) }
  }

  distinct.filter(find => not is_explained_by_simpler(find, distinct, grid, standard))
}

// Weighs a find's members by how unlikely they'd be if all of its columns were independent.
fn strength(find: Find, grid: Grid) -> F64 {
  records = F64(grid.record_count)
  ln_predicted = records.ln() + find.tallies.sum(tally => (F64(tally.in_range) / records).ln())
  F64(find.size()) * (F64(find.size()).ln() - ln_predicted)
}

// Whether a find is just stronger ones again, seen in fewer columns or with other edges.
fn repeats(find: Find, stronger: [Find], grid: Grid, standard: Standard) -> Bool {
  // It takes two columns in common to account for a find's density. And a find may lie wholly
  // within a simpler one, since it has a column that the other says nothing about.
  related = stronger.filter(other => {
    other.block.count(span => has_column(find.block, span.column)) >= 2
      and not other.is_simpler_than(find)
  })

  rows = grid.rows_in(find.block)
  accounted_for = rows.count(row => related.any(other => grid.may_be_in(row, other.block)))
  find.is_echo(accounted_for, standard)
}

// Whether a find is just where simpler ones overlap, so that they imply each of its ranges.
fn is_explained_by_simpler(find: Find, others: [Find], grid: Grid, standard: Standard) -> Bool {
  rows = grid.rows_in(find.block)
  hosts = others.filter(other => {
    other.is_simpler_than(find)
      and is_most(rows.count(row => grid.may_be_in(row, other.block)), rows.size)
  })

  find.block.all(span => hosts.any(host => implies(host, span, grid, standard)))
}

// Whether so many of a find's members are in a span that it picks out nothing denser among them.
fn implies(find: Find, span: Span, grid: Grid, standard: Standard) -> Bool {
  has_column(find.block, span.column)
    and not is_denser(find.size(), grid.rows_in(find.block + [span]).size, standard.min_density)
}
