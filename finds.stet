// What the search finds, and how to tell that one find only repeats others.

must not panic

import ./blocks { Block, has_column, have_same_columns }
import ./grid { Grid }
import ./independence { Count, Standard, Tally, is_large, least_density }
import ./proofs/lists { are_rows }

// Below this many times `min_density`, chance makes some of a group's cells crowded and others not.
const clearly_crowded = 1.25

pub data Find {
  block: Block,
  core: Block,           // The block's crowded cells, without their fringe.
  reach: Block,          // The block and what lies just past its soft edges.
  tallies: List<Tally>,  // One for each of the block's sides.
  complete: Count,       // How many records have values in all of its columns.
}

pub fn Find.size(self) -> Count {
  proved require @tallies.size >= 1

  @tallies[0].members
}

pub fn Find.is_large(self) -> Bool {
  proved require @tallies.size >= 1

  is_large(@size(), @complete)
}

// Whether a find has so many of the records that its cells aren't clearly crowded.
pub fn Find.is_dominant(self, standard: Standard) -> Bool {
  proved require @tallies.size >= 1

  @is_large() and not @is_clearly_crowded(standard)
}

pub fn Find.is_clearly_crowded(self, standard: Standard) -> Bool {
  @is_dense(clearly_crowded * standard.min_density)
}

pub fn Find.is_dense(self, min_density: F64) -> Bool {
  @tallies.all(tally => tally.is_dense(min_density))
}

// Whether `other` has all of this find's columns, and more.
pub fn Find.is_simpler_than(self, other: Find) -> Bool {
  @block.size < other.block.size and @has_only_columns_of(other)
}

// Whether this find has all of another's columns and more, and may have some of its members. Only
// such a find can take the other's place.
pub fn Find.is_narrower_than(self, other: Find) -> Bool {
  other.is_simpler_than(self) and not other.is_apart_from(self)
}

pub fn Find.has_only_columns_of(self, other: Find) -> Bool {
  @block.all(side => has_column(other.block, side.column()))
}

// Whether any of this find's columns is related to one of another's.
pub fn Find.is_related_to(self, other: Find, grid: Grid) -> Bool {
  proved require @is_on(grid) and other.is_on(grid)

  @block.any(side => grid.is_related_to(side.column(), other.block))
}

// Whether two finds' sides rule out a common member. This saves looking at the records of most
// pairs of finds.
pub fn Find.is_apart_from(self, other: Find) -> Bool {
  @block.any(a => other.block.any(b => a.column() == b.column() and not a.overlaps(b)))
}

// Whether at least half of a find's members are among these records.
pub fn Find.is_half_within(self, rows: [Size], grid: Grid) -> Bool {
  proved require @is_on(grid) and are_rows(rows, grid.record_count)

  rows.size * 2 >= @size() and grid.count_within(rows, @block) * 2 >= @size()
}

// Whether at least half of these records are a find's members.
pub fn Find.has_half_of(self, rows: [Size], grid: Grid) -> Bool {
  proved require @is_on(grid) and are_rows(rows, grid.record_count)

  @size() * 2 >= rows.size and grid.count_within(rows, @block) * 2 >= rows.size
}

pub fn blocks_of(finds: [Find], grid: Grid) -> List<Block> {
  proved require are_on(finds, grid)
  claim result.size == finds.size and every block in result { grid.has_sides(block) }

  finds.map(find => find.block)
}

pub fn reaches_of(finds: [Find], grid: Grid) -> List<Block> {
  proved require are_on(finds, grid)
  claim result.size == finds.size and every block in result { grid.has_sides(block) }

  finds.map(find => find.reach)
}

// Three quarters is the line between the same group and a part of it.
pub fn is_most(part: Size, whole: Size) -> Bool { part * 4 >= whole * 3 }

// Whether a find, whose members are `rows`, is only an echo of some others: the members that they
// leave out wouldn't be a group by themselves.
pub fn Find.is_echo(self, rows: [Size], others: [Find], grid: Grid, standard: Standard) -> Bool {
  proved require @is_on(grid) and are_on(others, grid) and are_rows(rows, grid.record_count)

  // Boxes in the same columns differ only in their edges.
  alike = others.filter(other => @has_columns_of(other))
  if is_most(grid.count_within_any(rows, blocks_of(alike, grid)), rows.size) { return true }

  kept = grid.count_possible(rows, blocks_of(others, grid), @excusing_reaches(rows, others, grid))
  not @is_group_without(kept, standard)
}

// Others don't count as leaving out a member of this find that only lacks a value, or is just past
// a soft edge. But that takes one that really has half of the members, or a column that few records
// have would pass for the rest. Returns the reaches of those that do.
pub fn Find.excusing_reaches(self, rows: [Size], others: [Find], grid: Grid) -> List<Block> {
  proved require are_on(others, grid) and are_rows(rows, grid.record_count)
  claim every block in result { grid.has_sides(block) }

  holders = others.filter(other => not @has_columns_of(other) and other.has_half_of(rows, grid))
  reaches_of(holders, grid)
}

// Whether a find would meet a standard if this many of its members had never existed.
pub fn Find.is_group_without(self, count: Size, standard: Standard) -> Bool {
  proved require @has_one_size()

  if count >= @size() { return false }
  own = standard.for_group(@size() - count, @complete - count)
  @tallies.all(tally => own.accepts(tally.without_members(count)))
}

fn Find.has_columns_of(self, other: Find) -> Bool {
  @block.size == other.block.size and @has_only_columns_of(other)
}

// The claims are written in these terms.

pub spec fn Find.is_on(self, grid: Grid) -> Bool {
  grid.is_block(@block)
    and grid.is_block(@core)
    and grid.has_sides(@reach)
    and @has_one_size()
    and @is_allowed(grid)
}

// Whether a find has no two related columns, and its core has no others.
pub spec fn Find.is_allowed(self, grid: Grid) -> Bool {
  opaque

  grid.are_unrelated(@block) and have_same_columns(@block, @core)
}

pub spec fn Find.columns(self) -> [Size] {
  opaque

  @block.map(side => side.column())
}

pub spec fn are_on(finds: [Find], grid: Grid) -> Bool {
  every find in finds { find.is_on(grid) }
}

// Whether a find has its true counts.
pub spec fn Find.is_true_to(self, grid: Grid) -> Bool {
  @tallies.size == @block.size
    and @complete == grid.records_with_all(@block.map(side => side.column()))
    and every at, tally in @tallies { grid.is_tally_of(tally, @block, @block[at]) }
}

// Whether it's also large and dense enough in each of its columns.
pub spec fn Find.meets(self, standard: Standard, grid: Grid) -> Bool {
  @is_true_to(grid) and every tally in @tallies { is_enough(tally, @complete, standard) }
}

pub spec fn is_enough(tally: Tally, complete: Int, standard: Standard) -> Bool {
  (observed, predicted) = (tally.members * tally.population, tally.candidates * tally.in_range)
  least = least_density(standard.min_density, tally.members, complete)
  tally.members >= standard.min_members
    and observed > predicted
    and F64(observed) / F64(predicted) >= least
}

spec fn Find.has_one_size(self) -> Bool {
  @tallies.size >= 1
    and @tallies[0].members <= @complete
    and every tally in @tallies { tally.members == @tallies[0].members }
}
