// What the search finds, and how to tell that one find only repeats others.

must not panic

import ./grid { Block, Grid, has_column }
import ./independence { Count, Standard, Tally }
import ./proofs/lists { are_rows }

pub data Find {
  block: Block,
  core: Block,           // The block's crowded cells, without their fringe.
  tallies: List<Tally>,  // One for each of the block's spans.
}

pub fn Find.size(self) -> Count {
  proved require @tallies.size >= 1

  @tallies[0].members
}

// Whether `other` has all of this find's columns, and more.
pub fn Find.is_simpler_than(self, other: Find) -> Bool {
  @block.size < other.block.size and @block.all(span => has_column(other.block, span.column))
}

// Whether at least half of a find's members are among these records.
pub fn Find.is_half_within(self, rows: [Size], grid: Grid) -> Bool {
  proved require @is_on(grid) and are_rows(rows, grid.record_count)

  rows.size * 2 >= @size() and grid.count_within(rows, @block) * 2 >= @size()
}

pub fn blocks_of(finds: [Find], grid: Grid) -> List<Block> {
  proved require are_on(finds, grid)
  claim result.size == finds.size and every block in result { grid.has_spans(block) }

  finds.map(find => find.block)
}

// Three quarters is the line between the same group and a part of it.
pub fn is_most(part: Size, whole: Size) -> Bool { part * 4 >= whole * 3 }

// Whether most of a find's members are accounted for elsewhere, or the rest wouldn't make a group.
pub fn Find.is_echo(self, accounted_for: Size, standard: Standard) -> Bool {
  proved require @has_one_size()

  is_most(accounted_for, @size())
    or @tallies.any(tally => not standard.accepts(tally.without_members(accounted_for)))
}

// The claims are written in these terms.

pub spec fn Find.is_on(self, grid: Grid) -> Bool {
  grid.is_block(@block) and grid.is_block(@core) and @has_one_size()
}

pub spec fn are_on(finds: [Find], grid: Grid) -> Bool {
  every find in finds { find.is_on(grid) }
}

// Whether each of a find's columns has its true tally, which is large and dense enough.
pub spec fn Find.meets(self, standard: Standard, grid: Grid) -> Bool {
  @tallies.size == @block.size and every at, tally in @tallies {
    grid.is_tally_of(tally, @block, @block[at]) and is_enough(tally, standard)
  }
}

pub spec fn is_enough(tally: Tally, standard: Standard) -> Bool {
  (observed, predicted) = (tally.members * tally.population, tally.candidates * tally.in_range)
  tally.members >= standard.min_members
    and observed > predicted
    and F64(observed) / F64(predicted) >= standard.min_density
}

spec fn Find.has_one_size(self) -> Bool {
  @tallies.size >= 1 and every tally in @tallies { tally.members == @tallies[0].members }
}
