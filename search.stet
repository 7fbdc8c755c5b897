// Finds the blocks of cells that are denser than independence would predict in each of their
// columns.
//
// This file has the search's state. Its parts in search/ each do one job:
// - starts.stet picks a side to start from, such as one bin of a column.
// - leads.stet finds where its records crowd together in other columns, unless those are related.
// - fitting.stet and label_fitting.stet move the sides of such a block to suit the records.
// - measuring.stet decides whether the fitted block meets the standard, which makes it a find.
// - growing.stet then adds one column at a time, with a lead and a fitting for each.
// - repeats.stet keeps the same group from being grown twice.
// - reading.stet pays the budget for the records that all of those read.
//
// Before any block is grown, leftovers/survey.stet notes which labels are only left over.

must not panic

part search/starts, search/leads, search/fitting, search/label_fitting, search/measuring
part search/growing, search/repeats, search/reading, leftovers/survey

import ./blocks {
  Block, Side, Span, Subset, has_column, have_same_columns, lies_within, overlap, spans_of,
  subsets_of, with_side, without_column,
}
import ./budget { Budget, OutOfSteps }
import ./finds { Find, are_on, blocks_of, is_most, reaches_of }
import ./grid {
  Grid, Histogram, Surroundings, across_other_spans, members_are_complete, part_is_on, true_tally,
  true_tally_among,
}
import ./independence { Count, Standard, Tally, max_records }
import ./labels { Census, Grouped, min_label_members }
import ./proofs/lists { are_rows }

// A start holds only a slice of its group, so it's followed up on this share of the evidence that
// the whole group will need.
const hint_share = 0.25

// The shadows were replaced by narrower finds. The spares were passed over for having few new
// members, but may still link other finds.
pub data Findings { finds: List<Find>, shadows: List<Find>, spares: List<Find>, is_complete: Bool }

// A step looks at one value of one record, or at one cell.
pub fn search(grid: Grid, standard: Standard, take budget: Budget) -> Findings {
  claim every find in result.finds { find.meets(standard, grid) }
  claim every find in result.shadows { find.is_on(grid) and find.meets(standard, grid) }
  claim are_on(result.finds, grid) and are_on(result.spares, grid)
  claim result.is_complete == not (Budget.spend failed _)

  // Records are only read by these methods, and each claims that it pays first.
  claim never uses Grid.rows_in except [Search.rows_in]
  claim never uses Grid.histogram except [Search.histogram]
  claim never uses Grid.census except [Search.census]
  claim never uses Grid.tally_subset except [Search.tally_across]
  claim never uses Grid.count_within except [Search.is_echo, Search.is_half_in_one, Search.twins_of]
  claim never uses Grid.count_within_any except [Search.count_within_any, Search.is_echo]
  claim never uses Grid.count_possible except [Search.is_echo]
  claim never uses Grid.count_complete except [Search.count_complete]

  var state = Search { grid, standard, budget, grouped: grid.columns.map(_ => Grouped()) }
  state.explore() catch OutOfSteps(_) {
    return Findings {
      finds: state.finds,
      shadows: state.shadows,
      spares: state.spares,
      is_complete: false,
    }
  }

  Findings { finds: state.finds, shadows: state.shadows, spares: state.spares, is_complete: true }
}

type Search {
  grid: read Grid,
  standard: Standard,
  budget: Budget,
  finds: List<Find> = [],
  shadows: List<Find> = [],
  spares: List<Find> = [],
  dominant_spans: List<Span> = [],  // The ranges of the groups that have most of the table.
  grouped: List<Grouped>,  // For each column, though only those of categories have any records.
  // These save doing the same work twice.
  complete_counts: Map<List<Size>, Count> = Map(),
  pair_cores: Map<(Size, Size, Aim), List<Block>> = Map(),
  grown_pairs: List<Find> = [],
  visited: Set<Block> = Set(),
}
  claim are_on(@finds, @grid) and are_on(@spares, @grid) and are_on(@grown_pairs, @grid)
  claim every find in @finds { find.meets(@standard, @grid) }
  claim every find in @shadows { find.is_on(@grid) and find.meets(@standard, @grid) }
  claim @grid.has_spans(@dominant_spans) and @grouped.size == @grid.columns.size
  claim every columns, count in @complete_counts { count == @grid.records_with_all(columns) }
  claim every _, cores in @pair_cores {
    every core in cores { core.size >= 2 }
  }
  // Nothing carries on as if work that the budget refused had been done.
  claim every method { fails == (Budget.spend failed _) }

spec fn Search.is_sound(self, find: Find) -> Bool {
  find.is_on(@grid) and find.meets(@standard, @grid)
}

// What to look for: crowded cells, or a group that has too many of the records to crowd them.
type Aim = crowded | dominant
