// How the search keeps out the labels that groups leave over. Before it begins, a survey notes the
// records that groups gather in each column of categories. Fitting then asks which of a block's
// labels still stand out without those.

part of search

// Notes which records are gathered in each column of categories, so that the search proper knows
// which labels are left over, whatever order it finds the groups in. Returns the starts with the
// leads that are worth fitting again, since those between columns with no groups came to nothing.
fn Search.survey(edit self, starts: [Start]) -> List<Start> {
  proved require are_starts(starts, @grid)
  claim if succeeds { are_starts(result, @grid) }

  pairs = in_precedence(@pairs_from(starts), @grid)
  @grouped = @grid.columns.map(_ => Grouped())
  for pair in pairs {
    if not @is_leftover(pair.block) { @note_group(pair.block) }
  }

  var again = List<Start>()
  for start in starts { again.push(@near_groups(start)) }
  again
}

// The search proper fits these pairs again, so this leaves no trace of them.
fn Search.pairs_from(edit self, starts: [Start]) -> List<Find> {
  proved require are_starts(starts, @grid)
  claim if succeeds { are_on(result, @grid) }

  var pairs = List<Find>()
  for start in starts {
    invariant are_on(pairs, @grid) and are_starts(starts, @grid)

    for lead in start.leads {
      if @new_pair(start.side, lead) is some(pair) { pairs.push(pair) }
    }
  }

  @pair_cores.clear()
  @dominant_spans.clear()
  pairs
}

fn Search.near_groups(self, start: Start) -> Start {
  proved require start.is_on(@grid)
  claim result.is_on(@grid)

  leads = start.leads.filter(lead => @has_groups(start.side) or @has_groups(lead.side))
  Start { side: start.side, leads }
}

fn Search.has_groups(self, side: Side) -> Bool {
  proved require @grid.has_side(side)

  not @grouped[side.column()].is_empty()
}

// A group and what it leaves over can each pass for the other's, so their order decides. If one is
// just the rest of both columns, they're equally surprising, and the narrower goes first.
fn in_precedence(pairs: [Find], grid: Grid) -> List<Find> {
  proved require are_on(pairs, grid)
  claim are_on(result, grid)

  keyed = pairs.map(pair => (precedence(pair, grid), pair))
  keyed.sorted_by(((key, _)) => key).map(((_, pair)) => pair)
}

fn precedence(pair: Find, grid: Grid) -> (Bool, F64, F64, Int) {
  proved require pair.is_on(grid)

  label_share = grid.label_share(pair.block)
  (label_share > 0.5, -pair.tallies[0].surprise().round(), label_share, pair.size())
}

// Also notes the records that the group's sets can't have. They'd pass for noise otherwise, and the
// real noise would stand out from them.
fn Search.note_group(edit self, block: [Side]) {
  proved require @grid.is_block(block)

  @note_grouped(block)
  for subset in subsets_of(block) {
    heavy = @census_across(block, subset.column).heavy_besides(subset.bins)
    if heavy.is_empty() { continue }
    @note_grouped(with_side(block, :subset(Subset(subset.column, heavy))))
  }
}

fn Search.note_grouped(edit self, block: [Side]) {
  proved require @grid.is_block(block)

  for subset in subsets_of(block) {
    var rows = @rows_in(block)
    rows.retain(row => not @grouped[subset.column].has(row))
    census = @census(rows, subset.column)
    @grouped[subset.column].add(rows, census)
  }
}

// Whether a block is only what the groups leave behind, in one of its sets or as a whole.
fn Search.is_leftover(edit self, block: [Side]) -> Bool {
  proved require @grid.is_block(block)

  for subset in subsets_of(block) {
    census = @census_across(block, subset.column)
    if @standing_without_groups(subset.bins, census, block).is_empty() { return true }
  }

  @has_only_ungrouped_labels(block)
}

// Whether a block is only the labels that groups don't have. Those stand out from any records of a
// group that aren't set aside, as when it's short of its margin, so this doesn't ask that they do.
fn Search.has_only_ungrouped_labels(edit self, block: [Side]) -> Bool {
  proved require @grid.is_block(block)

  if not spans_of(block).is_empty() { return false }
  for subset in subsets_of(block) {
    if not @grouped[subset.column].has_labels_besides(subset.bins) { return false }
    if not @census_across(block, subset.column).is_loose(subset.bins, @standard) { return false }
  }

  true
}

// Returns those of some labels that still stand out without the grouped records. The census is of
// the records that fit the block's other sides.
fn Search.standing_without_groups(
  edit self,
  bins: [Size],
  census: Census,
  block: [Side],
) -> List<Size> {
  proved require @grid.is_block(block) and census.column < @grid.columns.size
  claim if succeeds {
    every bin in result { bins.has(bin) }
  }

  others = without_column(block, census.column)
  var rows = @rows_in(others)
  rows.retain(row => @grouped[census.column].has(row))
  overlap = @census(rows, census.column)
  has_range = not spans_of(others).is_empty()

  // A label that's dropped may have a group too, which is then set aside as well.
  var kept = copy bins
  loop {
    decreases kept.size

    @budget.spend(kept.size)
    remaining = @grouped[census.column].set_aside(census, overlap, kept)
    if remaining.whole == census.whole { return kept }
    fewer = remaining.standing(kept, has_range, @standard)
    if fewer.is_empty() or fewer.size >= kept.size { return fewer }
    kept = fewer
  }
}
