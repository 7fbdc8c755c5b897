// How fitting picks the labels of a block, in a column of categories.

part of search

// Returns the labels that are crowded throughout a block's other sides, or none if those are all
// different from the ones that it has.
fn Search.moved_subset(edit self, block: [Side], subset: Subset, density: F64) -> Subset? {
  proved require @grid.is_block(block) and @grid.has_subset(subset)
  claim if succeeds and result is some(moved) {
    @grid.has_subset(moved) and moved.column == subset.column
  }

  census = @census_across(block, subset.column)
  crowded = census.crowded(density, @standard)
  if crowded.is_empty() { return none }
  bins = @filling(@standing_without_groups(crowded, census, block), census, block)
  if bins.any(bin => subset.has(bin)) { Subset(subset.column, bins) } else { none }
}

// A seed's label may be too small to show any other by itself. So this takes in every label that
// there's a hint of, in each column in turn, and leaves it to fitting to weed them out.
fn Search.with_hints(edit self, take block: Block, aim: Aim) -> Block {
  proved require @grid.is_block(block)
  claim if succeeds {
    @grid.is_block(result) and have_same_columns(result, old block)
  }

  for at in 0..block.size {
    invariant @grid.is_block(block) and have_same_columns(block, old block)

    :subset(subset) = block[at] else continue
    census = @census_across(block, subset.column)
    hinted = census.hinted(@least_density(aim), hint_share, @standard)
    own = @standing_without_groups(hinted, census, block)
    bins = @filling(if own.is_empty() { hinted } else { own }, census, block)
    if not bins.is_empty() { block[at] = :subset(Subset(subset.column, bins)) }
  }

  block
}

// A subset's fringe is the labels that earn a place, but are short of `min_density`. Those of one
// subset may only show once another has its own. They aren't worth losing a crowded label for.
fn Search.with_label_fringes(edit self, block: [Side]) -> Block {
  proved require @grid.is_block(block)
  claim if succeeds { @grid.is_block(result) and have_same_columns(result, block) }

  var wide = copy block
  for _ in 0..min(subsets_of(block).size, 2) {
    for at in 0..wide.size {
      :subset(subset) = wide[at] else continue
      if @moved_subset(wide, subset, 1.0) is some(wider) { wide[at] = :subset(wider) }
    }
  }

  if lies_within(block, wide) { wide } else { copy block }
}

// Leaves out each label that's absent from a part of one of a block's other sides. Otherwise one
// that's in two places would draw the labels of both into its box. The census is of the records
// that fit those sides.
fn Search.filling(edit self, take bins: List<Size>, census: Census, block: [Side]) -> List<Size> {
  proved require @grid.has_sides(block) and census.column < @grid.columns.size
  claim if succeeds {
    every bin in result { (old bins).has(bin) }
  }

  if bins.size < 2 { return bins }
  others = without_column(block, census.column)
  for side in others {
    for part in side.parts() {
      proof part_is_on(@grid, part, side)
      within = @census(@rows_in(with_side(others, part)), census.column)
      @budget.spend(bins.size)
      bins.retain(bin => not census.is_absent_from(within, bin, @standard))
    }
  }

  bins
}

// Whether a span can take the place of a block's own, with all of its labels still filling it.
fn Search.can_move(edit self, block: [Side], span: Span) -> Bool {
  proved require @grid.is_block(block) and @grid.has_span(span)

  for subset in subsets_of(block) {
    if subset.bins.size < 2 { continue }
    moved = with_side(block, :span(span))
    census = @census_across(moved, subset.column)
    if @filling(copy subset.bins, census, moved).size < subset.bins.size { return false }
  }

  true
}
