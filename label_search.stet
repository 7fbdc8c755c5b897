// How the search picks the labels of a block, in a column of categories.

part of search

// Luck may give about this many leads between a column of categories and any other.
const lucky_leads = 5.0

// A start, with the leads that it gave.
type Start { side: Side, leads: List<Lead> }

spec fn Start.is_on(self, grid: Grid) -> Bool {
  grid.has_side(@side) and are_leads(@leads, [@side], grid)
}

spec fn are_starts(starts: [Start], grid: Grid) -> Bool {
  every start in starts { start.is_on(grid) }
}

// Returns the starts in all the columns of categories, with those for large groups first.
fn Search.starts_in_labels(edit self) -> List<Start> {
  claim if succeeds { are_starts(result, @grid) }

  var starts = List<Start>()
  for aim in [Aim.dominant, Aim.crowded] {
    for column in 0..@grid.columns.size {
      for side in @label_starts(column, aim) {
        leads = @leads_from([side], [aim])
        if not leads.is_empty() { starts.push(Start { side, leads }) }
      }
    }
  }

  starts
}

// Each label with enough records for a group is a start. The commonest show their groups best.
fn Search.label_starts(self, column: Size, aim: Aim) -> List<Side> {
  require column < @grid.columns.size
  claim @grid.has_sides(result)

  if aim is :dominant {
    return @grid.label_quarters(column).map(quarter => Side.subset(quarter))
  }

  bins = @grid.commonest_labels(column, max(@standard.min_members, min_label_members))
  bins.map(bin => Side.subset(Subset(column, [bin])))
}

// A column with thousands of labels gives thousands of hints, which are slow to rule out. So a pair
// of columns only follows up those that luck would seldom give it.
fn Search.is_worth_fitting(self, start: Side, lead: Lead) -> Bool {
  proved require @grid.has_side(start) and @grid.has_side(lead.side)

  if start is :span(_) and lead.side is :span(_) { return true }
  cells = [start, lead.side].map(side => {
    column = @grid.columns[side.column()]
    F64(column.scale.bins.size) + F64(column.choices)
  })

  lead.surprise >= (cells[0] * cells[1] / lucky_leads).ln()
}

fn Search.label_leads(
  edit self,
  rows: [Size],
  column: Size,
  aims: [Aim],
  is_start: Bool,
) -> List<Lead> {
  proved require column < @grid.columns.size and are_rows(rows, @grid.record_count)
  claim if succeeds {
    every lead in result { @grid.has_side(lead.side) and lead.side.column() == column }
  }

  if @grid.columns[column].choices == 0 { return [] }
  census = @census(rows, column)
  var leads = List<Lead>()
  for aim in aims {
    bins = @leading_labels(census, aim, is_start)
    if bins.is_empty() { continue }
    members = census.share_of(bins).candidates.to_int_clamped(0, max_records)
    side = Side.subset(Subset(column, bins))
    leads.push(Lead { side, aim, members, surprise: census.surprise(bins) })
  }

  leads
}

fn Search.leading_labels(self, census: Census, aim: Aim, is_start: Bool) -> List<Size> {
  claim every bin in result { census.shares.has(bin) }

  // A start holds only a slice of its group, so a hint will do.
  if aim is :dominant {
    bins = if is_start {
      census.hinted(1.0, hint_share, @standard)
    } else {
      census.crowded(1.0, @standard)
    }

    return if census.has_over_a_third(bins) { bins } else { [] }
  }

  if not is_start { return census.crowded(@standard.min_density, @standard) }

  // A crowded start only follows up its best label, and fitting then finds the others.
  hints = census.earners(@standard.min_density, @hint_standard().min_surprise)
  copy hints.sorted_by(bin => -census.surprise([bin])).first_items(1)
}

// Returns the labels that are crowded throughout a block's other sides, or none if those are all
// different from the ones that it has.
fn Search.moved_subset(edit self, block: [Side], subset: Subset, density: F64) -> Subset? {
  proved require @grid.is_block(block) and @grid.has_subset(subset)
  claim if succeeds and result is some(moved) {
    @grid.has_subset(moved) and moved.column == subset.column
  }

  census = @census_across(block, subset.column)
  crowded = census.crowded(density, @standard)
  if crowded.is_empty() { return none }
  bins = @filling(@standing_without_groups(crowded, census, block), census, block)
  if bins.any(bin => subset.has(bin)) { Subset(subset.column, bins) } else { none }
}

// A seed's label may be too small to show any other by itself. So this takes in every label that
// there's a hint of, in each column in turn, and leaves it to fitting to weed them out.
fn Search.with_hints(edit self, take block: Block, aim: Aim) -> Block {
  proved require @grid.is_block(block)
  claim if succeeds {
    @grid.is_block(result) and have_same_columns(result, old block)
  }

  for at in 0..block.size {
    invariant @grid.is_block(block) and have_same_columns(block, old block)

    :subset(subset) = block[at] else continue
    census = @census_across(block, subset.column)
    hinted = census.hinted(@least_density(aim), hint_share, @standard)
    own = @standing_without_groups(hinted, census, block)
    bins = @filling(if own.is_empty() { hinted } else { own }, census, block)
    if not bins.is_empty() { block[at] = :subset(Subset(subset.column, bins)) }
  }

  block
}

// A subset's fringe is the labels that earn a place, but are short of `min_density`. Those of one
// subset may only show once another has its own. They aren't worth losing a crowded label for.
fn Search.with_label_fringes(edit self, block: [Side]) -> Block {
  proved require @grid.is_block(block)
  claim if succeeds { @grid.is_block(result) and have_same_columns(result, block) }

  var wide = copy block
  for _ in 0..min(subsets_of(block).size, 2) {
    for at in 0..wide.size {
      :subset(subset) = wide[at] else continue
      if @moved_subset(wide, subset, 1.0) is some(wider) { wide[at] = :subset(wider) }
    }
  }

  if lies_within(block, wide) { wide } else { copy block }
}

// Leaves out each label that's absent from a part of one of a block's other sides. Otherwise one
// that's in two places would draw the labels of both into its box. The census is of the records
// that fit those sides.
fn Search.filling(edit self, take bins: List<Size>, census: Census, block: [Side]) -> List<Size> {
  proved require @grid.has_sides(block) and census.column < @grid.columns.size
  claim if succeeds {
    every bin in result { (old bins).has(bin) }
  }

  if bins.size < 2 { return bins }
  others = without_column(block, census.column)
  for side in others {
    for part in side.parts() {
      proof part_is_on(@grid, part, side)
      within = @census(@rows_in(with_side(others, part)), census.column)
      @budget.spend(bins.size)
      bins.retain(bin => not census.is_absent_from(within, bin, @standard))
    }
  }

  bins
}

// Whether a span can take the place of a block's own, with all of its labels still filling it.
fn Search.can_move(edit self, block: [Side], span: Span) -> Bool {
  proved require @grid.is_block(block) and @grid.has_span(span)

  for subset in subsets_of(block) {
    if subset.bins.size < 2 { continue }
    moved = with_side(block, :span(span))
    census = @census_across(moved, subset.column)
    if @filling(copy subset.bins, census, moved).size < subset.bins.size { return false }
  }

  true
}

// Labels were picked before the last of the other sides had moved, so this has the last word.
fn Search.do_labels_earn_places(edit self, block: [Side]) -> Bool {
  proved require @grid.is_block(block)

  for subset in subsets_of(block) {
    census = @census_across(block, subset.column)
    earners = Subset(subset.column, census.earners(1.0, @standard.min_label_surprise))
    if not subset.bins.all(bin => earners.has(bin)) { return false }
  }

  true
}
