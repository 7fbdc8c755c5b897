// How the search picks the labels of a block, in a column of categories.

part of search

// Each label with enough records for a group is a start. The commonest show their groups best.
fn Search.label_starts(self, column: Size) -> List<Side> {
  require column < @grid.columns.size
  claim @grid.has_sides(result)

  bins = @grid.commonest_labels(column, max(@standard.min_members, min_label_members))
  bins.map(bin => Side.subset(Subset(column, [bin])))
}

fn Search.label_leads(
  edit self,
  rows: [Size],
  column: Size,
  aims: [Aim],
  is_start: Bool,
) -> List<Lead> {
  proved require column < @grid.columns.size and are_rows(rows, @grid.record_count)
  claim if succeeds {
    every lead in result { @grid.has_side(lead.side) and lead.side.column() == column }
  }

  if @grid.columns[column].choices == 0 { return [] }
  census = @census(rows, column)
  var leads = List<Lead>()
  for aim in aims {
    bins = @leading_labels(census, aim, is_start)
    if bins.is_empty() { continue }
    members = census.share_of(bins).candidates.to_int_clamped(0, max_records)
    side = Side.subset(Subset(column, bins))
    leads.push(Lead { side, aim, members, surprise: census.surprise(bins) })
  }

  leads
}

fn Search.leading_labels(self, census: Census, aim: Aim, is_start: Bool) -> List<Size> {
  claim every bin in result { census.shares.has(bin) }

  // A crowded start only follows up its best label, and fitting then finds the others.
  if is_start and aim is :crowded {
    hints = census.earners(@standard.min_density, @hint_standard().min_surprise)
    return copy hints.sorted_by(bin => -census.surprise([bin])).first_items(1)
  }

  bins = census.crowded(@least_density(aim), @standard)
  if aim is :crowded or census.has_over_a_third(bins) { bins } else { [] }
}

// Returns the labels that are crowded throughout a block's other sides, or none if those are all
// different from the ones that it has.
fn Search.moved_subset(edit self, block: [Side], subset: Subset, density: F64) -> Subset? {
  proved require @grid.is_block(block) and @grid.has_subset(subset)
  claim if succeeds and result is some(moved) {
    @grid.has_subset(moved) and moved.column == subset.column
  }

  census = @census_across(block, subset.column)
  bins = @filling(census.crowded(density, @standard), census, block)
  if bins.any(bin => subset.has(bin)) { Subset(subset.column, bins) } else { none }
}

// Leaves out each label that's absent from a part of one of a block's other sides. Otherwise one
// that's in two places would draw the labels of both into its box.
fn Search.filling(edit self, take bins: List<Size>, census: Census, block: [Side]) -> List<Size> {
  proved require @grid.has_sides(block) and census.column < @grid.columns.size
  claim if succeeds {
    every bin in result { (old bins).has(bin) }
  }

  if bins.size < 2 { return bins }
  others = without_column(block, census.column)
  for side in others {
    for part in side.parts() {
      within = @census(@rows_in(with_side(others, part)), census.column)
      @budget.spend(bins.size)
      bins.retain(bin => not census.is_absent_from(within, bin, @standard))
    }
  }

  bins
}

// Whether a span can take the place of a block's own, with all of its labels still filling it.
fn Search.can_move(edit self, block: [Side], span: Span) -> Bool {
  proved require @grid.is_block(block) and @grid.has_span(span)

  for subset in subsets_of(block) {
    if subset.bins.size < 2 { continue }
    moved = with_side(block, :span(span))
    census = @census_across(moved, subset.column)
    if @filling(copy subset.bins, census, moved).size < subset.bins.size { return false }
  }

  true
}

// Labels were picked before the last of the other sides had moved, so this has the last word.
fn Search.do_labels_earn_places(edit self, block: [Side]) -> Bool {
  proved require @grid.is_block(block)

  for subset in subsets_of(block) {
    census = @census_across(block, subset.column)
    earners = Subset(subset.column, census.earners(1.0, @standard.min_label_surprise))
    if not subset.bins.all(bin => earners.has(bin)) { return false }
  }

  true
}

fn Search.census_across(edit self, block: [Side], column: Size) -> Census {
  proved require @grid.is_block(block) and column < @grid.columns.size
  claim if succeeds { @grid.is_census_of(result, column) }

  @census(@rows_in(without_column(block, column)), column)
}

fn Search.census(edit self, rows: [Size], column: Size) -> Census {
  proved require column < @grid.columns.size and are_rows(rows, @grid.record_count)
  claim before Grid.census(_, counted, _) { has_just_paid(counted.size) }
  claim if succeeds { @grid.is_census_of(result, column) }

  @budget.spend(rows.size)
  @grid.census(rows, column)
}
