// Spreads a block's records over every other column. A side where they crowd together is a lead,
// which may become one more side of the block.

part of search

// Luck may give about this many leads between a column of categories and any other.
const lucky_leads = 5.0

// A side where a block's records crowd together.
type Lead { side: Side, aim: Aim, members: Count, surprise: F64 }

spec fn are_leads(leads: [Lead], block: [Side], grid: Grid) -> Bool {
  every lead in leads {
    grid.has_side(lead.side)
      and not has_column(block, lead.side.column())
      and grid.is_unrelated_to(lead.side.column(), block)
  }
}

// Returns the leads in all the columns that a block may still take, strongest first.
fn Search.leads_from(edit self, block: [Side], aims: [Aim]) -> List<Lead> {
  proved require block.size >= 1 and @grid.has_sides(block)
  claim if succeeds { are_leads(result, block, @grid) }

  rows = @rows_in(block)
  @budget.spend(@grid.columns.size, times: block.size)
  min_members = if block is [:subset(_)] { min_label_members } else { 0 }
  var leads = List<Lead>()
  for column in 0..@grid.columns.size {
    invariant are_leads(leads, block, @grid)

    if has_column(block, column) or @grid.is_related_to(column, block) { continue }
    if not @grid.columns[column].labels.is_empty() {
      leads.append(@label_leads(rows, column, aims, block.size == 1))
      continue
    }

    histogram = @histogram(rows, column)
    for aim in aims { leads.append(@leads_in(histogram, aim, min_members)) }
  }

  leads.retain(lead => lead.surprise >= hint_share * @standard.min_surprise)
  if block is [start] { leads.retain(lead => @is_worth_fitting(start, lead)) }
  leads.sorted_by(lead => -lead.surprise)
}

fn Search.leads_in(self, histogram: Histogram, aim: Aim, min_members: Int) -> List<Lead> {
  proved require @grid.could_have(histogram)
  claim every lead in result {
    lead.side is :span(span) and @grid.has_span(span) and span.column == histogram.column
  }

  @spans_in(histogram, aim).filter_map(span => {
    tally = @grid.crowding(histogram, span)
    if tally.members < min_members { return none }
    Lead { side: :span(span), aim, members: tally.members, surprise: tally.surprise() }
  })
}

fn Search.spans_in(self, histogram: Histogram, aim: Aim) -> List<Span> {
  proved require @grid.could_have(histogram)
  claim every span in result { @grid.has_span(span) and span.column == histogram.column }

  match aim {
    :crowded => @grid.crowded_spans(histogram, @standard.min_density)
    :dominant => @grid.large_spans(histogram, @standard.for_second_look().min_surprise)
  }
}

fn Search.label_leads(
  edit self,
  rows: [Size],
  column: Size,
  aims: [Aim],
  is_start: Bool,
) -> List<Lead> {
  proved require column < @grid.columns.size and are_rows(rows, @grid.record_count)
  claim if succeeds {
    every lead in result { @grid.has_side(lead.side) and lead.side.column() == column }
  }

  if @grid.columns[column].choices == 0 { return [] }
  census = @census(rows, column)
  var leads = List<Lead>()
  for aim in aims {
    bins = @leading_labels(census, aim, is_start)
    if bins.is_empty() { continue }
    members = census.share_of(bins).candidates.to_int_clamped(0, max_records)
    side = Side.subset(Subset(column, bins))
    leads.push(Lead { side, aim, members, surprise: census.surprise(bins) })
  }

  leads
}

fn Search.leading_labels(self, census: Census, aim: Aim, is_start: Bool) -> List<Size> {
  claim every bin in result { census.shares.has(bin) }

  // A start holds only a slice of its group, so a hint will do.
  if aim is :dominant {
    bins = if is_start {
      census.hinted(1.0, hint_share, @standard)
    } else {
      census.crowded(1.0, @standard)
    }

    return if census.has_over_a_third(bins) { bins } else { [] }
  }

  if not is_start { return census.crowded(@standard.min_density, @standard) }

  // A crowded start only follows up its best label, and fitting then finds the others.
  hints = census.earners(@standard.min_density, @hint_standard().min_surprise)
  copy hints.sorted_by(bin => -census.surprise([bin])).first_items(1)
}

// A column with thousands of labels gives thousands of hints, which are slow to rule out. So a pair
// of columns only follows up those that luck would seldom give it.
fn Search.is_worth_fitting(self, start: Side, lead: Lead) -> Bool {
  proved require @grid.has_side(start) and @grid.has_side(lead.side)

  if start is :span(_) and lead.side is :span(_) { return true }
  cells = [start, lead.side].map(side => {
    column = @grid.columns[side.column()]
    F64(column.scale.bins.size) + F64(column.choices)
  })

  lead.surprise >= (cells[0] * cells[1] / lucky_leads).ln()
}
