// Picks the sides that the search starts from, and their order. Each bin or common label is a
// start.
//
// A group that has most of the table doesn't crowd any one cell, and a bin has too few records to
// show it. So a first pass starts from wider spans, and judges each range as a whole.

part of search

// A wide start with this many records is enough to show a group that has nearly all of a table.
const wide_start_size = 2000

// A start, with the leads that it gave.
type Start { side: Side, leads: List<Lead> }

spec fn Start.is_on(self, grid: Grid) -> Bool {
  grid.has_side(@side) and are_leads(@leads, [@side], grid)
}

spec fn are_starts(starts: [Start], grid: Grid) -> Bool {
  every start in starts { start.is_on(grid) }
}

fn Search.explore(edit self) {
  // It takes two surveys, as a small group may only show once a large one's labels are known.
  label_starts = @survey(@survey(@starts_in_labels()))

  // A peak that's a single bin is a start in both passes, and its records are only read once.
  var saved = Map<Side, List<Lead>>()
  for column in 0..@grid.columns.size {
    invariant every start, leads in saved { are_leads(leads, [start], @grid) }

    for peak in @grid.quartile_peaks(column, wide_start_size, @standard.min_density) {
      aims: List<Aim> = if peak.first == peak.last { [:dominant, :crowded] } else { [:dominant] }
      start = Side.span(peak)
      leads = @leads_from([start], aims)
      @start_from(start, leads.filter(lead => lead.aim is :dominant))
      saved[start] = leads.filter(lead => lead.aim is :crowded)
    }
  }

  // A label shows all of its place at once, and a bin only shows a slice of it.
  for start in label_starts { @start_from(start.side, start.leads) }

  for column in 0..@grid.columns.size {
    for bin in 0..@grid.columns[column].scale.bins.size {
      start = Side.span(Span { column, first: bin, last: bin })
      @start_from(start, saved.get(start) else @leads_from([start], [:crowded]))
    }
  }
}

// Returns the starts in all the columns of categories, with those for large groups first.
fn Search.starts_in_labels(edit self) -> List<Start> {
  claim if succeeds { are_starts(result, @grid) }

  var starts = List<Start>()
  for aim in [Aim.dominant, Aim.crowded] {
    for column in 0..@grid.columns.size {
      for side in @label_starts(column, aim) {
        leads = @leads_from([side], [aim])
        if not leads.is_empty() { starts.push(Start { side, leads }) }
      }
    }
  }

  starts
}

// Each label with enough records for a group is a start. The commonest show their groups best.
fn Search.label_starts(self, column: Size, aim: Aim) -> List<Side> {
  require column < @grid.columns.size
  claim @grid.has_sides(result)

  if aim is :dominant {
    return @grid.label_quarters(column).map(quarter => Side.subset(quarter))
  }

  bins = @grid.commonest_labels(column, max(@standard.min_members, min_label_members))
  bins.map(bin => Side.subset(Subset(column, [bin])))
}
