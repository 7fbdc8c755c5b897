// Finds the blocks of cells that are denser than independence would predict in each of their
// columns.
//
// Each bin of each column is a start. Its records are spread over every other column, and wherever
// they crowd together, the block of those cells is fitted to them.

import ./grid { Block, Grid, Span, has_column, with_span, without_column }
import ./independence { Standard, Tally }

// A start holds only a slice of its group, so it's followed up on this share of the evidence that
// the whole group will need.
const hint_share = 0.25

// Two columns can pull each other's spans to and fro, so fitting doesn't always settle.
const max_fitting_rounds = 4

// A block, with a tally for each of its spans.
pub data Find { block: Block, tallies: List<Tally> }

pub data Findings { finds: List<Find>, is_complete: Bool }

// A step looks at one value of one record, or at one cell.
pub fn search(grid: Grid, standard: Standard, max_steps: Size) -> Findings {
  var state = Search { grid, standard, steps_left: max_steps }
  state.explore() catch OutOfSteps(_) { return Findings { finds: state.finds, is_complete: false } }

  Findings { finds: state.finds, is_complete: true }
}

type OutOfSteps {}

type Search {
  grid: read Grid,
  standard: Standard,
  steps_left: Size,
  finds: List<Find> = [],
  visited: Set<Block> = Set(),
}

// A span where a block's records crowd together.
type Lead { span: Span, surprise: F64 }

fn Search.explore(edit self) {
  for column in 0..@grid.columns.size {
    for bin in 0..@grid.columns[column].bins.size {
      start = [Span { column, first: bin, last: bin }]
      for lead in @leads_from(start) {
        find = @fit(with_span(start, lead.span)) else continue
        if @visited.add(find.block) { @finds.push(find) }
      }
    }
  }
}

// Returns the leads in all the columns that a block doesn't have, strongest first.
fn Search.leads_from(edit self, block: [Span]) -> List<Lead> {
  rows = @rows_in(block)
  var leads = List<Lead>()
  for column in 0..@grid.columns.size {
    if not has_column(block, column) { leads.append(@leads_in(rows, column)) }
  }

  leads.retain(lead => lead.surprise >= hint_share * @standard.min_surprise)
  leads.sorted_by(lead => -lead.surprise)
}

fn Search.leads_in(edit self, rows: [Size], column: Size) -> List<Lead> {
  @spend(rows.size + @grid.columns[column].bins.size)
  histogram = @grid.histogram(rows, column)
  spans = @grid.crowded_spans(histogram, @standard.min_density)
  spans.map(span => Lead { span, surprise: @grid.tally(histogram, span).surprise() })
}

// Moves each span to where the records that fit the other spans are crowded. Returns none unless
// every column then meets the standard.
fn Search.fit(edit self, take block: Block) -> Find? {
  for _ in 0..max_fitting_rounds {
    var has_moved = false
    for at in 0..block.size {
      span = block[at]
      leads = @leads_in(@rows_in(without_column(block, span.column)), span.column)
      nearby = leads.filter(lead => lead.span.overlaps(span))
      best = try nearby.max_by(lead => lead.surprise)
      if best.span != span { has_moved = true }
      block[at] = best.span
    }

    if not has_moved { break }
  }

  var tallies = List<Tally>()
  for span in block {
    rows = @rows_in(without_column(block, span.column))
    @spend(rows.size)
    tally = @grid.tally(@grid.histogram(rows, span.column), span)
    if not @standard.accepts(tally) { return none }
    tallies.push(tally)
  }

  Find { block, tallies }
}

fn Search.rows_in(edit self, block: [Span]) -> List<Size> {
  narrowest = block.map(span => @grid.count(span)).min() else panic("a block has a span")
  @spend(narrowest * block.size)
  @grid.rows_in(block)
}

// Work is paid for before it's done, so the budget is never overrun.
fn Search.spend(edit self, steps: Size) {
  if steps > @steps_left { fail OutOfSteps {} }
  @steps_left -= steps
}
