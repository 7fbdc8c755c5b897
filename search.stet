// Finds the blocks of cells that are denser than independence would predict in each of their
// columns.
//
// Each bin of each column is a start. Its records are spread over every other column, and wherever
// they crowd together, the block of those cells is fitted to them. The block then grows in the same
// way, by its best column each time. Trying every order instead would visit 2^n blocks for a group
// of n columns.

import ./finds { Find, is_most }
import ./grid { Block, Grid, Histogram, Span, has_column, with_span, without_column }
import ./independence { Standard, Tally }

// A start holds only a slice of its group, so it's followed up on this share of the evidence that
// the whole group will need.
const hint_share = 0.25

// Two columns can pull each other's spans to and fro, so fitting doesn't always settle.
const max_fitting_rounds = 4

// The spares were passed over for having few new members, but may still link other finds.
pub data Findings { finds: List<Find>, spares: List<Find>, is_complete: Bool }

// A step looks at one value of one record, or at one cell.
pub fn search(grid: Grid, standard: Standard, max_steps: Size) -> Findings {
  claim result.is_complete == not (Search.spend failed _)

  var state = Search { grid, standard, steps_left: max_steps }
  state.explore() catch OutOfSteps(_) {
    return Findings { finds: state.finds, spares: state.spares, is_complete: false }
  }

  Findings { finds: state.finds, spares: state.spares, is_complete: true }
}

type OutOfSteps {}

type Search {
  grid: read Grid,
  standard: Standard,
  steps_left: Size,
  finds: List<Find> = [],
  spares: List<Find> = [],
  // These save doing the same work twice.
  pair_cores: Map<(Size, Size), List<Block>> = Map(),
  grown_pairs: List<Find> = [],
  visited: Set<Block> = Set(),
}
  // Nothing carries on as if work that the budget refused had been done.
  claim every method except [spend] { fails == (Search.spend failed _) }

// A span where a block's records crowd together.
type Lead { span: Span, surprise: F64 }

fn Search.explore(edit self) {
  for column in 0..@grid.columns.size {
    for bin in 0..@grid.bin_count(column) { @start_from(Span { column, first: bin, last: bin }) }
  }
}

fn Search.start_from(edit self, start: Span) {
  for lead in @leads_from([start]) {
    seed = with_span([start], lead.span)
    columns = (seed[0].column, seed[1].column)
    earlier = @pair_cores.get_or_insert(columns, [])
    if earlier.any(core => core[0].overlaps(seed[0]) and core[1].overlaps(seed[1])) { continue }
    pair = @fit(seed) else continue
    @pair_cores.get_or_insert(columns, []).push(pair.core)
    rows = @rows_in(pair.block)
    if @is_shadow(pair, rows) { continue }
    if @were_grown(rows) {
      @spares.push(pair)
      continue
    }

    @grown_pairs.push(pair)
    @grow(pair)
  }
}

// A group shows in every pair of its columns, and only needs to be grown from one of them.
fn Search.is_shadow(edit self, pair: Find, rows: [Size]) -> Bool {
  @spend(@finds.size)
  for at in 0..@finds.size {
    if not pair.is_simpler_than(@finds[at]) { continue }
    @spend(rows.size * @finds[at].block.size)
    if pair.is_echo(@grid.count_possible(rows, [@finds[at].block]), @standard) { return true }
  }

  false
}

// Where many columns rise and fall together, their pairs keep picking out the same records.
fn Search.were_grown(edit self, rows: [Size]) -> Bool {
  @spend(@grown_pairs.size * rows.size)
  twins = @grown_pairs.filter(other => other.is_half_within(rows, @grid))
  is_most(@grid.count_possible(rows, twins.map(twin => twin.block)), rows.size)
}

// Adds one column at a time, for as long as one meets the standard. A column that keeps most of the
// members is a better account of the same group. Any other marks out a group within the group, so
// both are kept.
fn Search.grow(edit self, take find: Find) {
  while @visited.add(find.block) {
    grown = @extend(find.block) else {
      @finds.push(find)
      return
    }

    if not is_most(grown.size(), find.size()) { @finds.push(find) }
    find = grown
  }
}

fn Search.extend(edit self, block: [Span]) -> Find? {
  for lead in @leads_from(block) {
    if @fit(with_span(block, lead.span)) is some(find) { return find }
  }

  none
}

// Returns the leads in all the columns that a block doesn't have, strongest first.
fn Search.leads_from(edit self, block: [Span]) -> List<Lead> {
  rows = @rows_in(block)
  var leads = List<Lead>()
  for column in 0..@grid.columns.size {
    if has_column(block, column) { continue }
    histogram = @histogram(rows, column)
    leads.append(@leads_in(histogram))
  }

  leads.retain(lead => lead.surprise >= hint_share * @standard.min_surprise)
  leads.sorted_by(lead => -lead.surprise)
}

fn Search.leads_in(self, histogram: Histogram) -> List<Lead> {
  spans = @grid.crowded_spans(histogram, @standard.min_density)
  spans.map(span => Lead { span, surprise: @grid.crowding(histogram, span).surprise() })
}

// Fits a block to the records around it. Returns none unless every column then meets the standard.
fn Search.fit(edit self, take block: Block) -> Find? {
  core = try @settle(block)
  if not @is_crowded(core) { return none }
  @check(@widen(core), core) else @check(core, core)
}

fn Search.is_crowded(edit self, block: [Span]) -> Bool {
  for span in block {
    histogram = @histogram_across(block, span.column)
    if not @standard.accepts(@grid.crowding(histogram, span)) { return false }
  }

  true
}

// Moves each span to where the records that fit the other spans are crowded.
fn Search.settle(edit self, take block: Block) -> Block? {
  for _ in 0..max_fitting_rounds {
    var has_moved = false
    for at in 0..block.size {
      span = block[at]
      histogram = @histogram_across(block, span.column)
      nearby = @leads_in(histogram).filter(lead => lead.span.overlaps(span))
      best = try nearby.max_by(lead => lead.surprise)
      if best.span != span { has_moved = true }
      block[at] = best.span
    }

    if not has_moved { break }
  }

  block
}

// Crowded cells leave out a few members in each column, which adds up over many columns.
fn Search.widen(edit self, take block: Block) -> Block {
  for at in 0..block.size {
    histogram = @histogram_across(block, block[at].column)
    block[at] = @grid.with_fringe(histogram, block[at])
  }

  block
}

fn Search.check(edit self, block: Block, core: Block) -> Find? {
  var tallies = List<Tally>()
  for span in block {
    histogram = @histogram_across(block, span.column)
    tally = @grid.tally(histogram, span)
    if not @standard.accepts(tally) { return none }
    tallies.push(tally)
  }

  Find { block, core, tallies }
}

// Returns the histogram, in one of a block's columns, of the records that fit its other spans.
fn Search.histogram_across(edit self, block: [Span], column: Size) -> Histogram {
  @histogram(@rows_in(without_column(block, column)), column)
}

fn Search.histogram(edit self, rows: [Size], column: Size) -> Histogram {
  @spend(rows.size + @grid.bin_count(column))
  @grid.histogram(rows, column)
}

fn Search.rows_in(edit self, block: [Span]) -> List<Size> {
  narrowest = block.map(span => @grid.count(span)).min() else panic("a block has a span")
  @spend(narrowest * block.size)
  @grid.rows_in(block)
}

// Work is paid for before it's done, so the budget is never overrun.
fn Search.spend(edit self, steps: Size) {
  claim fails == (steps > old @steps_left)

  if steps > @steps_left { fail OutOfSteps {} }
  @steps_left -= steps
}
