// Finds the blocks of cells that are denser than independence would predict in each of their
// columns.
//
// Each bin of each column is a start. Its records are spread over every other column, and wherever
// they crowd together, the block of those cells is fitted to them. The block then grows in the same
// way, by its best column each time. Trying every order instead would visit 2^n blocks for a group
// of n columns.

must not panic

import ./budget { Budget, OutOfSteps }
import ./finds { Find, are_on, blocks_of, is_enough, is_most, reaches_of }
import ./grid {
  Block, Grid, Histogram, Span, across_other_spans, has_column, true_tally, with_span,
  without_column,
}
import ./independence { Count, Standard, Tally }
import ./proofs/lists { are_rows }

// A start holds only a slice of its group, so it's followed up on this share of the evidence that
// the whole group will need.
const hint_share = 0.25

// Two columns can pull each other's spans to and fro, so fitting doesn't always settle.
const max_fitting_rounds = 4

// The spares were passed over for having few new members, but may still link other finds.
pub data Findings { finds: List<Find>, spares: List<Find>, is_complete: Bool }

// A step looks at one value of one record, or at one cell.
pub fn search(grid: Grid, standard: Standard, take budget: Budget) -> Findings {
  claim every find in result.finds { find.meets(standard, grid) }
  claim are_on(result.finds, grid) and are_on(result.spares, grid)
  claim result.is_complete == not (Budget.spend failed _)

  // Records are only read by these methods, and each claims that it pays first.
  claim never uses Grid.rows_in except [Search.rows_in]
  claim never uses Grid.histogram except [Search.histogram]
  claim never uses Grid.count_within except [Search.is_echo, Search.were_grown]
  claim never uses Grid.count_within_any except [Search.count_within_any, Search.is_echo]
  claim never uses Grid.count_possible except [Search.is_echo]

  var state = Search { grid, standard, budget }
  state.explore() catch OutOfSteps(_) {
    return Findings { finds: state.finds, spares: state.spares, is_complete: false }
  }

  Findings { finds: state.finds, spares: state.spares, is_complete: true }
}

spec fn has_just_paid(least: Int) -> Bool {
  last Budget.spend(_, steps, times) returned _ and steps * times >= least
}

type Search {
  grid: read Grid,
  standard: Standard,
  budget: Budget,
  finds: List<Find> = [],
  spares: List<Find> = [],
  // These save doing the same work twice.
  pair_cores: Map<(Size, Size), List<Block>> = Map(),
  grown_pairs: List<Find> = [],
  visited: Set<Block> = Set(),
}
  claim are_on(@finds, @grid) and are_on(@spares, @grid) and are_on(@grown_pairs, @grid)
  claim every find in @finds { find.meets(@standard, @grid) }
  claim every _, cores in @pair_cores {
    every core in cores { core.size >= 2 }
  }
  // Nothing carries on as if work that the budget refused had been done.
  claim every method { fails == (Budget.spend failed _) }

spec fn Search.is_sound(self, find: Find) -> Bool {
  find.is_on(@grid) and find.meets(@standard, @grid)
}

// A span where a block's records crowd together.
type Lead { span: Span, members: Count, surprise: F64 }

fn Search.explore(edit self) {
  for column in 0..@grid.columns.size {
    for bin in 0..@grid.bin_count(column) { @start_from(Span { column, first: bin, last: bin }) }
  }
}

fn Search.start_from(edit self, start: Span) {
  proved require @grid.has_span(start)

  for lead in @leads_from([start]) {
    seed = with_span([start], lead.span)
    columns = (seed[0].column, seed[1].column)
    earlier = @pair_cores.get_or_insert(columns, [])
    @budget.spend(earlier.size)
    if earlier.any(core => core[0].overlaps(seed[0]) and core[1].overlaps(seed[1])) { continue }
    pair = @fit(seed) else continue
    @pair_cores.get_or_insert(columns, []).push(pair.core)
    rows = @rows_in(pair.block)
    if @is_shadow(pair, rows, @hint_standard()) { continue }
    if @were_grown(pair, rows) {
      @spares.push(pair)
      continue
    }

    @grown_pairs.push(pair)
    @grow(pair)
  }
}

// The members that a narrower find leaves out of a pair may only stand out in further columns. So a
// hint of them is reason enough to grow it.
fn Search.hint_standard(self) -> Standard {
  Standard { ..@standard, min_density: 1.0, min_surprise: hint_share * @standard.min_surprise }
}

// Whether a narrower find leaves out nothing of this one that would meet a standard. A group shows
// in every subset of its columns, and only needs to be grown and reported once.
fn Search.is_shadow(edit self, find: Find, rows: [Size], standard: Standard) -> Bool {
  proved require find.is_on(@grid) and are_rows(rows, @grid.record_count)

  for at in reverse 0..@finds.size {
    @budget.spend(@finds[at].block.size)
    if not find.is_simpler_than(@finds[at]) or find.is_apart_from(@finds[at]) { continue }
    if @is_echo(find, rows, [@finds[at]], standard) { return true }
  }

  false
}

fn Search.is_echo(edit self, find: Find, rows: [Size], others: [Find], standard: Standard) -> Bool {
  proved require find.is_on(@grid) and are_on(others, @grid) and are_rows(rows, @grid.record_count)
  claim before Grid.count_within(_, counted, _) { has_just_paid(counted.size) }
  claim before Grid.count_within_any(_, counted, all) { has_just_paid(counted.size * all.size) }
  claim before Grid.count_possible(_, counted, all, _) { has_just_paid(counted.size * all.size) }

  // The rows are read twice: for the finds that hold half of them, and for what all of them keep.
  for other in others { @budget.spend(rows.size, times: other.block.size) }
  @budget.spend(rows.size, times: others.size)
  find.is_echo(rows, others, @grid, standard)
}

// Where many columns rise and fall together, their pairs keep picking out the same records.
fn Search.were_grown(edit self, pair: Find, rows: [Size]) -> Bool {
  proved require pair.is_on(@grid) and are_rows(rows, @grid.record_count)
  claim before Grid.count_within(_, counted, _) { has_just_paid(counted.size) }

  @budget.spend(rows.size, times: @grown_pairs.size)
  twins = @grown_pairs.filter(other => other.is_half_within(rows, @grid))
  if not is_most(@count_within_any(rows, blocks_of(twins, @grid)), rows.size) { return false }

  // If half of them were grown in this pair's own columns, what counts is what that left out.
  narrower = @finds.filter(find => pair.is_simpler_than(find) and not pair.is_apart_from(find))
  @budget.spend(rows.size, times: narrower.size)
  if narrower.any(find => find.has_half_of(rows, @grid)) {
    return @is_echo(pair, rows, narrower, @hint_standard())
  }

  not pair.is_group_without(@count_within_any(rows, reaches_of(twins, @grid)), @hint_standard())
}

// Adds one column at a time, for as long as one meets the standard. Each stage on the way is kept
// too, unless a narrower find is a better account of the same group.
fn Search.grow(edit self, take find: Find) {
  proved require @is_sound(find)

  var stages = List<Find>()
  while @visited.add(find.block) {
    decreases @grid.columns.size - find.block.size
    invariant @is_sound(find) and every stage in stages { @is_sound(stage) }

    grown = @extend(find.block) else {
      @finds.push(find)
      break
    }

    proof pigeonhole_in_range(grown.block, span => span.column, 0, @grid.columns.size)
    stages.push(replace(edit find, grown))
  }

  var last_kept = find.size()
  for stage in stages.reversed() {
    is_replaced = last_kept * 2 >= stage.size()
      and @is_shadow(stage, @rows_in(stage.block), @standard.for_second_look())
    if is_replaced { continue }
    last_kept = stage.size()
    @finds.push(stage)
  }
}

// The column that keeps the most members goes first, so that a group has all of its own columns
// before it's narrowed to its overlap with another.
fn Search.extend(edit self, block: [Span]) -> Find? {
  proved require @grid.is_block(block)
  claim if succeeds and result is some(find) { @is_sound(find) and find.block.size > block.size }

  for lead in @leads_from(block).sorted_by(lead => -lead.members) {
    if @fit(with_span(block, lead.span)) is some(find) { return find }
  }

  none
}

// Returns the leads in all the columns that a block doesn't have, strongest first.
fn Search.leads_from(edit self, block: [Span]) -> List<Lead> {
  proved require block.size >= 1 and @grid.has_spans(block)
  claim if succeeds {
    every lead in result {
      @grid.has_span(lead.span) and not has_column(block, lead.span.column)
    }
  }

  rows = @rows_in(block)
  @budget.spend(@grid.columns.size, times: block.size)
  var leads = List<Lead>()
  for column in 0..@grid.columns.size {
    if has_column(block, column) { continue }
    histogram = @histogram(rows, column)
    leads.append(@leads_in(histogram))
  }

  leads.retain(lead => lead.surprise >= hint_share * @standard.min_surprise)
  leads.sorted_by(lead => -lead.surprise)
}

fn Search.leads_in(self, histogram: Histogram) -> List<Lead> {
  proved require @grid.could_have(histogram)
  claim every lead in result {
    @grid.has_span(lead.span) and lead.span.column == histogram.column
  }

  spans = @grid.crowded_spans(histogram, @standard.min_density)
  spans.map(span => {
    tally = @grid.crowding(histogram, span)
    Lead { span, members: tally.members, surprise: tally.surprise() }
  })
}

// Fits a block to the records around it. Returns none unless every column then meets the standard.
fn Search.fit(edit self, take block: Block) -> Find? {
  proved require @grid.is_block(block)
  claim if succeeds and result is some(find) {
    @is_sound(find) and find.block.size == (old block).size
  }

  core = try @settle(block)
  if not @is_crowded(core) { return none }
  @check(@widen(core), core) else @check(core, core)
}

fn Search.is_crowded(edit self, block: [Span]) -> Bool {
  proved require @grid.is_block(block)

  for span in block {
    histogram = @histogram_across(block, span.column)
    if not @standard.accepts(@grid.crowding(histogram, span)) { return false }
  }

  true
}

// Moves each span to where the records that fit the other spans are crowded.
fn Search.settle(edit self, take block: Block) -> Block? {
  proved require @grid.is_block(block)
  claim if succeeds and result is some(moved) {
    @grid.is_block(moved) and moved.size == (old block).size
  }

  for _ in 0..max_fitting_rounds {
    var has_moved = false
    for at in 0..block.size {
      span = block[at]
      histogram = @histogram_across(block, span.column)
      nearby = @leads_in(histogram).filter(lead => lead.span.overlaps(span))
      best = try nearby.max_by(lead => lead.surprise)
      if best.span != span { has_moved = true }
      block[at] = best.span
    }

    if not has_moved { break }
  }

  block
}

// Crowded cells leave out a few members in each column, which adds up over many columns.
fn Search.widen(edit self, take block: Block) -> Block {
  proved require @grid.is_block(block)
  claim if succeeds { @grid.is_block(result) and result.size == (old block).size }

  for at in 0..block.size {
    histogram = @histogram_across(block, block[at].column)
    block[at] = @grid.with_fringe(histogram, block[at])
  }

  block
}

fn Search.check(edit self, block: Block, core: Block) -> Find? {
  proved require @grid.is_block(block) and @grid.is_block(core)
  claim if succeeds and result is some(find) { @is_sound(find) and find.block == block }

  var tallies = List<Tally>(), reach = Block()
  for at, span in block {
    invariant tallies.size == at
    invariant every i in 0..at {
      @grid.is_tally_of(tallies[i], block, block[i]) and is_enough(tallies[i], @standard)
    }

    histogram = @histogram_across(block, span.column)
    tally = @grid.tally(histogram, span)
    proof true_tally(@grid, histogram, tally, block, span)
    if not @standard.accepts(tally) { return none }
    tallies.push(tally)
    reach.push(@grid.with_soft_edges(histogram, span))
  }

  Find { block, core, reach, tallies }
}

// Returns the histogram, in one of a block's columns, of the records that fit its other spans.
fn Search.histogram_across(edit self, block: [Span], column: Size) -> Histogram {
  proved require @grid.is_block(block) and column < @grid.columns.size
  claim if succeeds {
    result.column == column and @grid.could_have(result) and @grid.is_across(result, block)
  }

  rows = @rows_in(without_column(block, column))
  histogram = @histogram(rows, column)
  proof across_other_spans(@grid, histogram, rows, block)
  histogram
}

fn Search.histogram(edit self, rows: [Size], column: Size) -> Histogram {
  proved require column < @grid.columns.size and are_rows(rows, @grid.record_count)
  claim before Grid.histogram(_, counted, _) { has_just_paid(counted.size) }
  claim if succeeds {
    result.column == column and @grid.could_have(result) and @grid.is_spread_of(result, rows)
  }

  @budget.spend(rows.size + @grid.bin_count(column))
  @grid.histogram(rows, column)
}

fn Search.count_within_any(edit self, rows: [Size], blocks: [Block]) -> Int {
  proved require are_rows(rows, @grid.record_count)
  proved require every block in blocks { @grid.has_spans(block) }
  claim before Grid.count_within_any(_, counted, all) { has_just_paid(counted.size * all.size) }
  claim if succeeds { 0 <= result <= rows.size }

  @budget.spend(rows.size, times: blocks.size)
  @grid.count_within_any(rows, blocks)
}

fn Search.rows_in(edit self, block: [Span]) -> List<Size> {
  proved require block.size >= 1 and @grid.has_spans(block)
  claim before Grid.rows_in(cells, spans) {
    any span in spans { has_just_paid(cells.records_in(span) * spans.size) }
  }

  claim if succeeds { @grid.are_rows_in(result, block) }

  narrowest = block.map(span => @grid.count(span)).min() else panic("a block has a span")
  @budget.spend(narrowest, times: block.size)
  @grid.rows_in(block)
}
