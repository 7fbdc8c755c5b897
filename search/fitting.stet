// Moves the sides of a block to suit the records around it. There are two ways to do that. Each
// picks a core of crowded cells, widens it, and gives a find only if that meets the standard.
// - `fit_freely` lets the sides follow the records wherever they lead. Every block gets this try.
// - `fit_in_place` keeps them where the block began. It's the second try, and only a seed gets it.
//
// A *seed* is the pair of a start and a lead, and `fit_seed` chooses between its two tries.

part of search

// Two columns can pull each other's spans to and fro, so fitting doesn't always settle.
const max_fitting_rounds = 4

fn Search.fit_seed(edit self, seed: [Side], lead: Lead) -> Find? {
  proved require @grid.is_block(seed) and @grid.are_unrelated(seed)
  claim if succeeds and result is some(find) { @is_sound(find) }

  first = @fit_freely(seed, lead.aim)
  if not @needs_second_try(seed, lead, first) { return first }
  @fit_in_place(seed) else first
}

// The first try can follow the corner of a larger group, or a label that it shares, until nothing
// of the seed is left. That's only worth undoing for a seed that was more than a hint.
fn Search.needs_second_try(edit self, seed: [Side], lead: Lead, first: Find?) -> Bool {
  proved require if first is some(pair) { pair.is_on(@grid) }

  if first is some(pair) and not @has_strayed(pair, seed) { return false }
  lead.aim is :crowded and lead.surprise >= @standard.for_second_look().min_surprise
}

// Whether a pair has left its seed, or is little more than an earlier pair that the seed isn't in.
fn Search.has_strayed(edit self, pair: Find, seed: [Side]) -> Bool {
  proved require pair.is_on(@grid)

  @budget.spend(@grown_pairs.size)
  not overlap(pair.block, seed) or @grown_pairs.any(other => {
    is_most(other.size(), pair.size())
      and lies_within(other.core, pair.block)
      and not overlap(other.block, seed)
  })
}

// The first try. Of the island around the core, the core with its fringe and the bare core, it
// gives the first that meets the standard.
fn Search.fit_freely(edit self, take block: Block, aim: Aim) -> Find? {
  proved require @grid.is_block(block) and @grid.are_unrelated(block)
  claim if succeeds and result is some(find) {
    @is_sound(find) and find.block.size == (old block).size
  }

  core = try @settle_freely(block, aim)
  if not @is_crowded(core, aim) { return none }
  wide = @measure(@widen(core), core)
  if aim is :dominant {
    spans = spans_of(wide.block)
    are_peaks = spans.all(span => @grid.is_peak(span, @standard.min_density))
    if not (are_peaks and wide.is_dominant(@standard)) { return none }

    // Its chance lumps aren't groups, even if it's short of the margin itself.
    @budget.spend(@dominant_spans.size, times: wide.block.size)
    @note_dominant(spans)
  }

  if @island_around(wide.block, :open) is some(whole) and whole != wide.block {
    if @check(@measure(whole, core)) is some(find) { return find }
  }

  @check(wide) else @check(@measure(core, core))
}

fn Search.note_dominant(edit self, spans: [Span]) {
  proved require @grid.has_spans(spans)

  for span in spans { @dominant_spans.push_unique(span) }
}

// Moves each side to where the records that fit the other sides are crowded. The spans go first,
// so that a seed's label has found its own place before others are asked to share it.
fn Search.settle_freely(edit self, take block: Block, aim: Aim) -> Block? {
  proved require @grid.is_block(block)
  claim if succeeds and result is some(moved) {
    @grid.is_block(moved) and have_same_columns(moved, old block)
  }

  for round in 0..max_fitting_rounds {
    invariant @grid.is_block(block) and have_same_columns(block, old block)

    var has_moved = false
    for at in 0..block.size {
      :span(span) = block[at] else continue
      moved = try @moved_span(block, span, aim)
      if moved == span or not @can_move(block, moved) { continue }
      block[at] = :span(moved)
      has_moved = true
    }

    if round == 0 and block.size == 2 and not subsets_of(block).is_empty() {
      block = @with_hints(block, aim)
      continue
    }

    for at in 0..block.size {
      :subset(subset) = block[at] else continue
      moved = try @moved_subset(block, subset, @least_density(aim))
      if moved != subset { has_moved = true }
      block[at] = :subset(moved)
    }

    if not has_moved { break }
  }

  block
}

// Crowded cells leave out a few members in each column, which adds up over many columns.
fn Search.widen(edit self, take block: Block) -> Block {
  proved require @grid.is_block(block)
  claim if succeeds {
    @grid.is_block(result) and have_same_columns(result, old block)
  }

  for at in 0..block.size {
    :span(span) = block[at] else continue
    histogram = @histogram_across(block, span.column)
    wider = @grid.with_fringe(histogram, span)
    if wider != span and @can_move(block, wider) { block[at] = :span(wider) }
  }

  @with_label_fringes(block)
}

// The second try. It only gives the island around the core, which may have a group at its corner.
fn Search.fit_in_place(edit self, seed: [Side]) -> Find? {
  proved require @grid.is_block(seed) and @grid.are_unrelated(seed)
  claim if succeeds and result is some(find) { @is_sound(find) }

  core = try @settle_in_place(seed)
  if not @is_crowded(core, :crowded) { return none }
  whole = try @island_around(core, :cornered)
  find = try @check(@measure(whole, @trimmed(core)))

  // Cells that are hardly crowded lead away from the seed by chance, and would only give pieces.
  if find.is_clearly_crowded(@standard) { find } else { none }
}

// Moves each side just once, to suit the seed's other side as it was at first.
fn Search.settle_in_place(edit self, seed: [Side]) -> Block? {
  proved require @grid.is_block(seed)
  claim if succeeds and result is some(moved) {
    @grid.is_block(moved) and have_same_columns(moved, seed)
  }

  var core = copy seed
  for at, side in seed {
    invariant @grid.is_block(core) and have_same_columns(core, seed)

    core[at] = match side {
      :span(span) => :span(try @moved_span(seed, span, :crowded))
      :subset(subset) => :subset(try @moved_subset(seed, subset, @standard.min_density))
    }
  }

  core
}

// A cell between two groups may be crowded by chance, and mustn't make them touch.
fn Search.trimmed(edit self, take block: Block) -> Block {
  proved require @grid.is_block(block)
  claim if succeeds {
    @grid.is_block(result) and have_same_columns(result, old block)
  }

  for at in 0..block.size {
    :span(span) = block[at] else continue
    histogram = @histogram_across(block, span.column)
    block[at] = :span(@grid.without_thin_ends(histogram, span))
  }

  block
}

// Both tries use the rest.

fn Search.moved_span(edit self, block: [Side], span: Span, aim: Aim) -> Span? {
  proved require @grid.is_block(block) and @grid.has_span(span)
  claim if succeeds and result is some(moved) {
    @grid.has_span(moved) and moved.column == span.column
  }

  histogram = @histogram_across(block, span.column)
  nearby = @spans_in(histogram, aim).filter(other => other.overlaps(span))
  best = try nearby.max_by(other => @grid.crowding(histogram, other).surprise())
  if aim is :crowded { @without_lump(histogram, best) } else { best }
}

// Chance alone crowds some of the cells in a dominant group's range. So a span there has to stand
// out from the rest of that range, or else take in all of it.
fn Search.without_lump(edit self, histogram: Histogram, span: Span) -> Span {
  proved require @grid.could_have(histogram)
  proved require @grid.has_span(span) and span.column == histogram.column
  claim if succeeds { @grid.has_span(result) and result.column == span.column }

  @budget.spend(@dominant_spans.size)
  for range in @dominant_spans {
    if not range.overlaps(span) { continue }
    whole = span.joined(range)
    if @grid.tally_within(histogram, span, whole).surprise() < @standard.min_surprise {
      return whole
    }
  }

  span
}

// A group's cells aren't crowded where it shares a range with others. So this follows a block's
// records to where they end. Returns none if they only fade away, so that it's no island.
fn Search.island_around(edit self, block: [Side], surroundings: Surroundings) -> Block? {
  proved require @grid.is_block(block)
  claim if succeeds and result is some(whole) {
    @grid.is_block(whole) and have_same_columns(whole, block)
  }

  var whole = copy block
  for _ in 0..max_fitting_rounds {
    invariant @grid.is_block(whole) and have_same_columns(whole, block)

    var (has_moved, is_island) = (false, true)
    for at in 0..whole.size {
      :span(span) = whole[at] else continue
      histogram = @histogram_across(whole, span.column)
      is_island = is_island and @grid.ends_sharply(histogram, span, surroundings)
      var wider = span
      for sequel in @grid.sequels(histogram, span) {
        if @is_filled(whole, sequel) { wider = wider.joined(sequel) }
      }

      if wider == span or not @can_move(whole, wider) { continue }
      whole[at] = :span(wider)
      has_moved = true
    }

    if not has_moved {
      return if is_island { whole } else { none }
    }
  }

  none
}

// Whether the records in a span beside a block are spread over its other sides much as its own are.
// Those of a group at its corner aren't, and nor is the other arm of an L.
fn Search.is_filled(edit self, block: [Side], beside: Span) -> Bool {
  proved require @grid.is_block(block) and @grid.has_span(beside)

  (own, added) = (@rows_in(block), @rows_in(with_side(block, :span(beside))))
  for side in without_column(block, beside.column) {
    for part in side.parts() {
      proof part_is_on(@grid, part, side)
      share = F64(@count_within_any(own, [[part]])) / F64(own.size)
      if F64(@count_within_any(added, [[part]])) < 0.5 * share * F64(added.size) { return false }
    }
  }

  true
}
