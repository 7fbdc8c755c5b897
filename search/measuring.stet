// Counts a fitted block's records, and decides whether it meets the standard.

part of search

fn Search.is_crowded(edit self, block: [Side], aim: Aim) -> Bool {
  proved require @grid.is_block(block)

  min_surprise = @standard.min_surprise + @grid.ln_choices(block)
  standard = Standard { ..@standard, min_density: @least_density(aim), min_surprise }
  for side in block {
    tally = match side {
      :span(span) => {
        histogram = @histogram_across(block, span.column)
        @grid.crowding(histogram, span)
      }
      :subset(subset) => @tally_across(block, subset)
    }

    if not standard.accepts(tally) { return false }
  }

  true
}

// The margin of a large group depends on its size, so it's only checked once that's known.
fn Search.least_density(self, aim: Aim) -> F64 {
  if aim is :dominant { 1.0 } else { @standard.min_density }
}

fn Search.measure(edit self, block: Block, core: Block) -> Find {
  proved require @grid.is_block(block) and @grid.is_block(core)
  proved require @grid.are_unrelated(block) and have_same_columns(block, core)
  claim if succeeds {
    result.is_on(@grid) and result.is_true_to(@grid) and result.block == block
  }

  var tallies = List<Tally>(), reach = Block()
  for at, side in block {
    invariant tallies.size == at and @grid.has_sides(reach)
    invariant every i in 0..at { @grid.is_tally_of(tallies[i], block, block[i]) }

    (tally, soft) = @measure_side(block, side)
    tallies.push(tally)
    reach.push(soft)
  }

  proof members_are_complete(@grid, block)
  Find { block, core, reach, tallies, complete: @count_complete(block) }
}

// Returns the tally of one of a block's sides, and the side with what lies just past its soft
// edges.
fn Search.measure_side(edit self, block: [Side], side: Side) -> (Tally, Side) {
  proved require @grid.is_block(block) and block.has(side)
  claim if succeeds {
    @grid.is_tally_of(result.0, block, side) and @grid.has_side(result.1)
  }

  match side {
    :span(span) => {
      histogram = @histogram_across(block, span.column)
      tally = @grid.tally(histogram, span)
      proof true_tally(@grid, histogram, tally, block, span)
      (tally, :span(@grid.with_soft_edges(histogram, span)))
    }
    :subset(subset) => (@tally_across(block, subset), side)
  }
}

fn Search.check(edit self, take find: Find) -> Find? {
  proved require find.is_on(@grid) and find.is_true_to(@grid)
  claim if succeeds and result is some(same) { @is_sound(same) and same.block == (old find).block }

  standard = @standard.for_group(find.size(), find.complete)
  if not find.tallies.all(tally => standard.accepts(tally)) { return none }
  if @do_labels_earn_places(find.block) and not @has_only_ungrouped_labels(find.block) {
    find
  } else {
    none
  }
}

// Labels were picked before the last of the other sides had moved, so this has the last word.
fn Search.do_labels_earn_places(edit self, block: [Side]) -> Bool {
  proved require @grid.is_block(block)

  for subset in subsets_of(block) {
    census = @census_across(block, subset.column)
    earners = Subset(subset.column, census.earners(1.0, @standard.min_label_surprise))
    if not subset.bins.all(bin => earners.has(bin)) { return false }
  }

  true
}
