// A group shows in every pair of its columns, and from many starts. This tells when the search has
// been somewhere already, so that a group is only grown once. Pruning drops the repeats that
// remain.

part of search

// Whether a narrower find leaves out nothing of this one that would meet a standard. A group shows
// in every subset of its columns, and only needs to be grown and reported once.
fn Search.is_shadow(edit self, find: Find, rows: [Size], standard: Standard) -> Bool {
  proved require find.is_on(@grid) and are_rows(rows, @grid.record_count)

  for at in reverse 0..@finds.size {
    @budget.spend(@finds[at].block.size)
    if not @may_replace(@finds[at], find) { continue }
    if @is_echo(find, rows, [@finds[at]], standard) { return true }
  }

  false
}

// Pruning may yet find that a dominant find is only left over, so it doesn't stand for small ones.
fn Search.may_replace(self, narrower: Find, find: Find) -> Bool {
  proved require narrower.is_on(@grid) and find.is_on(@grid)

  narrower.is_narrower_than(find) and (find.is_large() or not narrower.is_dominant(@standard))
}

// Whether a find has half of a pair's members, in a column that's related to one of the pair's. It
// never tried the pair's own columns, which may describe the same records better.
fn Search.has_rival(edit self, pair: Find, rows: [Size]) -> Bool {
  proved require pair.is_on(@grid) and are_rows(rows, @grid.record_count)

  // `is_shadow` has just paid for a look at each find.
  for at in reverse 0..@finds.size {
    if not pair.is_related_to(@finds[at], @grid) or pair.is_apart_from(@finds[at]) { continue }
    if @is_half_in_one(rows, [@finds[at]]) { return true }
  }

  false
}

// Where many columns rise and fall together, their pairs keep picking out the same records.
fn Search.were_grown(edit self, pair: Find, rows: [Size]) -> Bool {
  proved require pair.is_on(@grid) and are_rows(rows, @grid.record_count)

  twins = @twins_of(rows)
  if not is_most(@count_within_any(rows, blocks_of(twins, @grid)), rows.size) { return false }

  // If half of them were grown in this pair's own columns, what counts is what that left out.
  narrower = @finds.filter(find => @may_replace(find, pair))
  if @is_half_in_one(rows, narrower) { return @is_echo(pair, rows, narrower, @hint_standard()) }

  not pair.is_group_without(@count_within_any(rows, reaches_of(twins, @grid)), @hint_standard())
}

// The members that a narrower find leaves out of a pair may only stand out in further columns. So a
// hint of them is reason enough to grow it.
fn Search.hint_standard(self) -> Standard {
  Standard { ..@standard, min_density: 1.0, min_surprise: hint_share * @standard.min_surprise }
}
