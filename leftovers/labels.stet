// When groups gather in some of a column's labels, all the other labels are more common everywhere
// else than in the whole column. This tells those leftovers from labels that have a group of their
// own. It only works on counts, which survey.stet reads and pays for.

part of labels

// A label outside a group's set has records of some group if it has this many times the candidates
// of a typical label, and this share of what each label of the set has.
const heavy_density = 3.0
const heavy_share = 0.1

// The records that groups gather in one column of categories.
pub type Grouped { rows: BitSet = BitSet.new(), counts: Map<Size, F64> = Map(), total: F64 = 0.0 }

pub fn Grouped.new() -> Grouped { Grouped {} }

pub fn Grouped.is_empty(self) -> Bool { @counts.is_empty() }

pub fn Grouped.has(self, row: Size) -> Bool { @rows.has(row) }

pub fn Grouped.has_labels_besides(self, bins: [Size]) -> Bool {
  bins.count(bin => @counts.has(bin)) < @counts.size
}

// Adds some records that it doesn't have yet. The census is of just those.
pub fn Grouped.add(edit self, rows: [Size], census: Census) {
  for row in rows { @rows.add(row) }
  for bin, share in census.shares { @counts.get_or_insert(bin, 0.0) += share.candidates }
  @total += census.whole.candidates
}

// Returns a census of just some labels, as it would be if the grouped records of all the others had
// never existed. `overlap` is a census of the candidates that are grouped.
pub fn Grouped.set_aside(self, census: Census, overlap: Census, bins: [Size]) -> Census {
  // The heavy labels go whole, or the set would be measured against the rest of its own group.
  heavy = if @has_labels_besides(bins) { census.heavy_besides(bins) } else { [] }
  counted = bins + heavy
  gone = Share {
    candidates: overlap.whole.candidates - overlap.share_of(counted).candidates,
    records: @total - counted.filter_map(bin => @counts.get(bin)).sum(),
  }

  Census {
    column: census.column,
    choices: census.choices,
    whole: census.whole.without(gone).without(census.share_of(heavy)),
    shares: Map.of(bins, bin => (bin, census.share_of([bin]))),
  }
}

// Returns the labels outside a set that have far more candidates than a typical one, and not far
// fewer than its own. A label that groups share is like that, though it may earn no place in any.
pub fn Census.heavy_besides(self, bins: [Size]) -> List<Size> {
  claim every bin in result { @shares.has(bin) }

  // Where most labels have no candidates, luck still gives some of them a few.
  typical = @typical_besides(bins) + F64(min_label_members)
  least = max(heavy_density * typical, heavy_share * @share_of(bins).candidates / F64(bins.size))
  @besides(bins).filter(bin => @share_of([bin]).candidates >= least)
}

// Whether some labels could be just those that groups don't have: they're most of the column's, or
// several that have hardly more candidates than the others do.
pub fn Census.is_loose(self, bins: [Size], standard: Standard) -> Bool {
  evenly = @typical_besides(bins) * F64(bins.size)
  bins.size * 2 > @choices
    or (bins.size >= 2 and @share_of(bins).candidates < standard.min_density * evenly)
}

// Returns the median number of candidates of the labels outside a set.
fn Census.typical_besides(self, bins: [Size]) -> F64 {
  counts = @besides(bins).map(bin => @share_of([bin]).candidates).sorted()
  without_any = max(@choices - @shares.size, 0)
  if counts.size <= without_any { 0.0 } else { counts[(counts.size - without_any - 1) / 2] }
}

fn Census.besides(self, bins: [Size]) -> List<Size> {
  claim every bin in result { @shares.has(bin) }

  own = Set.of(bins)
  @shares.keys().filter(bin => not own.has(bin))
}

// Returns those of some labels that are more than left over, given such a census of them.
pub fn Census.standing(self, bins: [Size], has_range: Bool, standard: Standard) -> List<Size> {
  claim every bin in result { bins.has(bin) }

  if @is_gathered(bins, has_range, standard) { return copy bins }

  // A wide set makes the prediction itself, so its labels may only stand out together.
  standouts = Set.of(@crowded(1.0, standard))
  rest = bins.filter(bin => not standouts.has(bin))
  (together, others) = (@share_of(rest), @whole.without(@share_of(bins)))
  are_real = together.outdoes(others, standard.min_density)
    and together.surprise_over(others) >= standard.min_label_surprise + @ln_sets(rest.size)
  kept = bins.filter(bin => are_real or standouts.has(bin))

  // Luck among the remaining records gets no help from those that were set aside.
  if @surprise(kept) >= @least_surprise(kept.size, standard) { kept } else { [] }
}

// Where groups make up the table between them, little is left for a set to stand out from. It's
// then taken for a group if any two of these hold.
fn Census.is_gathered(self, bins: [Size], has_range: Bool, standard: Standard) -> Bool {
  own = @share_of(bins)
  others = Share { candidates: 0.0, records: @whole.records - own.records }
  are_others_too_few = others.records < own.records
    and own.surprise_over(others) < @least_surprise(bins.size, standard)
  is_narrow = bins.size * 2 <= @choices
  has_most_in_range = has_range and own.candidates * 4.0 >= @whole.records * 3.0
  [are_others_too_few, is_narrow, has_most_in_range].count(holds => holds) >= 2
}

// The standard already allows for the choice of one label.
fn Census.least_surprise(self, size: Size, standard: Standard) -> F64 {
  standard.min_surprise + @ln_sets(size) - @ln_sets(1)
}

fn Census.ln_sets(self, size: Size) -> F64 { ln_choose(F64(@choices), F64(size)) }
