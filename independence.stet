// Decides whether a group is denser in one column than independence would predict.

must not panic

// The test multiplies two counts of records, and their product has to fit in an Int.
pub const max_records = 3_000_000_000

pub type Count = Int where 0 <= it <= max_records

// Counts only the records that have a value in the column. Otherwise two columns that tend to be
// missing together would look as if their values were related.
pub data Tally {
  population: Count,
  in_range: Count,    // Those that satisfy this column's range.
  candidates: Count,  // Those that satisfy the group's other ranges.
  members: Count,     // Those that satisfy both.
} where members <= min(in_range, candidates) and max(in_range, candidates) <= population

// Returns the tally as it would be if this many of its members had never existed.
pub fn Tally.without_members(self, count: Int) -> Tally {
  require 0 <= count <= @members

  Tally {
    population: @population - count,
    in_range: @in_range - count,
    candidates: @candidates - count,
    members: @members - count,
  }
}

// What a column has to show to belong in a group.
pub data Standard {
  min_members: Int,
  min_density: F64,
  min_surprise: F64,
  min_label_surprise: F64 = 0.0,  // What each label has to show to belong in a set.
}

pub fn Standard.accepts(self, tally: Tally) -> Bool {
  tally.members >= @min_members
    and tally.is_dense(@min_density)
    and tally.surprise() >= @min_surprise
}

// A large group can't be much denser than predicted, since it makes the prediction itself. So its
// margin shrinks with the share of the records that it leaves out. `complete` counts those that
// have values in all of its columns.
pub fn Standard.for_group(self, members: Count, complete: Count) -> Standard {
  claim result.min_members == @min_members
  claim identical(result.min_density, least_density(@min_density, members, complete))

  if not is_large(members, complete) { return self }
  left_out = F64(complete - members) / F64(complete)
  Standard { ..self, min_density: 1.0 + (@min_density - 1.0) * left_out }
}

// A group that left out no records would have no margin at all.
pub fn is_large(members: Count, complete: Count) -> Bool { members < complete < members * 3 }

// A second look is at fewer records, and isn't one of a search's many tries. So half the evidence
// will do.
pub fn Standard.for_second_look(self) -> Standard {
  Standard { ..self, min_surprise: @min_surprise / 2.0 }
}

// Whether a side still stands out, in a tally that has the records of other groups set aside.
pub fn Standard.accepts_among_rest(self, tally: Tally) -> Bool {
  tally.stands_out(@min_density) and tally.surprise() >= @for_second_look().min_surprise
}

// Whether there are `min_density` times the members that independence predicts.
pub fn Tally.is_dense(self, min_density: F64) -> Bool {
  is_denser(@members * @population, @candidates * @in_range, min_density)
}

// Whether candidates are `min_density` times as common inside the range as outside it. Unlike
// `is_dense`, this doesn't get harder as the range comes to hold more of the population.
pub fn Tally.stands_out(self, min_density: F64) -> Bool { @outdoes_rest(self, min_density) }

// Whether the records that aren't members would have predicted how many are, give or take a factor
// of two. With only a few in neither range, that would be luck.
pub fn Tally.is_foretold(self) -> Bool {
  (only_in_range, only_candidates) = (@in_range - @members, @candidates - @members)
  neither = @population - @in_range - only_candidates
  (observed, predicted) = (F64(@members) * F64(neither), F64(only_in_range * only_candidates))
  neither >= 10 and observed < 2.0 * predicted and predicted < 2.0 * observed
}

pub fn Tally.has_over_a_third(self) -> Bool { @members * 3 > @candidates }

// Returns how many more members there are than a share of the prediction.
pub fn Tally.excess(self, share: F64) -> F64 {
  F64(@members) - share * F64(@candidates * @in_range) / F64(@population)
}

// Whether candidates are `density` times as common in this range as outside another one.
pub fn Tally.outdoes_rest(self, other: Tally, density: F64) -> Bool {
  observed = @members * (other.population - other.in_range)
  is_denser(observed, (other.candidates - other.members) * @in_range, density)
}

// Callers multiply both sides by their denominators, which keeps them whole. It divides as a
// group's `density` does, since multiplying by `min_density` would round differently.
pub fn is_denser(observed: Int, predicted: Int, min_density: F64) -> Bool {
  observed > predicted and F64(observed) / F64(predicted) >= min_density
}

// Returns -ln of the chance of at least this many members, if the column's values were shuffled
// among the records. That's Fisher's exact test, except that the chance is slightly overstated.
pub fn Tally.surprise(self) -> F64 {
  if not @is_dense(1.0) { return 0.0 }
  surprise_of(F64(@population), F64(@in_range), F64(@candidates), F64(@members))
}

// The same, for the four counts of a tally that has more members than predicted.
pub fn surprise_of(population: F64, in_range: F64, candidates: F64, members: F64) -> F64 {
  outside = population - in_range
  misses = candidates - members
  ln_exactly =
    ln_choose(in_range, members) + ln_choose(outside, misses) - ln_choose(population, candidates)

  // Each larger count is at most this many times as likely as the one before it.
  ratio = (in_range - members) * misses / ((members + 1.0) * (outside - misses + 1.0))
  max((1.0 - ratio).ln() - ln_exactly, 0.0)
}

pub fn ln_choose(n: F64, k: F64) -> F64 { ln_factorial(n) - ln_factorial(k) - ln_factorial(n - k) }
fn ln_factorial(n: F64) -> F64 { (n + 1.0).ln_gamma() }

// The claims are written in these terms, which share nothing with the code above.

// Rule 3 of NOTES.md, for a group that has this many of the records with values in all its columns.
pub spec fn least_density(min_density: F64, members: Int, complete: Int) -> F64 {
  if 3 * members <= complete or members >= complete { return min_density }
  1.0 + (min_density - 1.0) * (as_float(complete - members) / as_float(complete))
}

// No claim holds of a count that's too large for the code.
pub spec fn as_float(count: Int) -> F64 {
  if 0 <= count <= Int.max_value() { F64(count) } else { F64.nan() }
}
