// Divides one column into bins.
//
// A bin is limited both in how many values it holds and in how wide it is. So a crowded stretch
// gets narrow bins, an outlier can't squeeze the other values into one bin, and values that are
// far apart don't share one.

must not panic

import ./ratings { Ratings }
import ./rounding { half_distance, roundest }

pub data Bin {
  // Round numbers that enclose this bin's values and no others.
  low: F64,
  high: F64,
  least: F64,
  greatest: F64,
  // False for the first bin, and for one that follows an empty stretch.
  touches_previous: Bool,
  is_between_ratings: Bool,  // Such a bin doesn't keep those on either side of it apart.
}

pub type Scale { pub readonly bins: List<Bin>, usual: Spread }
  claim @bins.size == 0 or not @bins[0].touches_previous

// Returns the width of some bins, from 0 to 1, as a share of the column's usual spread when that's
// stretched to reach them.
pub fn Scale.width(self, first: Size, last: Size) -> F64 {
  require first <= last < @bins.size

  if @usual.half_length() == 0.0 { return 0.0 }
  @usual.stretched_share(@bins[first].least, @bins[last].greatest)
}

// Divides some finite values into bins, in ascending order. Equal values always share a bin.
// Otherwise a bin has at most one part in `parts` of the values, and of their spread.
pub fn divide(take values: List<F64>, parts: Int) -> Scale {
  require parts >= 1
  proved require every value in values { is_finite(value) }
  claim result.bins.size <= (old values).size
  claim are_ascending(result.bins)
  claim every value in old values { is_placed(value, result.bins) }

  if values.is_empty() {
    return Scale { bins: [], usual: Spread { low: 0.0, high: 0.0 } }
  }

  values.sort()
  ruler = Ruler.new(values, parts)
  capacity = values.size.ceil_div(parts)
  var bins = List<Bin>(), from = 0
  while from < values.size {
    decreases values.size - from
    invariant bins.size <= from <= values.size and (bins.size == 0) == (from == 0)
    invariant from == 0 or from == values.size or bins[bins.size - 1].high < values[from]
    invariant from == 0 or values[from - 1] <= bins[bins.size - 1].high
    invariant from == 0 or (bins[0].low <= values[0] and not bins[0].touches_previous)
    invariant every value in values { has_one_side(value, bins) }

    to = end_of_ties(values, from + first_bin_size(values[from..], capacity, ruler))
    bins.push(bin_of(values, from, to, ruler))
    from = to
  }

  Scale { bins, usual: ruler.usual }
}

// Returns how many of the sorted values go in the next bin, unless more of them equal its last.
fn first_bin_size(values: [F64], capacity: Int, ruler: Ruler) -> Int {
  require values.size >= 1, capacity >= 1
  claim 1 <= result <= values.size

  (first, rest) = (values[0], values[1..])
  room =
    1 + rest.first_items(capacity - 1).partition_point(value => not ruler.are_far(first, value))
  if room == values.size { return room }
  if ruler.are_far(values[room - 1], values[room]) { return room }

  // Give up as much as a third of the room, to end at a round number.
  kept = values[(room - 1) * 2 / 3]
  next = values[room]
  cut = if kept < next { roundest(step_up(kept, next), next) } else { next }
  1 + rest.partition_point(value => value < cut)
}

// Moves the end of a bin past the values that equal its last.
fn end_of_ties(values: [F64], end: Int) -> Int {
  require 1 <= end <= values.size
  claim end <= result <= values.size
  claim result == values.size or values[result - 1] != values[result]

  end + values[end..].partition_point(value => value == values[end - 1])
}

fn bin_of(values: [F64], from: Size, to: Size, ruler: Ruler) -> Bin {
  require from < to <= values.size
  proved require every value in values { is_finite(value) }
  proved require from == 0 or values[from - 1] < values[from]
  proved require to == values.size or values[to - 1] < values[to]
  claim result.low <= values[from] and (from == 0 or values[from - 1] < result.low)
  claim values[to - 1] <= result.high and (to == values.size or result.high < values[to])
  claim if result.touches_previous { from > 0 }

  least = values[from]
  greatest = values[to - 1]

  // An edge may move out by half a bin's width to be round, but never as far as another value. A
  // value that's repeated is left as it is, since it's probably a step on some scale.
  is_step = least == greatest and to - from > 1
  half_width = max(half_distance(least, greatest), ruler.usual.half_length() / F64(ruler.parts))
  slack = if is_step { 0.0 } else { half_width }
  floor = if from == 0 { -F64.max_value() } else { step_up(values[from - 1], least) }
  ceiling = if to == values.size { F64.max_value() } else { step_down(values[to], greatest) }
  (below, above) = (least - slack, greatest + slack)
  Bin {
    low: roundest(if floor < below <= least { below } else { floor }, least),
    high: roundest(greatest, if greatest <= above < ceiling { above } else { ceiling }),
    least,
    greatest,
    touches_previous: from > 0 and ruler.are_neighbors(values[from - 1], least),
    is_between_ratings: ruler.ratings is some(ratings) and ratings.are_between(least, greatest),
  }
}

// Judges distances within a column.
type Ruler {
  parts: Int,
  whole: Spread,
  usual: Spread,  // This leaves out the lowest and highest 1% of the values.
  ratings: Ratings?,
  // Half a step of the ratings, or else of the smallest distance between two different values.
  half_step: F64,
}

fn Ruler.new(values: [F64], parts: Int) -> Ruler {
  require values.size >= 1, parts >= 1

  var half_step = F64.infinity()
  for i in 1..values.size {
    if values[i - 1] < values[i] {
      half_step = min(half_step, half_distance(values[i - 1], values[i]))
    }
  }

  // A rating has at least a tenth of what a bin can hold.
  ratings = Ratings.of(values, max(values.size / parts / 10, 2))
  if ratings is some(scale) { half_step = scale.half_step }

  last = values.size - 1
  tail = values.size / 100
  whole = Spread { low: values[0], high: values[last] }
  usual = Spread { low: values[tail], high: values[last - tail] }
  Ruler { parts, whole, usual, ratings, half_step }
}

// Whether two values are too far apart to share a bin. The last test is for the tails, where one
// wild outlier makes any other distance a small share of the whole.
fn Ruler.are_far(self, low: F64, high: F64) -> Bool {
  max(@usual.share(low, high), @whole.share(low, high)) > 1.0 / F64(@parts)
    or @usual.stretched_share(low, high) > 0.5
}

// Values on a coarse scale, such as ratings from 1 to 5, are neighbors if they're one step apart.
fn Ruler.are_neighbors(self, low: F64, high: F64) -> Bool {
  not @are_far(low, high) or half_distance(low, high) < 1.5 * @half_step
}

type Spread { low: F64, high: F64 }

fn Spread.half_length(self) -> F64 { half_distance(@low, @high) }

// Returns how much of the spread lies between two values, from 0 to 1.
fn Spread.share(self, low: F64, high: F64) -> F64 {
  if @half_length() == 0.0 { return 0.0 }
  half_distance(low.clamp(@low, @high), high.clamp(@low, @high)) / @half_length()
}

// The same, once the spread has been stretched to reach both values.
fn Spread.stretched_share(self, low: F64, high: F64) -> F64 {
  length = half_distance(min(@low, low), max(@high, high))
  if length == 0.0 { 0.0 } else { half_distance(low, high) / length }
}

fn step_up(number: F64, limit: F64) -> F64 {
  claim if number < limit { number < result <= limit }

  number.nextafter(limit)
}

fn step_down(number: F64, limit: F64) -> F64 {
  claim if limit < number { limit <= result < number }

  number.nextafter(limit)
}

// The claims are written in these terms.

pub spec fn is_finite(value: F64) -> Bool { F64.min_value() <= value <= F64.max_value() }

pub spec fn are_ascending(bins: [Bin]) -> Bool {
  every j in 0..bins.size {
    every i in 0..=j { bins[i].high <= bins[j].high }
  }
}

// Whether a value is within the bins' edges, and on the same side of both edges wherever two bins
// meet. So it's in exactly one bin.
pub spec fn is_placed(value: F64, bins: [Bin]) -> Bool {
  bins.size > 0 and bins[0].low <= value <= bins[bins.size - 1].high and has_one_side(value, bins)
}

spec fn has_one_side(value: F64, bins: [Bin]) -> Bool {
  every i in 1..bins.size { (bins[i - 1].high < value) == (bins[i].low <= value) }
}
