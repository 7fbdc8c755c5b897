// Divides one column into bins.
//
// A bin is limited both in how many values it holds and in how wide it is. So a crowded stretch
// gets narrow bins, an outlier can't squeeze the other values into one bin, and values that are
// far apart don't share one.

import ./rounding { roundest }

pub data Bin {
  // Round numbers that enclose this bin's values and no others.
  low: F64,
  high: F64,
  count: Size,
  least: F64,
  greatest: F64,
  // False for the first bin, and for one that follows an empty stretch.
  touches_previous: Bool,
}

pub type Scale { pub readonly bins: List<Bin>, usual: Spread }

// Returns the width of some bins as a share of the column's usual spread, from 0 to 1.
pub fn Scale.width(self, first: Size, last: Size) -> F64 {
  length = @usual.half_length()
  if length == 0.0 { return 0.0 }
  min(half_distance(@bins[first].least, @bins[last].greatest) / length, 1.0)
}

// Divides some finite values into bins, in ascending order. Equal values always share a bin.
// Otherwise a bin has at most one part in `parts` of the values, and of their spread.
pub fn divide(take values: List<F64>, parts: Int) -> Scale {
  require parts >= 1

  if values.is_empty() {
    return Scale { bins: [], usual: Spread { low: 0.0, high: 0.0 } }
  }

  values.sort()
  ruler = Ruler.new(values, parts)
  var bins = List<Bin>(), from = 0
  while from < values.size {
    decreases values.size - from

    count = first_bin_size(values[from..], values.size.ceil_div(parts), ruler)
    bins.push(bin_of(values, from, from + count, ruler))
    from += count
  }

  Scale { bins, usual: ruler.usual }
}

// Returns how many of the sorted values go in the next bin.
fn first_bin_size(values: [F64], capacity: Int, ruler: Ruler) -> Int {
  first = values[0]
  room = values.first_items(capacity).partition_point(value => not ruler.are_far(first, value))
  if room == values.size { return room }
  if ruler.are_far(values[room - 1], values[room]) { return room }

  // Give up as much as a third of the room, to end at a round number.
  kept = values[(room - 1) * 2 / 3]
  next = values[room]
  if next == first { return values.partition_point(value => value == first) }
  cut = if kept == next { next } else { roundest(just_above(kept), next) }
  values.partition_point(value => value < cut)
}

fn bin_of(values: [F64], from: Size, to: Size, ruler: Ruler) -> Bin {
  least = values[from]
  greatest = values[to - 1]

  // An edge may move out by half a bin's width to be round, but never as far as another value. A
  // value that's repeated is left as it is, since it's probably a step on some scale.
  is_step = least == greatest and to - from > 1
  half_width = max(half_distance(least, greatest), ruler.usual.half_length() / F64(ruler.parts))
  slack = if is_step { 0.0 } else { half_width }
  floor = if from == 0 { -F64.max_value() } else { just_above(values[from - 1]) }
  ceiling = if to == values.size { F64.max_value() } else { just_below(values[to]) }
  Bin {
    low: roundest(max(floor, least - slack), least),
    high: roundest(greatest, min(ceiling, greatest + slack)),
    count: to - from,
    least,
    greatest,
    touches_previous: from > 0 and ruler.are_neighbors(values[from - 1], least),
  }
}

// Judges distances within a column.
type Ruler {
  parts: Int,
  whole: Spread,
  usual: Spread,   // This leaves out the lowest and highest 1% of the values.
  half_step: F64,  // Half the smallest distance between two different values.
}

fn Ruler.new(values: [F64], parts: Int) -> Ruler {
  var half_step = F64.infinity()
  for i in 1..values.size {
    if values[i - 1] < values[i] {
      half_step = min(half_step, half_distance(values[i - 1], values[i]))
    }
  }

  last = values.size - 1
  tail = values.size / 100
  whole = Spread { low: values[0], high: values[last] }
  Ruler { parts, whole, usual: Spread { low: values[tail], high: values[last - tail] }, half_step }
}

// Whether two values are too far apart to share a bin.
fn Ruler.are_far(self, low: F64, high: F64) -> Bool {
  max(@usual.share(low, high), @whole.share(low, high)) > 1.0 / F64(@parts)
}

// Values on a coarse scale, such as ratings from 1 to 5, are neighbors if they're one step apart.
fn Ruler.are_neighbors(self, low: F64, high: F64) -> Bool {
  not @are_far(low, high) or half_distance(low, high) < 1.5 * @half_step
}

type Spread { low: F64, high: F64 }

fn Spread.half_length(self) -> F64 { half_distance(@low, @high) }

// Returns how much of the spread lies between two values, from 0 to 1.
fn Spread.share(self, low: F64, high: F64) -> F64 {
  if @half_length() == 0.0 { return 0.0 }
  half_distance(low.clamp(@low, @high), high.clamp(@low, @high)) / @half_length()
}

// The whole distance between two finite numbers can overflow.
fn half_distance(low: F64, high: F64) -> F64 { high / 2.0 - low / 2.0 }

fn just_above(number: F64) -> F64 { number.nextafter(F64.infinity()) }
fn just_below(number: F64) -> F64 { number.nextafter(-F64.infinity()) }
