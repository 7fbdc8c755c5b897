// One column of the grid: the bin of each record, and the records of each bin.

must not panic

part proofs/column

import ./bins { Bin, Scale, are_ascending, divide, is_finite, is_placed }
import ./categories { are_listed, is_position, position_among }
import ./description { Label }
import ./independence { Count, max_records }
import ./labels { min_label_members }
import ./proofs/lists { are_rows, count_rows, is_among }

// A column of numbers has no labels, and a column of categories has an empty scale.
pub type Column {
  pub readonly name: Text,
  pub readonly scale: Scale,
  // Each label that some record has is a bin. They're in the order of their texts, so nothing after
  // this can depend on how they were listed.
  pub readonly labels: List<Label>,
  pub readonly choices: Size,  // How many of those have enough records to be in a set.
  pub readonly bin_count: Count,
  pub readonly bin_at: List<u32>,  // For each record. A missing value is one past the last bin.
  rows: List<Size>,  // The records that have a value here, in the order of their bins.
  starts: List<Size>,  // Where each bin starts among those rows, and then where the last one ends.
}
  claim @scale.bins.size == 0 or @labels.size == 0
  claim @bin_count == @scale.bins.size + @labels.size
  claim @bin_count <= @bin_at.size <= max_records
  claim every bin in @bin_at { bin <= @bin_count }
  claim is_index(@rows, @starts, @bin_at, @bin_count)

// A NaN is a missing value.
pub fn Column.new(name: Str, values: [F64], parts: Int) -> Column {
  require parts >= 1, values.size <= max_records
  proved require every value in values { value.is_nan() or is_finite(value) }
  claim result.name == name and result.bin_at.size == values.size and result.labels.size == 0
  claim every row, value in values { is_bin_of(value, result.bin_at[row], result.scale.bins) }

  present = values.filter(value => not value.is_nan())
  scale = divide(present, parts)
  bin_at = bins_of(values, scale.bins)
  (rows, starts) = index_by_bin(bin_at, scale.bins.size)
  Column { name, scale, labels: [], choices: 0, bin_count: scale.bins.size, bin_at, rows, starts }
}

// Each value is the position of one of the texts, or else NaN.
pub fn Column.of_labels(name: Str, values: [F64], texts: [Text]) -> Column {
  require values.size <= max_records
  proved require every value in values { value.is_nan() or is_position(value, texts) }
  claim result.name == name and result.bin_at.size == values.size and result.scale.bins.size == 0
  claim are_listed(result.labels, texts)
  claim every row, value in values { is_label_of(value, result.bin_at[row], result.labels) }

  positions = values.map(value => position_among(texts, value))
  labels = labels_at(positions, texts)
  bin_at = bins_among(positions, labels)
  (rows, starts) = index_by_bin(bin_at, labels.size)
  choices = List
    .filled_by(labels.size, bin => starts[bin + 1] - starts[bin])
    .count(size => size >= min_label_members)
  Column {
    name,
    scale: divide([], 1),
    labels,
    choices,
    bin_count: labels.size,
    bin_at,
    rows,
    starts,
  }
}

// Returns the labels that are at any of these positions, in the order of their texts.
fn labels_at(positions: [Size?], texts: [Text]) -> List<Label> {
  proved require every each in positions {
    if each is some(position) { position < texts.size }
  }

  claim result.size <= positions.size and are_listed(result, texts)
  claim result.all_distinct(label => label.position)
  claim every each in positions {
    if each is some(position) {
      any label in result { label.position == position }
    }
  }

  var seen = Set<Size>(), labels = List<Label>()
  for each in positions {
    if each is some(position) and seen.add(position) {
      labels.push(Label { position, text: texts[position] })
    }
  }

  labels.sorted_by(label => label.text[..])
}

fn bins_among(positions: [Size?], labels: [Label]) -> List<u32> {
  require labels.size <= max_records
  proved require every each in positions {
    if each is some(position) {
      any label in labels { label.position == position }
    }
  }

  claim result.size == positions.size
  claim every row, each in positions {
    if each is some(position) {
      result[row] < labels.size and labels[result[row]].position == position
    } else {
      result[row] == labels.size
    }
  }

  var bins = Map<Size, u32>()
  for at, label in labels {
    invariant every position, bin in bins { bin < labels.size and labels[bin].position == position }

    bins[label.position] = u32(at)
  }

  positions.map(each => {
    position = each else return u32(labels.size)
    bins.get(position) else panic("each position has a label")
  })
}

fn bins_of(values: [F64], bins: [Bin]) -> List<u32> {
  require bins.size <= max_records
  proved require are_ascending(bins)
  proved require every value in values { value.is_nan() or is_placed(value, bins) }
  claim result.size == values.size
  claim every row, value in values { is_bin_of(value, result[row], bins) }

  values.map(value => bin_of(value, bins))
}

fn bin_of(value: F64, bins: [Bin]) -> u32 {
  require bins.size <= max_records
  claim if are_ascending(bins) and (value.is_nan() or is_placed(value, bins)) {
    is_bin_of(value, result, bins)
  }

  u32(if value.is_nan() { bins.size } else { bins.partition_point(bin => bin.high < value) })
}

fn index_by_bin(bin_at: [u32], bin_count: Size) -> (List<Size>, List<Size>) {
  claim is_index(result.0, result.1, bin_at, bin_count)

  var rows = List<Size>(), starts: List<Size> = [0]
  for bin, in_bin in rows_by_bin(bin_at, bin_count) {
    invariant is_index(rows, starts, bin_at, bin)

    spec (rows_before, starts_before) = (rows, starts)
    rows.extend(in_bin)
    starts.push(rows.size)
    proof one_more_bin(rows_before, starts_before, in_bin, bin_at, bin, rows, starts)
  }

  (rows, starts)
}

fn rows_by_bin(bin_at: [u32], bin_count: Size) -> List<List<Size>> {
  claim result.size == bin_count
  claim every bin, rows in result { are_rows_of_bin(rows, bin, bin_at, bin_at.size) }

  var by_bin = List.filled(bin_count, List<Size>())
  for row, own in bin_at {
    if own < bin_count { by_bin[own].push(row) }
  }

  by_bin
}

// How many records have a value here.
pub fn Column.population(self) -> Count {
  claim result == count_below(@bin_at, @bin_count)

  @rows.size
}

// Returns the first and last bins of the values from one rank to another, counting from 0.
pub fn Column.bins_between(self, low: Size, high: Size) -> (Size, Size) {
  require low <= high < @population()
  claim result.0 <= result.1 < @bin_count

  (first, last) = (@bin_at[@rows[low]], @bin_at[@rows[high]])
  prove high < @starts[last + 1]
  (first, last)
}

// Returns the records in the bins from `first` to `last`.
pub fn Column.rows_in(self, first: Size, last: Size) -> [Size] {
  require first <= last < @bin_count
  claim result.size == count_below(@bin_at, last + 1) - count_below(@bin_at, first)
  claim are_rows(result, @bin_at.size)
  claim every row in 0..@bin_at.size { is_among(row, result) == (first <= @bin_at[row] <= last) }

  @rows[@starts[first]..@starts[last + 1]]
}

// Returns the records in any of some bins.
pub fn Column.rows_among(self, bins: [Size]) -> List<Size> {
  proved require bins.all_distinct(bin => bin) and every bin in bins { bin < @bin_count }
  claim are_rows(result, @bin_at.size)
  claim every row in 0..@bin_at.size { is_among(row, result) == is_among(@bin_at[row], bins) }

  var rows = List<Size>()
  for bin in bins { rows.extend(@rows_in(bin, bin)) }
  rows
}

pub fn Column.count_among(self, bins: [Size]) -> Count {
  proved require bins.all_distinct(bin => bin) and every bin in bins { bin < @bin_count }
  claim result == range_list(0, @bin_at.size).count(row => is_among(bin_in(@bin_at, row), bins))

  var count = 0
  for at, bin in bins {
    invariant count
      == range_list(0, @bin_at.size).count(row => is_among(bin_in(@bin_at, row), bins[..at]))

    count += @rows_in(bin, bin).size
  }

  count
}

// The claims are written in these terms.

// Whether a value is at or above the low edge of just the bins up to its own, and at or below the
// high edge of just those from its own on. A missing value's bin is one past the last.
pub spec fn is_bin_of(value: F64, own: Int, bins: [Bin]) -> Bool {
  if value.is_nan() { return own == bins.size }
  own < bins.size and every at, bin in bins {
    (bin.low <= value) == (at <= own) and (value <= bin.high) == (own <= at)
  }
}

// Whether a value is the position of its own bin's label, and of no other.
pub spec fn is_label_of(value: F64, own: Int, labels: [Label]) -> Bool {
  if value.is_nan() { return own == labels.size }
  own < labels.size and every at, label in labels { (value == F64(label.position)) == (at == own) }
}

pub spec fn bin_in(bin_at: [u32], row: Int) -> Int {
  if 0 <= row < bin_at.size { bin_at[row] } else { 0 }
}

// Counts the records in the bins before this one.
pub spec fn count_below(bin_at: [u32], bin: Int) -> Int {
  range_list(0, bin_at.size).count(row => bin_in(bin_at, row) < bin)
}

// Whether `rows` and `starts` list the records of this many bins.
spec fn is_index(rows: [Size], starts: [Size], bin_at: [u32], bin_count: Int) -> Bool {
  starts.size == bin_count + 1
    and bin_count >= 0
    and starts[bin_count] == rows.size
    and (every bin, start in starts { start == count_below(bin_at, bin) })
    and (every j in 0..starts.size {
      every i in 0..=j { starts[i] <= starts[j] }
    })
    and are_rows(rows, bin_at.size)
    and (every row in 0..bin_at.size { is_among(row, rows) == (bin_at[row] < bin_count) })
    and every at, row in rows {
      every bin, start in starts { (at < start) == (bin_in(bin_at, row) < bin) }
    }
}

// Whether these are the records of one bin, among the first `count`.
spec fn are_rows_of_bin(rows: [Size], bin: Int, bin_at: [u32], count: Int) -> Bool {
  are_rows(rows, count)
    and every row in 0..count { is_among(row, rows) == (bin_in(bin_at, row) == bin) }
}
