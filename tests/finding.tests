// Records that agree on a few columns of numbers are found, on any scale.

import random
import ../samples { Sample, table_of }
import ../subspace { Options }
import ./checks {
  Bar, any_recovers, groups_in, hardly_ever, mostly, on_columns, only_group, printed, recovers,
  roughly,
}

test "finds records that agree on two columns" {
  var sample = Sample.noise(1000, 10)
  sample.plant(0, 100, [(2, 30.0), (7, 80.0)])
  found = only_group(sample)
  expect found.columns == ["c2", "c7"] and recovers(found, 0, 100, roughly)
}

test "finds records that agree on three columns of forty" {
  var sample = Sample.noise(2000, 40, each(1..=3))
  sample.plant(0, 100, [(4, 30.0), (17, 80.0), (33, 55.0)])
  found = only_group(sample)
  expect found.columns == ["c4", "c17", "c33"] and recovers(found, 0, 100, roughly)
}

test "a group of many columns doesn't need a visit to each subset of them" {
  var sample = Sample.noise(1000, 24)
  sample.plant(0, 200, List.filled_by(20, column => (column, 10.0 + 4.0 * F64(column))))
  found = only_group(sample, Options { max_steps: 100_000_000 })
  expect found.columns == sample.names[..20] and recovers(found, 0, 200, roughly)
}

test "records that agree closely on a few columns are found, wherever they are" (seed: u32) {
  var rng = random.new(Int(seed) + 1)
  var sample = Sample.noise(rng.between(300, 800), rng.between(3, 12), seed)
  var columns = List.filled_by(sample.names.size, column => Size(column))
  rng.shuffle(edit columns)

  // A second group, if there are columns to spare, shares a tenth of the first one's records.
  var planted = List<(List<Text>, Int, Int)>(), from = 0
  while columns.size >= 2 and planted.size < 2 {
    own = columns.split_off(columns.size - rng.between(2, min(columns.size, 5))).sorted()
    size = rng.between(80, sample.records.size / 3)
    centers = own.map(column => (column, 100.0 * rng.float()))
    sample.plant(from, from + size, centers, 0.1 + 0.9 * rng.float())
    planted.push((own.map(column => sample.names[column]), from, from + size))
    from += size * 9 / 10
  }

  groups = groups_in(sample, hardly_ever)
  expect groups.size == planted.size
  for (names, first, end) in planted {
    expect any_recovers(on_columns(groups, names), first, end, mostly)
  }
}

test "finds a group among flags and ratings" {
  var sample = Sample.noise(3000, 8)
  for column in 0..8 {
    sample.fill(0, 3000, column, (edit rng) => F64(rng.below(if column < 4 { 2 } else { 5 })))
  }

  sample.plant(0, 400, [(0, 1.0), (5, 4.0), (7, 2.0)], 0.0)
  expect groups_in(sample).map(found => "{found.description}") == ["c0 = 1 and c5 = 4 and c7 = 2"]
}

test "one value between two ratings doesn't break up a group" {
  var sample = Sample.noise(5000, 5)
  for column in 0..5 {
    sample.fill(0, 5000, column, (edit rng) => F64(rng.between(1, 20)))
  }

  for column in 0..3 {
    sample.fill(0, 500, column, (edit rng) => F64(rng.between(8, 10)))
  }

  // It's beside the group's ranges, or within them.
  sample.records[4999] = List.filled(5, some(each(15.5, 8.5)))
  expect groups_in(sample).map(found => "{found.description}")
    == ["8 <= c0 <= 10 and 8 <= c1 <= 10 and 8 <= c2 <= 10"]
}

test "a group is found whole on any coarse scale, despite values between its steps" (seed: u32) {
  var rng = random.new(Int(seed) + 1)
  var sample = Sample.noise(3000, 4, seed)
  for column in 0..4 {
    (levels, step) = (rng.between(10, 20), [1.0, 0.1, 0.25, 5.0][rng.below(4)])
    sample.fill(0, 3000, column, (edit values) => step * F64(values.below(levels)))
    lowest = rng.below(levels - 2)
    if column < 3 {
      sample.fill(0, 400, column, (edit values) => step * F64(lowest + values.below(3)))
    }

    // Either gaps were filled in with one value, or a few records are off the scale.
    from = 400 + 600 * column
    filler = step * (F64(rng.below(levels - 1)) + 0.05 + 0.9 * rng.float())
    if rng.chance(0.5) {
      sample.fill(from, from + rng.between(1, 300), column, (edit _values) => filler)
    } else {
      top = step * F64(levels - 1)
      sample.fill(from, from + rng.between(1, 30), column, (edit values) => top * values.float())
    }
  }

  // With ten steps, a pair of the group's columns is only about 1.4 times as dense as predicted.
  options = Options { ..hardly_ever, min_density: 1.25 }
  groups = groups_in(sample, options)
  expect any_recovers(on_columns(groups, ["c0", "c1", "c2"]), 0, 400, Bar { share: 100 })
}

test "finds a group among skewed columns with wild outliers" {
  var sample = Sample.noise(3000, 8, each(1..=3))
  for column in 0..8 {
    sample.fill(0, 3000, column, (edit rng) => {
      if rng.chance(0.005) { 1e9 } else { (2.0 * rng.normal()).exp() }
    })
  }

  sample.plant(0, 150, [(0, 1.0), (6, 40.0), (7, 0.1)], 0.01)
  found = only_group(sample)
  expect found.columns == ["c0", "c6", "c7"] and recovers(found, 0, 150, roughly)
}

test "finds a small group that's far beyond all the other records" {
  var sample = Sample.noise(10_000, 4)
  sample.plant(0, 10_000, List.filled_by(4, column => (column, 0.0)))
  sample.plant(0, 90, [(0, 100.0), (1, 100.0), (2, 100.0)])
  if each(false, true) { sample.records[9999] = List.filled(4, some(99_999.0)) }
  found = only_group(sample)
  expect found.columns == ["c0", "c1", "c2"] and recovers(found, 0, 90, roughly)
}

test "a group is found however far it is from the rest, whatever its share" (seed: u32) {
  var rng = random.new(Int(seed) + 1)
  var sample = Sample.noise(8000, 3, seed)
  size = rng.between(40, 120)
  for column in 0..2 {
    distance = (if rng.chance(0.5) { 1.0 } else { -1.0 }) * 10.0.pow(2.5 + 4.0 * rng.float())
    sample.plant(0, size, [(column, distance)], distance.abs() * 0.02 * rng.float())
    if rng.chance(0.5) { sample.records[size + column][column] = distance * 1000.0 }
  }

  groups = groups_in(sample, hardly_ever)
  expect any_recovers(on_columns(groups, ["c0", "c1"]), 0, size, mostly)
}

test "the printed ranges pick out exactly the members" {
  var sample = Sample.noise(2000, 5)
  sample.plant(0, 200, [(1, -0.000031), (3, 0.000072)], 0.000001)
  found = only_group(sample)
  var rows = List.filled_by(2000, row => row)
  for clause in "{found.description}".split_text(" and ") {
    [low_text, name, high_text] = clause.split_text(" <= ").list() else panic("it's a range")
    column = sample.names.find(name) else panic("it names a column")
    low = low_text.to_float() else panic("it starts with a number")
    high = high_text.to_float() else panic("it ends with a number")
    rows.retain(row => sample.records[row][column] is some(value) and low <= value <= high)
  }

  expect rows == found.members and recovers(found, 0, 200, roughly)
}

// The first 300 records agree on c1 and c2. Column c0 is always 7, and c9 is always missing.
fn with_idle_columns() -> Sample {
  var sample = table_of(3000, (row, column, x) => match column {
    0 => 7
    1 if row < 300 => 20 + x % 10
    2 if row < 300 => 50 + x % 10
    else => none
  })

  for edit record in sample.records { record[9] = none }
  sample
}

test "a column with one value, or with none, joins no group" {
  expect printed(groups_in(with_idle_columns()))
    == ["330 records with 20 <= c1 <= 29 and 50 <= c2 <= 59"]
}

// This isn't a rule for every table, since bins have round edges.
test "a group of whole numbers has the same members in other units" {
  var sample = with_idle_columns()
  for edit record in sample.records { record[1] = record[1].map(value => (value - 100.0) / 4.0) }
  found = only_group(sample)
  expect "{found}" == "330 records with -20 <= c1 <= -17.75 and 50 <= c2 <= 59"
  expect found.members == only_group(with_idle_columns()).members
}
