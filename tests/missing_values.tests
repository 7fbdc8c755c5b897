// A record that lacks a value isn't a member, and doesn't hide a group or make two of one.

import random
import ../samples { Sample }
import ./checks {
  any_recovers, groups_in, hardly_ever, on_columns, only_group, outline, planted_in, roughly,
}
import ./tables { three_regions }

test "a group with missing values is reported once, without the records that lack them" {
  var sample = Sample.noise(3000, 8, each(1..=3))
  sample.plant(0, 400, [(1, 20.0), (2, 70.0), (3, 45.0), (4, 5.0)])
  for row, edit record in sample.records {
    if row % 10 < 4 {
      record[row % 10 + 1] = if row % 20 < 10 { none } else { F64.nan() }
    }
  }

  found = only_group(sample)
  expect found.columns == ["c1", "c2", "c3", "c4"] and found.members.size >= 220
  expect found.members.all(row => row % 10 >= 4)
}

test "a missing value never fits a set" {
  var sample = three_regions()
  missing = each(none, some(F64.nan()))
  for row in 0..3000 by 10 { sample.records[row][0] = missing }
  found = only_group(sample)
  expect outline(found) == `c0 in {"c", "j", "p"}, c1, c2`
  expect found.members.all(row => row % 10 != 0) and found.members.size == 272
  expect planted_in(found, 0, 300) == 270
}

test "a column that few records have doesn't hide a group in the others" {
  var sample = Sample.noise(3000, 8)
  sparse = each(0, 7)
  sample.plant(0, 600, [(3, 20.0), (4, 70.0), (sparse, 40.0)])
  sample.fill(60, 2760, sparse, (edit _rng) => none)
  expect any_recovers(on_columns(groups_in(sample), ["c3", "c4"]), 0, 600, roughly)
}

test "soft edges and missing values don't make two groups of one" (seed: u32) {
  var rng = random.new(Int(seed) + 1)
  var sample = Sample.noise(2000, rng.between(3, 8), seed)
  (size, has_long_tails) = (rng.between(300, 600), rng.chance(0.5))
  lacking = 0.3 * rng.float() / F64(sample.names.size)
  for column in 0..sample.names.size {
    (center, deviation) = (20.0 + 60.0 * rng.float(), 1.0 + 2.0 * rng.float())
    sample.fill(0, size, column, (edit values) => {
      center + deviation * values.normal() * if has_long_tails { values.normal() } else { 1.0 }
    })

    for edit record in sample.records {
      if rng.chance(lacking) { record[column] = none }
    }
  }

  groups = groups_in(sample, hardly_ever)
  expect groups.map(found => found.columns) == [sample.names]
}

// A narrower group may stand for this one if it has half of it, less a few at the edges, and the
// rest lack a value. Only a few dozen records may be left out for any other reason.
test "a group isn't lost, whatever its records have or lack in other columns" (seed: u32) {
  var rng = random.new(Int(seed) + 1)
  var sample = Sample.noise(1500, rng.between(3, 10), seed)
  var columns = List.filled_by(sample.names.size, column => Size(column))
  rng.shuffle(edit columns)
  size = rng.between(200, 400)
  sample.plant(0, size, columns[..2].map(column => (column, 100.0 * rng.float())))
  for column in columns[2..] {
    (center, gathered) = (100.0 * rng.float(), rng.float().sqrt())
    sample.fill(0, size, column, (edit values) => {
      if values.chance(gathered) { center + values.normal() } else { 100.0 * values.float() }
    })

    lacking = if rng.chance(0.5) { rng.float() } else { 0.0 }
    for edit record in sample.records {
      if rng.chance(lacking) { record[column] = none }
    }
  }

  groups = groups_in(sample)
  reported = Set.of(groups.flat_map(found => found.members.filter(row => row < size)))
  expect reported.size * 100 >= size * 45

  used = groups.flat_map(found => found.description.alternatives[0].map(range => range.column))
  left_out = List.filled_by(size, row => Size(row)).filter(row => not reported.has(row))
  expect left_out.count(row => used.all(column => sample.records[row][column] is not none)) <= 65
}
