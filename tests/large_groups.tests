// Groups that have over a third of a table, and so get a lower margin.

import random
import ../samples { Sample, table_of }
import ../subspace { Options }
import ./checks {
  Bar, any_recovers, closely, columns_of, groups_in, hardly_ever, on_columns, only_group, outline,
  outlines, planted_in, recovers, roughly,
}
import ./tables { Planted, among, at, first_records, lettered, paired, points, table_with }

test "a group that's most of the table is reported whole, with its true density" {
  (count, size, density) = each((1300, 1302, 1.45), (1800, 1800, 1.1))
  sample = table_with(2000, [first_records(count)])
  found = only_group(sample)
  expect first_records(count).is_among([found], size)
  expect (found.density - density).abs() < 0.03
}

test "a group with a set that's most of the table is reported whole, with its true density" {
  sample = large_group(2100, "cj")
  found = only_group(sample)
  expect outline(found) == `c0 in {"c", "j"}, c1` and (found.density - 1.33).abs() < 0.01
  expect recovers(found, 0, 2100, Bar { share: 95, size: 2106 })
}

test "a large group is reported beside a small one that it overlaps" {
  small = Planted { from: 1300, to: 1500, starts: [(5, 10), (6, 70)] }
  groups = groups_in(table_with(2000, [first_records(1400), small]))
  expect groups.size == 2
    and first_records(1400).is_among(groups, 1400)
    and small.is_among(groups, 217)
}

test "a wide group that's just short of min_density is reported whole" {
  wide = Planted { from: 0, to: 800, starts: [(1, 20), (2, 50)] }
  found = only_group(table_with(2000, [wide], width: 25))
  expect wide.is_among([found], 871)
  expect (found.density - 1.47).abs() < 0.02
}

test "most of the table isn't a group if independence predicts it" {
  sample = table_of(2000, (row, column, x) => match column {
    1 if row % 10 < 7 => 20 + x % 10
    2 if row % 100 < 70 => 50 + x % 10
    else => none
  })

  expect groups_in(sample).is_empty()
}

// A point that has the share s of a table of two has the density 1 / s.
test "a group of over a third is reported down to its own margin, and no further" {
  inside = each(46, 60, 90, 110)
  sample = points(inside, 135 - inside)
  limit = 1.0 + 135.0 / F64(inside)
  for (min_density, is_reported) in [(limit - 1e-6, true), (limit + 1e-6, false)] {
    groups = groups_in(sample, Options { min_density })
    expect groups.any(found => found.members.has(0)) == is_reported
  }
}

test "a group's share is of the records that have values in all of its columns" {
  var sample = Sample.noise(5000, 3)
  sample.plant(0, 3500, [(0, 20.0), (1, 70.0)])
  for row, edit record in sample.records {
    if row % 5 != 0 { record[1] = none }
  }

  found = only_group(sample)
  expect planted_in(found, 0, 3500) >= 665 and found.density < 1.5
}

test "a large group that's short of its margin leaves no lumps" {
  var sample = Sample.noise(2000, 5, each(1..=10))
  for column in 0..3 {
    sample.fill(0, 900, column, (edit rng) => 20.0 + 10.0 * rng.float())
  }

  expect groups_in(sample, Options { min_density: 2.6 }).is_empty()
}

// Each column of the large group may lack some values. The small one may lie within it or outside.
test "a group is reported whole and alone, whatever its share of the table" (seed: u32) {
  var rng = random.new(Int(seed) + 1)
  var sample = Sample.noise(1200, 7, seed)
  var columns = List.filled_by(7, column => Size(column))
  rng.shuffle(edit columns)
  (size, small) = (rng.between(400, 1080), rng.below(1100))
  var planted = List<(List<Size>, Int, Int)>()
  planted.push((columns[..rng.between(2, 4)].sorted(), 0, size))

  // Within a smaller host, a group is dense enough in the host's columns to gain those too.
  if size >= 840 and rng.chance(0.5) { planted.push((columns[4..6].sorted(), small, small + 100)) }
  for (own, from, to) in planted {
    for column in own {
      (start, width, is_soft) = (90.0 * rng.float(), 10.0 * rng.float(), rng.chance(0.5))
      sample.fill(from, to, column, (edit values) => {
        start + width * if is_soft { 0.5 + values.normal() / 4.0 } else { values.float() }
      })
    }
  }

  lacking = if rng.chance(0.5) { 0.1 * rng.float() } else { 0.0 }
  for edit record in sample.records {
    for column in planted[0].0 {
      if rng.chance(lacking) { record[column] = none }
    }
  }

  groups = groups_in(sample, hardly_ever)
  expect groups.size == planted.size
  for (own, from, to) in planted {
    complete =
      sample.records[from..to].count(record => own.all(column => record[column] is not none))
    names = own.map(column => sample.names[column])
    expect on_columns(groups, names).any(found => planted_in(found, from, to) * 4 >= complete * 3)
  }
}

test "two large groups don't explain each other away" {
  var sample = Sample.noise(1000, 3, each(1..=3))
  size = each(300, 350, 400, 450, 490)
  sample.plant(0, size, [(0, 20.0), (1, 20.0)], 2.0)
  sample.plant(size, 2 * size, [(0, 70.0), (1, 70.0)], 2.0)
  expect columns_of(groups_in(sample)) == ["c0 c1", "c0 c1"]
}

test "two large groups that share a range aren't one" {
  var sample = Sample.noise(3000, 4, each(1..=3))
  sample.plant(0, 2100, [(0, 20.0)], 0.5)
  sample.plant(0, 1050, [(1, 40.0)], 0.5)
  sample.plant(1050, 2100, [(1, 50.0)], 0.5)
  groups = groups_in(sample).sorted_by(found => found.members[found.members.size / 2])
  expect groups.map(found => planted_in(found, 0, 1050) > 1000) == [true, false]
  expect planted_in(groups[1], 1050, 3000) > 1000
}

test "two blobs that make up the whole table are two groups, tails and all" {
  size = each(300, 20_000)
  var sample = Sample.noise(2 * size, 3)
  sample.plant(0, size, [(0, 0.0), (1, 0.0)])
  sample.plant(size, 2 * size, [(0, 6.0), (1, 6.0)])
  groups = groups_in(sample).sorted_by(found => found.members[found.members.size / 2])
  expect columns_of(groups) == ["c0 c1", "c0 c1"]
  expect recovers(groups[0], 0, size, roughly) and recovers(groups[1], size, 2 * size, roughly)
  expect groups.all(found => found.members.size * 100 >= size * 95)
}

test "two blobs that make up the table are both found, however unequal" {
  var sample = Sample.noise(2000, 3)
  size = each(1300, 1600, 1900)
  sample.plant(0, size, [(0, 0.0), (1, 0.0)])
  sample.plant(size, 2000, [(0, 15.0), (1, 15.0)])
  [small, large] = groups_in(sample).map(found => found.members.size).sorted() else {
    panic("there are two groups")
  }

  expect small * 100 >= (2000 - size) * 90 and large * 100 >= size * 95
}

// test/skewed.stet has the same table with 100,000 records.
test "a large group in skewed columns is found in a large table" {
  sample = table_of(30_000, start: each(1..=10), cell: (row, column, x) => match column {
    1 if row < 21_000 => 200 + x % 100
    2 if row < 21_000 => 5 + x % 20
    1 | 2 => (-100.0 * (F64(x) / 2147483647.0).ln()).floor().to_int()
    else => none
  })

  expect any_recovers(groups_in(sample), 0, 21_000, closely)
}

// Each range has up to a fifth of the other records, as README.md allows, and is a peak.
test "a large group is found wherever it is in skewed columns" (seed: u32) {
  var rng = random.new(Int(seed) + 1)
  var sample = Sample.noise(12_000, 2, seed)
  size = rng.between(5000, 10_500)
  for column in 0..2 {
    start = if column == 0 { 150.0 + 150.0 * rng.float() } else { 200.0 * rng.float().powi(3) }
    width = min(20.0 * (start / 100.0).exp(), 100.0) * (0.5 + 0.5 * rng.float())
    sample.fill(0, size, column, (edit values) => start + width * values.float())
    sample.fill(size, 12_000, column, (edit values) => -100.0 * (1.0 - values.float()).ln())
  }

  expect any_recovers(groups_in(sample), 0, size, closely)
}

// The first records have one of some labels, and c1 at 20.
fn large_group(planted: Int, labels: Str) -> Sample {
  lettered((row, column, x) => match column {
    0 if row < planted => among(labels, x)
    1 if row < planted => at(20, x)
    else => none
  })
}

test "a large group is found though none of its labels is large" {
  expect outlines(large_group(each(1200, 1800, 2400, 2850), "acegi"))
    == [`c0 in {"a", "c", "e", "g", "i"}, c1`]
}

test "a large group of sets is found though a quarter of the table only hints at it" {
  sample = paired([("abc", "klm")], each(1050, 1100, 1150, 1200, 1250), 1500)
  found = only_group(sample, Options { false_alarm_rate: 1e-6 })
  expect outline(found) == `c0 in {"a", "b", "c"}, c1 in {"k", "l", "m"}`
}
