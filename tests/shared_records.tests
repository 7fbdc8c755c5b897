// Groups that overlap, or lie one within another. Each is reported, and their overlap isn't.

import random
import ../samples { Sample }
import ../subspace { Category, Options }
import ./checks {
  Bar, any_recovers, checked_groups, columns_of, groups_in, hardly_ever, on_columns, outlines,
  recovers, roughly,
}
import ./tables { Planted, among, at, lettered, letters, table_with }

test "records can be in two groups, and the overlap isn't a third" {
  var sample = Sample.noise(3000, 8, each(1..=3))
  second = each(150, 270)
  sample.plant(0, 300, [(0, 20.0), (1, 70.0)])
  sample.plant(second, second + 300, [(4, 50.0), (5, 10.0), (6, 90.0)])
  groups = groups_in(sample)
  expect columns_of(groups) == ["c0 c1", "c4 c5 c6"]
  expect recovers(groups[0], second, second + 300, roughly) and recovers(groups[1], 0, 300, roughly)
}

test "two groups that share most of their records are reported, and their overlap isn't" {
  first = Planted { from: 0, to: 500, starts: [(1, 20), (2, 50)] }
  second = Planted { from: 100, to: 600, starts: [(5, 10), (6, 70)] }
  groups = groups_in(table_with(3000, [first, second]))
  expect groups.size == 2 and first.is_among(groups, 528) and second.is_among(groups, 517)
}

test "two groups with sets that share most of their records are reported, and their overlap isn't" {
  var sample = lettered((row, column, x) => match column {
    0 if row < 500 => among("cj", x)
    1 if row < 500 => at(20, x)
    5 => if 100 <= row < 600 { among("dq", x) } else { x % 20 }
    6 if 100 <= row < 600 => at(70, x)
    else => none
  })

  sample.categories.push(Category { name: "c5", labels: letters() })
  expect outlines(sample) == [`c0 in {"c", "j"}, c1`, `c5 in {"d", "q"}, c6`]
}

test "the overlap of an L and a box isn't a third group" {
  groups = checked_groups(Sample.tangle(4816, 3000), Options {})
  columns = groups.map(found => found.columns.join(" "))
  expect columns.has("c0 c2") and columns.has("c1 c4") and not columns.has("c0 c1 c2 c4")
}

test "a group within a group is reported beside it" {
  var sample = Sample.noise(3000, 6, each(1..=3))
  sample.plant(0, 600, [(0, 20.0), (1, 70.0)])
  sample.plant(0, each(150, 350), [(3, 40.0)])
  expect columns_of(groups_in(sample)) == ["c0 c1", "c0 c1 c3"]
}

test "a group is reported beside a narrower one that has most of its records" {
  simpler = Planted { from: 0, to: 500, starts: [(1, 20), (2, 50)] }
  narrower = Planted { from: 100, to: 500, starts: [(1, 20), (2, 50), (5, 10)] }
  groups = groups_in(table_with(3000, [simpler, narrower]))
  expect groups.size == 2 and simpler.is_among(groups, 528) and narrower.is_among(groups, 415)
}

test "a group is reported beside a narrower one that adds a set" {
  sample = lettered((row, column, x) => match column {
    0 if 100 <= row < 500 => among("cj", x)
    1 if row < 500 => at(20, x)
    2 if row < 500 => at(50, x)
    else => none
  })

  expect outlines(sample) == [`c0 in {"c", "j"}, c1, c2`, "c1, c2"]
}

test "a column that merely follows one of a group's columns is explained by the two groups" {
  var sample = Sample.noise(5000, 6, each(1..=3))
  sample.plant(0, 400, [(0, 90.0), (1, 30.0), (2, 60.0)])
  for row, edit record in sample.records {
    if row % 2 == 0 and record[0] is some(value) and value > 70.0 {
      record[5] = record[5].map(other => other / 10.0)
    }
  }

  expect columns_of(groups_in(sample)) == ["c0 c1 c2", "c0 c5"]
}

test "columns that each keep most of a group don't whittle it away" {
  var sample = Sample.noise(3000, 8)
  sample.plant(0, 600, [(0, 20.0), (1, 70.0)])
  for at, size in [500, 410, 340, 280, 230, 190] { sample.plant(0, size, [(at + 2, 50.0)]) }
  expect any_recovers(groups_in(sample), 0, 600, Bar { share: 50 })
}

// The two may have some columns in common, or the second may have all of the first one's.
test "a group is reported even if most of its records are in another" (seed: u32) {
  var rng = random.new(Int(seed) + 1)
  var sample = Sample.noise(2400, 8, seed)
  var columns = List.filled_by(8, column => Size(column))
  rng.shuffle(edit columns)
  (shared, own) = (rng.between(200, 450), rng.between(100, 130))
  (common, is_nested) = (rng.between(0, 2), rng.chance(0.3))
  first = columns[..max(common + 1, 2) + rng.below(2)]
  further = columns[first.size..][..max(2 - common, 1) + rng.below(2)]
  second = (if is_nested { first } else { first[..common] }) + further
  end = if is_nested { own + shared } else { own + shared + own }
  for column in first + further {
    (start, width) = (90.0 * rng.float(), 1.0 + 9.0 * rng.float())
    from = if first.has(column) { 0 } else { own }
    to = if second.has(column) { end } else { own + shared }
    sample.fill(from, to, column, (edit values) => start + width * values.float())
  }

  groups = groups_in(sample, hardly_ever)
  expect groups.size == 2
  for (planted, from, to) in [(first.sorted(), 0, own + shared), (second.sorted(), own, end)] {
    names = planted.map(column => sample.names[column])
    expect any_recovers(on_columns(groups, names), from, to, Bar { share: 90 })
  }
}
