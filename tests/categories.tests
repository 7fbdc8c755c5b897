// Groups in columns of categories. Each table has 3,000 records, unless it says otherwise.

import random
import ../samples { Sample, table_of }
import ../subspace { Options, find_groups }
import ./checks { Bar, groups_in, hardly_ever, only_group, outline, outlines, recovers }
import ./tables { among, at, lettered, letters, paired, three_regions, with_answers }

test "labels that agree in the other columns are one group with one box" {
  sample = three_regions()
  expect sample.records[0].filter_map(entry => entry)
    == [9.0, 24.0, 56.0, 37.0, 41.0, 83.0, 61.0, 5.0, 91.0, 31.0]

  found = only_group(sample)
  expect "{found}" == `302 records with c0 in {"c", "j", "p"} and 20 <= c1 <= 29 and 50 <= c2 <= 59`
  expect found.columns == ["c0", "c1", "c2"] and (found.density - 4.0).abs() < 0.1
  expect recovers(found, 0, 300, Bar { share: 95, size: 302 })
  expect found.description.sets[0].labels.map(label => (label.position, label.text))
    == [(2, "c"), (9, "j"), (15, "p")]

  expect found.description.fits([9.0, 25.0, 55.0])
  for entry in [some(5.0), some(9.5), some(20.0), some(F64.nan()), none] {
    expect not found.description.fits([entry, 25.0, 55.0])
  }
}

test "a column that isn't listed in categories is one of numbers" {
  var sample = three_regions()
  sample.categories = []
  expect outlines(sample) == ["c0, c1, c2", "c0, c1, c2", "c0, c1, c2"]
}

test "labels that gather in different places are different groups" {
  sample = lettered((row, column, x) => match column {
    0 if row < 600 => among(if row < 400 { "dq" } else { "e" }, x)
    1 if row < 600 => at(if row < 400 { 20 } else { 60 }, x)
    else => none
  })

  groups = groups_in(sample)
  expect groups.map(found => outline(found)) == [`c0 in {"d", "q"}, c1`, `c0 = "e", c1`]
  expect recovers(groups[0], 0, 400, Bar { share: 95, size: 421 })
  expect recovers(groups[1], 400, 600, Bar { share: 95, size: 217 })
}

test "a group may have only sets" {
  found = only_group(with_answers(200))
  expect "{found}" == `228 records with c0 in {"b", "m"} and c3 = "yes"`
  expect recovers(found, 0, 200, Bar { share: 95, size: 228 })
}

test "a set may have ten labels of two hundred" {
  var sample = table_of(3000, (row, column, x) => match column {
    0 => if row < 300 { 7 + 20 * (x % 10) } else { x % 200 }
    1 if row < 300 => at(20, x)
    2 if row < 300 => at(50, x)
    else => none
  })

  sample.declare(0, 200)
  found = only_group(sample)
  expect outline(found)
    == `c0 in {"s107", "s127", "s147", "s167", "s187", "s27", "s47", "s67", "s7", "s87"}, c1, c2`
  expect recovers(found, 0, 300, Bar { share: 95, size: 301 })
}

test "lucky labels don't attach themselves to a group, even with one for each record" {
  var sample = table_of(3000, (row, column, x) => match column {
    0 => row
    1 if row < 300 => at(20, x)
    2 if row < 300 => at(50, x)
    3 => x % 1000
    4 => x % 300
    else => none
  })

  for (column, count) in [(0, 3000), (3, 1000), (4, 300)] { sample.declare(column, count) }
  found = only_group(sample)
  expect outline(found) == "c1, c2"
  expect recovers(found, 0, 300, Bar { share: 95, size: 330 })
}

// Only the planted records have "t".
test "a rare label earns its place beside common ones, or alone" {
  (rare, planted) = each((6, 300), (20, 20))
  sample = lettered((row, column, x) => match column {
    0 => if row < rare { 19 } else if row < planted { among("cj", x) } else { x % 4 * 3 }
    1 if row < planted => at(20, x)
    else => none
  })

  expect outlines(sample)
    == [if rare < planted { `c0 in {"c", "j", "t"}, c1` } else { `c0 = "t", c1` }]
}

// Each of these has the next 150 records, with one of its labels, and c1 from `low` to `high`.
// The values 39 and 40 share a bin.
fn placed(places: [(Str, Int, Int)]) -> List<Text> {
  sample = lettered((row, column, x) => {
    (labels, low, high) = try places.get(row / 150)
    match column {
      0 => among(labels, x)
      1 => low + x % (high - low + 1)
      else => none
    }
  })

  groups_in(sample).map(found => "{found.description}").sorted()
}

test "places that only touch don't bring their labels together" {
  expect placed([("ab", 20, 29), ("cd", 30, 39)])
    == [`c0 in {"a", "b"} and 20 <= c1 <= 29`, `c0 in {"c", "d"} and 30 <= c1 <= 40`]
}

test "a label that's in two places that touch doesn't bring their other labels together" {
  expect placed([("ab", 20, 29), ("bc", 30, 39)])
    == [`c0 in {"a", "b"} and 20 <= c1 <= 29`, `c0 in {"b", "c"} and 30 <= c1 <= 40`]
}

test "labels whose places overlap by half each keep their own" {
  expect placed([("a", 20, 29), ("b", 25, 34), ("c", 30, 39)])
    == [`c0 = "a" and 20 <= c1 <= 29`, `c0 = "b" and 25 <= c1 <= 34`, `c0 = "c" and 30 <= c1 <= 40`]
}

test "labels whose places nearly agree share a box" {
  expect placed([("a", 20, 29), ("b", 22, 31)]) == [`c0 in {"a", "b"} and 20 <= c1 <= 31`]
}

test "two groups of sets may have a label in common" {
  expect outlines(paired([("ab", "kl"), ("bc", "mn")], 250))
    == [`c0 in {"a", "b"}, c1 in {"k", "l"}`, `c0 in {"b", "c"}, c1 in {"m", "n"}`]
}

// With 300 records, such a group is short of `min_density`.
test "a group of sets is found though no two of its labels show it by themselves" {
  expect outlines(paired([("abcde", "klmno")], each(400, 500, 600)))
    == [`c0 in {"a", "b", "c", "d", "e"}, c1 in {"k", "l", "m", "n", "o"}`]
}

test "labels that share a range, but gather apart in another column, stay in different groups" {
  count = each(2, 3, 5)
  sample = lettered((row, column, x) => match column {
    0 if row < 150 * count => row / 150
    1 if row < 150 * count => at(20, x)
    2 if row < 150 * count => at(row / 150 * 20, x)
    else => none
  })

  expect outlines(sample) == letters()[..count].map(letter => "c0 = \"{letter}\", c1, c2")
}

test "labels that share a range are a group too, if only some of them gather in another column" {
  sample = lettered((row, column, x) => match column {
    0 if row < 600 => row / 150
    1 if row < 600 => at(20, x)
    2 if row < 150 => at(50, x)
    else => none
  })

  expect outlines(sample) == [`c0 = "a", c1, c2`, `c0 in {"a", "b", "c", "d"}, c1`]
}

// Seven records in ten are "a", and the other labels are ever rarer.
test "a set may have all of a column's labels but its commonest" {
  sample = lettered((row, column, x) => match column {
    0 if row < 600 => among("bcd", x)
    0 => if x % 100 < 70 { 0 } else { 1 + x / 100 % 15 / 10 + x / 100 % 15 / 14 }
    1 if row < 600 => at(20, x)
    else => none
  })

  expect outlines(sample) == [`c0 in {"b", "c", "d"}, c1`]
}

test "an entry that's no label's position is refused" {
  var sample = three_regions()
  sample.records[5][0] = each(20.0, 1.5, -1.0)
  expect find_groups(sample.names, sample.records, Options {
    categories: sample.categories,
  }) fails :not_a_label(5, "c0")
}

test "any labels may share a set, however they're spelled" (seed: u32) {
  expect_planted_labels(seed)
}

test "large groups of two sets that were once missed are found" {
  expect_planted_labels(each(3016, 3416, 4842))
}

// The group has one or two sets, and as many ranges as make two or three columns.
fn expect_planted_labels(seed: Int) {
  var rng = random.new(seed + 1)
  var sample = Sample.noise(1500, 6, seed)
  for column in 0..3 { sample.categorize(column, [20, 40, 200][rng.below(3)]) }
  (size, set_count) = (rng.between(200, 1100), rng.between(1, 2))
  var planted = List<List<Int>>()
  for column in 0..set_count {
    labels = rng.sample(List.filled_by(20, position => position), rng.between(1, 3)).sorted()
    sample.fill(0, size, column, (edit values) => F64(labels[values.below(labels.size)]))
    planted.push(labels)
  }

  ranged = copy sample.names[3..][..rng.between(2, 3) - set_count]
  for at, _ in ranged { sample.plant(0, size, [(3 + at, 100.0 * rng.float())]) }
  found = only_group(sample, hardly_ever)
  expect found.columns == sample.names[..set_count] + ranged
  expect found.description.sets.map(set => set.labels.map(label => Int(label.position)).sorted())
    == planted
  expect recovers(found, 0, size, Bar { share: 90 })
}
