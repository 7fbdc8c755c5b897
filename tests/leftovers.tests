// What groups leave behind isn't a group, and doesn't hide one. Ranges come first, and then labels.

import random
import ../samples { Sample, table_of }
import ../subspace { Category, Options }
import ./checks {
  Bar, any_recovers, closely, columns_of, groups_in, outlines, planted_in, recovers,
}
import ./tables { among, at, lettered, paired, with_answers }

test "the records that a large group leaves behind aren't a group" {
  var sample = Sample.noise(5000, 6, each(1..=3))
  sample.plant(0, 2500, [(0, 20.0), (1, 70.0), (2, 95.0)])
  sample.plant(2500, 3000, [(3, 50.0), (4, 50.0)])
  expect columns_of(groups_in(sample)) == ["c0 c1 c2", "c3 c4"]
}

test "the records that a large group leaves behind in bell curves aren't a group" {
  var sample = Sample.noise(5000, 6, each(1..=3))
  sample.plant(0, 5000, List.filled_by(6, column => (column, 50.0)), 15.0)
  sample.plant(0, 2000, [(0, 30.0), (1, 80.0), (2, 55.0)], 2.0)
  sample.plant(2500, 3000, [(3, 50.0), (4, 75.0)], 2.0)
  expect columns_of(groups_in(sample)) == ["c0 c1 c2", "c3 c4"]
}

// Each column is 0 in 60% of the other records, so those that are 0 in both make an island.
test "the records that a large group leaves at a common value aren't a group" {
  var sample = Sample.noise(3000, 3, each(1..=5))
  for column in 0..2 {
    sample.fill(0, 3000, column, (edit rng) => if rng.chance(0.6) {
      0.0
    } else {
      100.0 * rng.float()
    })
  }

  _ = sample.plant_square(0, 1500, [40.0, 70.0], 10.0)
  groups = groups_in(sample)
  expect groups.size == 1 and any_recovers(groups, 0, 1500, closely)
}

test "the bulk of skewed columns isn't a group, and hides none, beside one in their tails" {
  var sample = Sample.noise(4000, 4, each(1..=3))
  for column in 0..4 {
    sample.fill(0, 4000, column, (edit rng) => 20.0 * rng.normal().exp())
  }

  sample.plant(0, 900, [(0, 70.0), (1, 80.0), (2, 75.0)], 2.0)
  sample.plant(900, 1050, [(0, 10.0), (1, 20.0)], 0.2)
  expect groups_in(sample).map(found => found.columns.join(" ")) == ["c0 c1 c2", "c0 c1"]
  expect groups_in(sample)[1].members.size < 250
}

test "a large group isn't lost for a range that another group leaves behind" {
  var sample = Sample.noise(300, 5, each(1..=10))
  sample.plant(0, 300, List.filled_by(5, column => (column, 50.0)), 15.0)
  sample.plant(0, 135, [(0, 20.0), (1, 70.0)])
  sample.plant(210, 300, [(2, 90.0), (3, 90.0)], 1.5)
  expect groups_in(sample).any(found => {
    found.columns.first_items(2) == ["c0", "c1"] and planted_in(found, 0, 135) >= 100
  })
}

test "the labels that a group leaves over in two columns aren't a group" {
  expect outlines(paired([("cj", "k")], each(300, 900, 1500, 2100, 2700)))
    == [`c0 in {"c", "j"}, c1 = "k"`]
  expect outlines(with_answers(each(600, 1200, 2100))) == [`c0 in {"b", "m"}, c3 = "yes"`]
}

test "the labels that a group leaves over aren't a group if it has its own labels to itself" {
  planted = each(900, 2100)
  var sample = paired([("ab", "a")], planted)
  for edit record in sample.records[planted..] {
    for column in 0..2 {
      record[column] = record[column].map(entry => max(entry, 2.0))
    }
  }

  expect outlines(sample) == [`c0 in {"a", "b"}, c1 = "a"`]
}

test "the labels that two groups leave over between them aren't a group" {
  var sample = table_of(20_000, (row, column, x) => match (row / 1000, column) {
    (0..=13, 0 | 1) => 2
    (0..=13, 2) => at(50, x)
    (14..=15, 0 | 1) => 0
    (_, 0 | 1) => x % 4
    else => none
  })

  for column in 0..2 { sample.declare(column, 4) }
  expect outlines(sample) == [`c0 = "s0", c1 = "s0"`, `c0 = "s2", c1 = "s2", c2`]
}

test "records that say yes twice don't make a group of those that say no twice" {
  (planted, one_in) = (each(300, 600, 1200), each(10, 20))
  var sample = table_of(3000, (row, column, x) => match column {
    0 | 1 => if row < planted or x % one_in == 0 { 1 } else { 0 }
    else => none
  })

  for name in ["c0", "c1"] {
    sample.categories.push(Category { name, labels: ["no", "yes"] })
  }

  expect outlines(sample) == [`c0 = "yes", c1 = "yes"`]
}

test "left-over labels neither join a small group nor hide one" {
  count = each(3000, 20_000)
  sample = lettered(
    (row, column, x) => match (row * 100 / count, column) {
      (0..=69, 0) => among("cj", x)
      (0..=69, 1) => at(20, x)
      (70..=72, 0) => among("e", x)
      (70..=72, 1) => at(60, x)
      (73..=80, 4 | 5 | 6) => at(40, x)
      else => none
    },
    count,
  )

  expect outlines(sample) == [`c0 = "e", c1`, `c0 in {"c", "j"}, c1`, "c4, c5, c6"]
}

// Labels that are about 1.5 times as common as in the whole column only pass for crowded by turns.
test "left-over labels don't join a group of numbers that has none of the large group's records" {
  var sample = table_of(20_000, (row, column, x) => match (row / 1000, column) {
    (0..=9, 0) => 1
    (0..=9, 1) => at(20, x)
    (10..=11, 2 | 3) => at(50, x)
    (_, 0) => [0, 0, 0, 0, 1, 1, 1, 2, 2, 3][x % 10]
    else => none
  })

  sample.declare(0, 4)
  expect outlines(sample) == [`c0 = "s1", c1`, "c2, c3"]
}

test "groups that make up the table between them are all reported" {
  first = each(1, 2, 10)
  sample = lettered((row, column, x) => match column {
    0 => if row < 1500 { x % first } else { first + x % (20 - first) }
    1 => at(if row < 1500 { 20 } else { 70 }, x)
    else => none
  })

  expect groups_in(sample).map(found => found.members.size) == [1500, 1500]
  expect outlines(paired([("a", "k"), ("b", "l"), ("cd", "m")], 1000))
    == [`c0 = "a", c1 = "k"`, `c0 = "b", c1 = "l"`, `c0 in {"c", "d"}, c1 = "m"`]
}

// The second group's "l1" is no more common in its box than in the whole column, since half of the
// first group has it too. So rule 8 keeps it out of the set, and the records that have it with it.
test "two groups that share a label are reported, and the labels that they leave over aren't" {
  var sample = table_of(
    3000,
    start: each(1..=10),
    cell: (row, column, x) => match (row / 900, column) {
      (0, 1) => 0
      (0, 2) => x % 2
      (1, 1) => 10 + x % 4
      (1, 2) => 1 + x % 4
      (_, 1 | 2) => x % 40
      else => none
    },
  )

  for name in ["c1", "c2"] {
    sample.categories.push(Category { name, labels: List.filled_by(40, at => "l{at}") })
  }

  groups = groups_in(sample)
  expect groups.map(found => "{found.description}") == [
    `c1 = "l0" and c2 in {"l0", "l1"}`,
    `c1 in {"l10", "l11", "l12", "l13"} and c2 in {"l2", "l3", "l4"}`,
  ]

  expect any_recovers(groups, 0, 900, closely)
}

// A label that groups share may earn no place in one of them, so only the others have to be found.
test "groups are found whichever labels they share, and what they leave over isn't one" (
  seed: u32,
) {
  expect_shared_labels(seed)
}

test "a shared label neither leads away from a group nor costs it another" {
  expect_shared_labels(each(5, 103, 115, 1916700120))
}

fn expect_shared_labels(seed: Int) {
  var rng = random.new(seed + 1)
  var sample = Sample.noise(3000, 2, seed)
  for column in 0..2 { sample.categorize(column, [20, 40, 100][rng.below(3)]) }
  (count, shared_column) = (rng.between(2, 3), rng.below(2))
  var end = 0
  for at in 0..count {
    size = rng.between(400, 2400 / count)
    for column in 0..2 {
      var labels = List.filled_by(rng.between(2, 4), nth => 1 + 4 * at + nth)
      if column == shared_column { labels[0] = 0 }
      sample.fill(end, end + size, column, (edit values) => F64(labels[values.below(labels.size)]))
    }

    end += size
  }

  groups = groups_in(sample, Options { false_alarm_rate: 1e-6 })
  expect groups.all(found => recovers(found, 0, end, Bar { purity: 80 }))

  reported = Set.of(groups.flat_map(found => found.members))
  for row in 0..end {
    expect reported.has(row) or sample.records[row][shared_column] == 0.0
  }
}
