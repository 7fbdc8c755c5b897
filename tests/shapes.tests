// Groups that aren't one even box.

import ../samples { Sample, table_of }
import ../subspace { Options }
import ./checks { checked_groups, groups_in, only_group, printed, recovers, roughly }
import ./tables { Planted }

test "the arms of an L are one group, which leaves out the corner between them" {
  var sample = Sample.noise(5000, 4, each(1..=3))
  for arm in 0..2 {
    sample.fill(500 * arm, 500 * (arm + 1), arm, (edit rng) => 20.0 + 30.0 * rng.float())
    sample.fill(500 * arm, 500 * (arm + 1), 1 - arm, (edit rng) => 20.0 + 6.0 * rng.float())
  }

  found = only_group(sample)
  expect found.description.alternatives.size == 2 and recovers(found, 0, 1000, roughly)
  expect not found.description.fits([40.0, 40.0, none, none])
}

test "labels give an L the same groups as neighboring numbers do" {
  var sample = Sample.noise(3000, 4, each(1..=3))
  sample.categorize(0, 20)
  sample.fill(0, 800, 0, (edit rng) => if rng.chance(0.5) { 3.0 } else { 4.0 })
  sample.plant_arms(0, 800, [(1, 20.0), (2, 20.0)], 0.0)
  var numbered = copy sample
  numbered.categories = []
  as_numbers = groups_in(numbered)
  expect checked_groups(sample, Options {}).map(found => found.members)
    == as_numbers.map(found => found.members)
  expect not as_numbers.is_empty()
}

test "a diagonal is one group, with a short description" {
  size = each(1000, 10_000)
  var sample = Sample.noise(size, 3, each(1..=4))
  sample.follow(1, 0, 2.0)
  found = only_group(sample)
  expect found.description.alternatives.size <= 7 and recovers(found, 0, size, roughly)
}

test "a group with soft edges is one group" {
  soft = Planted { from: 0, to: 500, starts: [(1, 20), (2, 50), (5, 10), (6, 70)] }
  sample = table_of(3000, (row, column, x) => {
    soft.start(row, column).map(start => start + x % 10 + x / 10 % 10)
  })

  expect soft.is_among([only_group(sample)], 505)
}

test "a find that was pruned doesn't come back when the groups that it links stay apart" {
  groups = checked_groups(Sample.tangle(661), Options { min_density: 3.0 })
  expect groups.size >= 3
  for at, found in groups {
    for stronger in groups[..at] {
      expect found.members.count(row => stronger.members.has(row)) * 4 < found.members.size * 3
    }
  }
}

test "a value that's common in a column doesn't cut a group in two" {
  sample = table_of(3000, (row, column, x) => match (row, column) {
    (0..=299, 1) => 20 + x % 5
    (0..=299, 2) => 50 + x % 10
    (300..=899, 2) => 54 + x % 2
    (300..=899, 3) => 70 + x % 10
    else => none
  })

  expect sample.records[0].filter_map(entry => entry)
    == [71.0, 24.0, 56.0, 37.0, 41.0, 83.0, 61.0, 5.0, 91.0, 31.0]
  expect printed(groups_in(sample)) == [
    "613 records with 54 <= c2 <= 55 and 70 <= c3 <= 79",
    "336 records with 20 <= c1 <= 24 and 50 <= c2 <= 59",
  ]
}

test "a dense core doesn't break up the group around it" {
  sample = table_of(3000, (row, column, x) => match (row, column) {
    (0..=449, 1 | 2) => 20 + x % 20
    (450..=749, 1 | 2) => 29 + x % 2
    else => none
  })

  expect printed(groups_in(sample)) == [
    "324 records with 29 <= c1 <= 31 and 28 <= c2 <= 30",
    "843 records with 20 <= c1 <= 39 and 20 <= c2 <= 39",
  ]
}
