// A group shows in every subset of its columns, and is only reported once.

import random
import ../samples { Sample, table_of }
import ../subspace { Options }
import ./checks { any_recovers, closely, groups_in, on_columns, recovers, roughly }

test "groups of ten columns aren't reported again in fewer" {
  (count, size) = each((5, 300), (3, 600))
  sample = table_of(3000, start: each(1..=10), cell: (row, _, x) => {
    if row < count * size { 10 + 20 * (row / size) + x % 10 } else { none }
  })

  groups = groups_in(sample)
  expect groups.size == count and groups.all(found => found.columns == sample.names)
  for at in 0..count {
    expect any_recovers(groups, at * size, (at + 1) * size, closely)
  }
}

test "a group is reported again in fewer columns if the members that it gains are a real group" {
  sample = table_of(3000, start: each(1..=10), cell: (row, column, x) => {
    if row < 300 or (row < 500 and 1 <= column <= 2) { 10 + x % 10 } else { none }
  })

  groups = groups_in(sample)
  expect groups.size == 2
    and any_recovers(groups, 0, 300, closely)
    and any_recovers(groups, 0, 500, closely)
}

test "columns that rise and fall together don't give a group for each subset, or hide one" {
  var sample = Sample.noise(1000, 15)
  for column in 1..12 { sample.follow(column, 0, 15.0) }
  sample.plant(0, 80, [(12, 20.0), (13, 70.0), (14, 45.0)])
  groups = groups_in(sample, Options { max_steps: 200_000_000 })
  expect groups.size <= 20
  expect any_recovers(on_columns(groups, ["c12", "c13", "c14"]), 0, 80, roughly)
}

// This fails for about one seed in 12,000, such as 8489. That meets a limit in README.md, "A group
// can be reported again in fewer columns": two that are each a third of the table share a range.
test "each group is reported once, however many share their columns" (seed: u32) {
  expect_each_once(Int(seed))
}

test "a group stays whole, though slices of it are dense enough in a further column" {
  expect_each_once(each(1493, 1805))
}

test "a group isn't repeated where it shares a range with so many that it's at its margin" {
  expect_each_once(each(165, 1695, 2098, 2573, 4704))
}

// Two groups may overlap in any columns but the first three. The first may be of categories.
fn expect_each_once(seed: Int) {
  var rng = random.new(seed + 1)
  var sample = Sample.noise(2000, rng.between(4, 7), seed)
  count = rng.between(2, 5)
  size = rng.between(1000, 1800) / count
  var are_clear = true
  for column in 0..sample.names.size {
    places = rng.sample([0, 20, 40, 60, 80], count)
    var sharers = List.filled(10, 0)
    for at, place in places {
      (from, start) = (at * size, if column < 3 { place } else { 10 * rng.below(10) })
      sample.fill(from, from + size, column, (edit values) => F64(start) + 10.0 * values.float())
      sharers[start / 10] += size
    }

    // A range that has over half of the table may leave its groups short of their margin.
    if sharers.any(records => records > 1000) { are_clear = false }
  }

  if rng.chance(0.3) { sample.categorize(0, 20) }
  var groups = groups_in(sample, Options { false_alarm_rate: 1e-6 })
  for at in 0..count {
    wholes = groups.filter(found => recovers(found, at * size, (at + 1) * size, closely))
    expect wholes.size == 1 or (wholes.is_empty() and not are_clear)
    whole = wholes.first() else continue

    // A part of a range may be dense enough where the whole of it isn't.
    groups.retain(found => {
      is_part =
        found.columns.size > whole.columns.size and found.members.all(row => whole.members.has(row))
      found != whole and not is_part
    })
  }

  expect groups.is_empty() or not are_clear
}
