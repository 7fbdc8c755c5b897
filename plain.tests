// Groups that are plain to see have to be found, whatever else the table has, and only once.

import random
import ./description { Range }
import ./model
import ./samples { Sample, table_of }
import ./subspace { Options }
import ./tests/checks { Bar, any_recovers, closely, groups_in, recovers }

// Each run has `size` records, whose c1 and c2 start at its corner.
fn squares(corners: [(Int, Int)], size: Int, start: Int) -> Sample {
  table_of(3000, start: start, cell: (row, column, x) => {
    (left, bottom) = try corners.get(row / size)
    match column {
      1 => left + x % 10
      2 => bottom + x % 10
      else => none
    }
  })
}

// The second has a density of 1.05.
test "of three squares that fill most of the table, the two that are dense enough are found" {
  groups = groups_in(squares([(20, 70), (60, 70), (65, 0)], 900, each(1..=10)))
  expect any_recovers(groups, 0, 900, closely) and any_recovers(groups, 1800, 2700, closely)
  expect groups.all(found => found.density >= 1.5) and not any_recovers(groups, 900, 1800, closely)
}

// The fourth has a density of 1.34.
test "of four squares that fill the table, the three that are dense enough are found" {
  groups = groups_in(squares([(25, 75), (35, 30), (70, 50), (75, 75)], 750, each(1..=10)))
  expect [0, 750, 1500].all(from => any_recovers(groups, from, from + 750, closely))
  expect groups.all(found => found.density >= 1.5) and not any_recovers(groups, 2250, 3000, closely)
}

// The first has a density of 1.9, though it's under 1.5 where it shares a range with the second.
test "a square is found whole, though others share parts of its ranges" {
  corners: List<(Int, Int)> = [(45, 31), (52, 50), (27, 41), (62, 34), (88, 32), (75, 13)]
  expect any_recovers(groups_in(squares(corners, 450, each(1..=10))), 0, 450, closely)
}

// This fails for about one seed in 8,000, such as 7368. That meets a limit in README.md, "A range
// ends at the edge of a bin": over a tenth of one square's members are the noise beside it.
test "each square that's clearly dense enough is found, however many fill the table" (seed: u32) {
  expect_squares(seed)
}

test "squares with only a little noise between them aren't one group" {
  expect_squares(each(656, 1035, 1112, 1288))
}

fn expect_squares(seed: Int) {
  var rng = random.new(seed + 1)
  var sample = Sample.noise(6000, 3, seed)
  count = rng.between(3, 6)
  size = [3600, 4800, 5400, 6000][rng.below(4)] / count
  var planted = List<List<Range>>()
  while planted.size < count {
    corner = List.filled_by(2, _ => 90.0 * rng.float())
    if planted.any(box => box.all(range => (range.low - corner[range.column]).abs() < 16.0)) {
      continue
    }

    planted.push(sample.plant_square(planted.size * size, (planted.size + 1) * size, corner, 10.0))
  }

  groups = groups_in(sample)
  for at, box in planted {
    if model.pair_density(box, sample.records) >= 1.8 {
      expect any_recovers(groups, at * size, (at + 1) * size, closely)
    }
  }
}

test "a group is found though a larger one is near its corner" {
  sample = table_of(3000, start: each(1..=10), cell: (row, column, x) => match (row, column) {
    (0..=299, 1) => 20 + x % 5
    (0..=299, 2) => 50 + x % 5
    (300..=449, 1) => 24 + x % 5
    (300..=449, 2) => 56 + x % 5
    else => none
  })

  groups = groups_in(sample)
  expect groups.size == 2
    and any_recovers(groups, 0, 300, closely)
    and any_recovers(groups, 300, 450, closely)
}

// The gap between the two may be hidden in a bin, and then they touch and are one group.
test "no group is lost beside another, whichever corner it's near" (seed: u32) {
  expect_both_at_corner(seed)
}

test "no group is lost at another's corner where their gap is filled by chance or hidden in a bin" {
  expect_both_at_corner(each(1555, 1683, 2528, 5784))
}

fn expect_both_at_corner(seed: Int) {
  var rng = random.new(seed + 1)
  var sample = Sample.noise(3000, 2, seed)
  (large, small, width) = (rng.between(300, 500), rng.between(120, 200), rng.between(4, 6))
  (apart, gap) = (rng.below(2), rng.between(1, 2))
  for column in 0..2 {
    start = rng.between(20, 70)
    distance = if column == apart { width + gap } else { width - rng.between(1, 2) }
    other = start + if rng.chance(0.5) { distance } else { -distance }
    sample.fill(0, large, column, (edit values) => F64(start + values.below(width)))
    sample.fill(large, large + small, column, (edit values) => F64(other + values.below(width)))
    sample.fill(large + small, 3000, column, (edit values) => F64(values.below(100)))
  }

  groups = groups_in(sample)
  for (from, to) in [(0, large), (large, large + small)] {
    expect any_recovers(groups, from, to, Bar { share: 75 })
  }
}

test "groups of ten columns aren't reported again in fewer" {
  (count, size) = each((5, 300), (3, 600))
  sample = table_of(3000, start: each(1..=10), cell: (row, _, x) => {
    if row < count * size { 10 + 20 * (row / size) + x % 10 } else { none }
  })

  groups = groups_in(sample)
  expect groups.size == count and groups.all(found => found.columns == sample.names)
  for at in 0..count {
    expect any_recovers(groups, at * size, (at + 1) * size, closely)
  }
}

test "a group is reported again in fewer columns if the members that it gains are a real group" {
  sample = table_of(3000, start: each(1..=10), cell: (row, column, x) => {
    if row < 300 or (row < 500 and 1 <= column <= 2) { 10 + x % 10 } else { none }
  })

  groups = groups_in(sample)
  expect groups.size == 2
    and any_recovers(groups, 0, 300, closely)
    and any_recovers(groups, 0, 500, closely)
}

// This fails for about one seed in 12,000, such as 8489. That meets a limit in README.md, "A group
// can be reported again in fewer columns": two that are each a third of the table share a range.
test "each group is reported once, however many share their columns" (seed: u32) {
  expect_each_once(Int(seed))
}

test "a group stays whole, though slices of it are dense enough in a further column" {
  expect_each_once(each(1493, 1805))
}

test "a group isn't repeated where it shares a range with so many that it's at its margin" {
  expect_each_once(each(165, 1695, 2098, 2573, 4704))
}

// Two groups may overlap in any columns but the first three. The first may be of categories.
fn expect_each_once(seed: Int) {
  var rng = random.new(seed + 1)
  var sample = Sample.noise(2000, rng.between(4, 7), seed)
  count = rng.between(2, 5)
  size = rng.between(1000, 1800) / count
  var are_clear = true
  for column in 0..sample.names.size {
    places = rng.sample([0, 20, 40, 60, 80], count)
    var sharers = List.filled(10, 0)
    for at, place in places {
      (from, start) = (at * size, if column < 3 { place } else { 10 * rng.below(10) })
      sample.fill(from, from + size, column, (edit values) => F64(start) + 10.0 * values.float())
      sharers[start / 10] += size
    }

    // A range that has over half of the table may leave its groups short of their margin.
    if sharers.any(records => records > 1000) { are_clear = false }
  }

  if rng.chance(0.3) { sample.categorize(0, 20) }
  var groups = groups_in(sample, Options { false_alarm_rate: 1e-6 })
  for at in 0..count {
    wholes = groups.filter(found => recovers(found, at * size, (at + 1) * size, closely))
    expect wholes.size == 1 or (wholes.is_empty() and not are_clear)
    whole = wholes.first() else continue

    // A part of a range may be dense enough where the whole of it isn't.
    groups.retain(found => {
      is_part =
        found.columns.size > whole.columns.size and found.members.all(row => whole.members.has(row))
      found != whole and not is_part
    })
  }

  expect groups.is_empty() or not are_clear
}
