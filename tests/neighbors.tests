// Groups that lie near each other in the same columns, or fill the table between them.

import random
import ../model
import ../samples { Sample, table_of }
import ../subspace { Range }
import ./checks { Bar, any_recovers, closely, groups_in }

// Each run has `size` records, whose c1 and c2 start at its corner.
fn squares(corners: [(Int, Int)], size: Int, start: Int) -> Sample {
  table_of(3000, start: start, cell: (row, column, x) => {
    (left, bottom) = try corners.get(row / size)
    match column {
      1 => left + x % 10
      2 => bottom + x % 10
      else => none
    }
  })
}

// The second has a density of 1.05.
test "of three squares that fill most of the table, the two that are dense enough are found" {
  groups = groups_in(squares([(20, 70), (60, 70), (65, 0)], 900, each(1..=10)))
  expect any_recovers(groups, 0, 900, closely) and any_recovers(groups, 1800, 2700, closely)
  expect groups.all(found => found.density >= 1.5) and not any_recovers(groups, 900, 1800, closely)
}

// The fourth has a density of 1.34.
test "of four squares that fill the table, the three that are dense enough are found" {
  groups = groups_in(squares([(25, 75), (35, 30), (70, 50), (75, 75)], 750, each(1..=10)))
  expect [0, 750, 1500].all(from => any_recovers(groups, from, from + 750, closely))
  expect groups.all(found => found.density >= 1.5) and not any_recovers(groups, 2250, 3000, closely)
}

// The first has a density of 1.9, though it's under 1.5 where it shares a range with the second.
test "a square is found whole, though others share parts of its ranges" {
  corners: List<(Int, Int)> = [(45, 31), (52, 50), (27, 41), (62, 34), (88, 32), (75, 13)]
  expect any_recovers(groups_in(squares(corners, 450, each(1..=10))), 0, 450, closely)
}

// This fails for about one seed in 8,000, such as 7368. That meets a limit in README.md, "A range
// ends at the edge of a bin": over a tenth of one square's members are the noise beside it.
test "each square that's clearly dense enough is found, however many fill the table" (seed: u32) {
  expect_squares(seed)
}

test "squares with only a little noise between them aren't one group" {
  expect_squares(each(656, 1035, 1112, 1288))
}

fn expect_squares(seed: Int) {
  var rng = random.new(seed + 1)
  var sample = Sample.noise(6000, 3, seed)
  count = rng.between(3, 6)
  size = [3600, 4800, 5400, 6000][rng.below(4)] / count
  var planted = List<List<Range>>()
  while planted.size < count {
    corner = List.filled_by(2, _ => 90.0 * rng.float())
    if planted.any(box => box.all(range => (range.low - corner[range.column]).abs() < 16.0)) {
      continue
    }

    planted.push(sample.plant_square(planted.size * size, (planted.size + 1) * size, corner, 10.0))
  }

  groups = groups_in(sample)
  for at, box in planted {
    if model.pair_density(box, sample.records) >= 1.8 {
      expect any_recovers(groups, at * size, (at + 1) * size, closely)
    }
  }
}

test "a group is found though a larger one is near its corner" {
  sample = table_of(3000, start: each(1..=10), cell: (row, column, x) => match (row, column) {
    (0..=299, 1) => 20 + x % 5
    (0..=299, 2) => 50 + x % 5
    (300..=449, 1) => 24 + x % 5
    (300..=449, 2) => 56 + x % 5
    else => none
  })

  groups = groups_in(sample)
  expect groups.size == 2
    and any_recovers(groups, 0, 300, closely)
    and any_recovers(groups, 300, 450, closely)
}

// The gap between the two may be hidden in a bin, and then they touch and are one group.
test "no group is lost beside another, whichever corner it's near" (seed: u32) {
  expect_both_at_corner(seed)
}

test "no group is lost at another's corner where their gap is filled by chance or hidden in a bin" {
  expect_both_at_corner(each(1555, 1683, 2528, 5784))
}

fn expect_both_at_corner(seed: Int) {
  var rng = random.new(seed + 1)
  var sample = Sample.noise(3000, 2, seed)
  (large, small, width) = (rng.between(300, 500), rng.between(120, 200), rng.between(4, 6))
  (apart, gap) = (rng.below(2), rng.between(1, 2))
  for column in 0..2 {
    start = rng.between(20, 70)
    distance = if column == apart { width + gap } else { width - rng.between(1, 2) }
    other = start + if rng.chance(0.5) { distance } else { -distance }
    sample.fill(0, large, column, (edit values) => F64(start + values.below(width)))
    sample.fill(large, large + small, column, (edit values) => F64(other + values.below(width)))
    sample.fill(large + small, 3000, column, (edit values) => F64(values.below(100)))
  }

  groups = groups_in(sample)
  for (from, to) in [(0, large), (large, large + small)] {
    expect any_recovers(groups, from, to, Bar { share: 75 })
  }
}
