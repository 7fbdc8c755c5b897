// What each option rules out, and what a search does when its budget runs out.

import sim
import ../samples { Sample, table_of }
import ../subspace { Options, Outcome, find_groups }
import ./checks { groups_in, only_group, outcome_of, printed, recovers, roughly }
import ./tables { any_lists, any_options, any_tangle, odd_table, points, with_answers }

test "each option can rule a group out" {
  var sample = Sample.noise(300, 4)
  sample.plant(0, 40, [(0, 30.0), (1, 80.0)])
  expect groups_in(sample).size == 1
  expect groups_in(sample, Options { min_members: 60 }).is_empty()
  expect groups_in(sample, Options { min_density: 10.0 }).is_empty()
  expect groups_in(sample, Options { false_alarm_rate: 1e-60 }).is_empty()
  expect groups_in(sample, Options { resolution: 2 }).is_empty()
}

test "a group of up to a third is reported down to exactly its own density, and no further" {
  sample = points(each(31..=45), each(90..=100))
  density = groups_in(sample)[0].density
  expect groups_in(sample, Options { min_density: density }).size == 1
  expect groups_in(sample, Options { min_density: density.nextafter(9.0) }).is_empty()
}

test "resolution never lumps labels together" {
  sample = with_answers(200)
  expect groups_in(sample, Options { resolution: each(2, 1000) }) == groups_in(sample)
}

test "min_members applies to a whole group, and not to each of its boxes" {
  var sample = Sample.noise(3000, 3)
  sample.follow(1, 0, 2.0)
  found = only_group(sample, Options { min_members: 1500 })
  expect recovers(found, 0, 3000, roughly)
}

test "raising min_members only rules out the groups that have fewer" (seed: u32) {
  expect_same_but_for_size(if seed % 2 == 0 { Sample.tangle(seed) } else { odd_table() })
}

test "raising min_members only rules out smaller groups in a table with categories" (seed: u32) {
  expect_same_but_for_size(Sample.labeled_tangle(seed, 300))
}

fn expect_same_but_for_size(sample: Sample) {
  options = Options { ..any_options(), min_members: 10, max_steps: 1 << 56 }
  groups = groups_in(sample, options)
  for found in groups {
    stricter = Options { ..options, min_members: found.members.size }
    expect groups_in(sample, stricter).has(found)
  }
}

test "a search is either cut short or gives the full answer" {
  var sample = Sample.noise(400, 4)
  sample.plant(0, 80, [(0, 30.0), (1, 80.0)])
  sample.plant(80, 160, [(2, 60.0), (3, 10.0)])
  full = printed(groups_in(sample))
  var sizes_when_cut = Set<Int>(), has_completed = false
  for max_steps in 0..100_000 by 1000 {
    match find_groups(sample.names, sample.records, Options { max_steps }) {
      :complete(groups) => {
        expect printed(groups) == full
        has_completed = true
      }
      :cut_short(groups) => {
        expect not has_completed
        sizes_when_cut.add(groups.size)
      }
    }
  }

  expect has_completed and sizes_when_cut == Set.of([0, 1, 2])
}

test "a complete search gives the answer that any larger budget would" (seed: u32) {
  expect_any_larger_budget(if seed % 2 == 0 { Sample.tangle(seed, 150) } else { odd_table() })
}

test "a complete search of categories gives the answer of any larger budget" (seed: u32) {
  expect_any_larger_budget(Sample.labeled_tangle(seed, 120))
}

test "a complete search of related columns gives the answer of any larger budget" (seed: u32) {
  sample = any_tangle(seed, 120)
  expect_any_larger_budget(sample, any_lists(sample.names, seed))
}

fn expect_any_larger_budget(sample: Sample, related: [List<Text>] = []) {
  options = Options { ..any_options(), related }
  full = within(1 << 56, sample, options)
  expect full is :complete(_)

  // This closes in on the least budget that's enough, which is the likeliest to go wrong.
  var (too_few, enough) = (-1, 1 << 30)
  while enough - too_few > 1 {
    steps = (too_few + enough) / 2
    outcome = within(steps, sample, options)
    if outcome is :cut_short(_) {
      too_few = steps
    } else {
      expect outcome == full
      enough = steps
    }
  }

  expect within(enough + Sim.below(1000), sample, options) == full
  if enough > 0 {
    expect within(Sim.below(enough), sample, options) is :cut_short(_)
  }
}

fn within(max_steps: Size, sample: Sample, options: Options) -> Outcome {
  outcome_of(sample, Options { ..options, max_steps })
}

// Columns c0 and c9 are categories, and c9's entry is c0's, mod 4. One group has a set in c0.
fn with_coarser_copy() -> Sample {
  var sample = table_of(3000, start: 2, cell: (row, column, x) => match (row, column) {
    (0..=299, 0) => x % 2
    (_, 0) => x % 20
    (0..=299, 1) => 20 + x % 10
    (300..=499, 4) => 70 + x % 10
    (300..=499, 5) => 10 + x % 10
    else => none
  })

  for edit record in sample.records {
    record[9] = record[0].map(entry => entry - 4.0 * (entry / 4.0).floor())
  }

  sample.declare(0, 20)
  sample.declare(9, 4)
  sample
}

test "categories, related and min_members work together" {
  (sample, options) = (with_coarser_copy(), Options { related: [["c0", "c9"]] })
  expect sample.records[0].filter_map(entry => entry)
    == [0.0, 28.0, 25.0, 27.0, 35.0, 66.0, 75.0, 10.0, 82.0, 0.0]

  groups = groups_in(sample, options)
  expect printed(groups) == [
    `330 records with c0 in {"s0", "s1"} and 20 <= c1 <= 29`,
    "232 records with 70 <= c4 <= 79 and 10 <= c5 <= 20",
  ]

  expect groups_in(sample, Options { ..options, min_members: 300 }) == groups[..1]
}

test "a search of categories and related columns that has no steps is cut short, with no groups" {
  options = Options { related: [["c0", "c9"]], max_steps: 0 }
  expect outcome_of(with_coarser_copy(), options) == :cut_short([])
}
