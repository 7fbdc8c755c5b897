// Independent columns give no groups, beyond what false_alarm_rate allows.

import random
import ../samples { Sample }
import ../subspace { Options }
import ./checks { groups_in, hardly_ever, outcome_of }

test "noise has no groups" {
  expect groups_in(Sample.noise(each(30, 300, 3000), 12, each(1..=5))).is_empty()
}

test "a table that's too small for a group has none" {
  expect groups_in(Sample.noise(each(0, 1, 2), each(0, 1, 2))).is_empty()
  expect groups_in(Sample.noise(500, 1)).is_empty()
}

test "columns that are skewed, or missing together, aren't taken for a group" {
  var sample = Sample.noise(3000, 6, each(1..=3))
  for column in 0..6 {
    sample.fill(0, 3000, column, (edit rng) => rng.normal().exp())
    if column < 3 { sample.fill(0, 2400, column, (edit _rng) => none) }
  }

  expect groups_in(sample).is_empty()
}

test "independent columns give no groups, however sharply each is peaked" (seed: u32) {
  var rng = random.new(Int(seed) + 1)
  var sample = Sample.noise(rng.between(50, 1500), 4, seed)
  for column in 0..4 {
    (share, start) = (rng.float().sqrt(), 90.0 * rng.float())
    width = [0.0, 0.01, 1.0, 10.0][rng.below(4)]
    sample.fill(0, sample.records.size, column, (edit values) => {
      if values.chance(share) { start + width * values.float() } else { 100.0 * values.float() }
    })
  }

  expect outcome_of(sample, hardly_ever) == :complete([])
}

test "independent columns give no groups, whatever their shapes" (seed: u32) {
  sample = Sample.mixed_noise(seed, 1000)
  expect outcome_of(sample, hardly_ever) == :complete([])
}

test "independent columns give no groups, however many labels they have" (seed: u32) {
  expect outcome_of(Sample.labeled_noise(seed, 1000), hardly_ever) == :complete([])
}

test "noise gives a group no more often than false_alarm_rate says" {
  per_cent = each(1, 10)
  options = Options { false_alarm_rate: F64(per_cent) / 100.0, min_members: 2 }
  var alarms = 0
  for seed in 0..500 {
    sample = Sample.mixed_noise(seed, 200)
    if outcome_of(sample, options) != :complete([]) { alarms += 1 }
  }

  expect alarms <= 5 * per_cent
}

test "noise with categories gives a group no more often than false_alarm_rate says" {
  per_cent = each(1, 10)
  options = Options { false_alarm_rate: F64(per_cent) / 100.0, min_members: 2 }
  var alarms = 0
  for seed in 0..500 {
    if outcome_of(Sample.labeled_noise(seed, 200), options) != :complete([]) { alarms += 1 }
  }

  expect alarms <= 5 * per_cent
}
