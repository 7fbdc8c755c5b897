// Tries the rules of NOTES.md on generated tables and options, against the model.

import random
import sim
import ./model
import ./samples { Sample }
import ./subspace { Options }
import ./tests/checks {
  Bar, checked_groups, groups_in, hardly_ever, is_large, only_group, recovers,
}
import ./tests/tables { Cell, any_lists, any_options, any_tangle, odd_table, paired }

type Copies = Int where 1 <= it <= 6
type Resolution = Int where 2 <= it <= 12

test "the groups of any table keep the rules" (
  rows: List<([Cell; 3], Copies)>,
  resolution: Resolution,
  is_strict: Bool,
) {
  var sample = Sample.noise(0, 3)
  for (cells, copies) in rows {
    sample.records.grow_by(copies, cells.map(cell => cell.value))
  }

  min_density = if is_strict { 2.0 } else { 1.0 }
  options = Options { resolution, min_density, min_members: 2, false_alarm_rate: 1.0 }
  for found in checked_groups(sample, options) {
    for range in found.description.alternatives[0] {
      expected = model.expected_members(found.description, sample.records, range.column)
      expect F64(found.members.size) >= min_density * expected or is_large(found, sample)
    }
  }
}

test "the groups of a wide table of odd values keep the rules" (_run: u8) {
  _ = checked_groups(odd_table(), any_options())
}

// Moves a value from about 0 to 100 to where floats are at their worst.
type Scaling = unchanged | huge | subnormal | crowded | negative

fn Scaling.apply(self, value: F64) -> F64 {
  match self {
    :unchanged => value
    :huge => ((value - 50.0) * 3.5e306).clamp(F64.min_value(), F64.max_value())
    :subnormal => (value - 50.0) * 5e-324
    :crowded => 1.0 + value * F64.epsilon()
    :negative => -(value / 10.0).exp()
  }
}

test "the groups of tangled shapes keep the rules, at any scale" (seed: u32) {
  var sample = Sample.tangle(seed, 200)
  scalings = sample.names.map(_ => sim.one_of(Scaling.all))
  for edit record in sample.records {
    for column, edit value in record { value = value.map(number => scalings[column].apply(number)) }
  }

  _ = checked_groups(sample, any_options())
}

// The generated tests would pass on tables that had no groups.
test "tangled shapes give groups that are grown, nested and joined" {
  var (grown, nested, joined) = (0, 0, 0)
  for seed in 0..60 {
    groups = checked_groups(Sample.tangle(seed, 200), Options { false_alarm_rate: 1.0 })
    grown += groups.count(found => found.columns.size >= 4)
    joined += groups.count(found => found.description.alternatives.size >= 2)
    nested += groups.count(found => groups.any(other => {
      other.columns.size < found.columns.size and other.columns.all(name => found.columns.has(name))
    }))
  }

  expect grown >= 10 and nested >= 3 and joined >= 3
}

test "groups with sets keep the rules" (seed: u32) {
  _ = checked_groups(Sample.labeled_tangle(seed, 300), any_options())
}

test "tangled shapes give groups with several labels, and with several sets" {
  var (pooled, paired) = (0, 0)
  for seed in 0..100 {
    groups = checked_groups(Sample.labeled_tangle(seed, 300), Options { false_alarm_rate: 1.0 })
    for found in groups {
      sets = found.description.sets
      if sets.any(set => set.labels.size >= 2) { pooled += 1 }
      if sets.size >= 2 { paired += 1 }
    }
  }

  expect pooled >= 20 and paired >= 20
}

test "any labels may share a set, however they're spelled" (seed: u32) {
  expect_planted_labels(seed)
}

test "large groups of two sets that were once missed are found" {
  expect_planted_labels(each(3016, 3416, 4842))
}

// The group has one or two sets, and as many ranges as make two or three columns.
fn expect_planted_labels(seed: Int) {
  var rng = random.new(seed + 1)
  var sample = Sample.noise(1500, 6, seed)
  for column in 0..3 { sample.categorize(column, [20, 40, 200][rng.below(3)]) }
  (size, set_count) = (rng.between(200, 1100), rng.between(1, 2))
  var planted = List<List<Int>>()
  for column in 0..set_count {
    labels = rng.sample(List.filled_by(20, position => position), rng.between(1, 3)).sorted()
    sample.fill(0, size, column, (edit values) => F64(labels[values.below(labels.size)]))
    planted.push(labels)
  }

  ranged = copy sample.names[3..][..rng.between(2, 3) - set_count]
  for at, _ in ranged { sample.plant(0, size, [(3 + at, 100.0 * rng.float())]) }
  found = only_group(sample, hardly_ever)
  expect found.columns == sample.names[..set_count] + ranged
  expect found.description.sets.map(set => set.labels.map(label => Int(label.position)).sorted())
    == planted
  expect recovers(found, 0, size, Bar { share: 90 })
}

test "groups keep the rules, whichever columns are related" (seed: u32) {
  sample = any_tangle(seed, 200)
  _ = checked_groups(sample, Options { ..any_options(), related: any_lists(sample.names, seed) })
}

test "tangled shapes give groups that related columns rule out, and others in their place" {
  var (ruled_out, grown) = (0, 0)
  for seed in 0..60 {
    sample = any_tangle(seed, 200)
    options = Options { false_alarm_rate: 1.0, related: any_lists(sample.names, seed) }
    plain = groups_in(sample, Options { ..options, related: [] })
    if not plain.any(found => model.has_related(found, options.related)) { continue }
    ruled_out += 1
    grown += checked_groups(sample, options).count(found => found.columns.size >= 3)
  }

  expect ruled_out >= 15 and grown >= 5
}

test "a group is found, however many columns are related to its own" (seed: u32) {
  expect_found_among_copies(seed)
}

test "nothing else is reported where a group is repeated in the columns related to its own" {
  expect_found_among_copies(each(35, 867, 1562153900))
}

test "a chance piece of a group isn't reported in a copy of its column" {
  expect_found_among_copies(each(101035, 110537, 302661, 307934, 402601))
}

// Four of the columns are copies of others, which may be a little off, or turned into labels.
fn expect_found_among_copies(seed: Int) {
  var rng = random.new(seed + 1)
  var sample = Sample.noise(1200, 8, seed)
  var columns = List.filled_by(8, column => Size(column))
  rng.shuffle(edit columns)
  (size, width) = (rng.between(150, 1000), rng.between(2, 3))
  sample.plant(0, size, columns[..width].map(column => (column, 5.0 + 90.0 * rng.float())))
  var related = columns[..4].map(column => List.filled(1, sample.names[column]))
  for column in columns[4..] {
    leader = rng.below(4)
    sample.follow(column, columns[leader], if rng.chance(0.5) { 0.0 } else { rng.float() })
    if rng.chance(0.3) { sample.categorize(column, 20) }
    related[leader].push(sample.names[column])
  }

  groups = groups_in(sample, Options { ..hardly_ever, related })
  expect groups[0].columns.size == width and recovers(groups[0], 0, size, Bar { share: 75 })
  for found in groups {
    expect not model.has_related(found, related)
    expect recovers(found, 0, size, Bar { purity: 75 })
  }

  // A label may cut off enough records for a group, and then the wider version is reported too.
  expect groups.size == 1 or not groups[0].description.sets.is_empty()
}
