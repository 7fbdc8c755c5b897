// Checks every group of some generated tables and options against the model, which has the rules of
// NOTES.md. No test here knows what the groups should be.

import sim
import ../model
import ../samples { Sample }
import ../subspace { Options }
import ./checks { checked_groups, groups_in, is_large }
import ./tables { Cell, any_lists, any_options, any_tangle, odd_table, paired }

type Copies = Int where 1 <= it <= 6
type Resolution = Int where 2 <= it <= 12

test "the groups of any table keep the rules" (
  rows: List<([Cell; 3], Copies)>,
  resolution: Resolution,
  is_strict: Bool,
) {
  var sample = Sample.noise(0, 3)
  for (cells, copies) in rows {
    sample.records.grow_by(copies, cells.map(cell => cell.value))
  }

  min_density = if is_strict { 2.0 } else { 1.0 }
  options = Options { resolution, min_density, min_members: 2, false_alarm_rate: 1.0 }
  for found in checked_groups(sample, options) {
    for range in found.description.alternatives[0] {
      expected = model.expected_members(found.description, sample.records, range.column)
      expect F64(found.members.size) >= min_density * expected or is_large(found, sample)
    }
  }
}

test "the groups of a wide table of odd values keep the rules" (_run: u8) {
  _ = checked_groups(odd_table(), any_options())
}

// Moves a value from about 0 to 100 to where floats are at their worst.
type Scaling = unchanged | huge | subnormal | crowded | negative

fn Scaling.apply(self, value: F64) -> F64 {
  match self {
    :unchanged => value
    :huge => ((value - 50.0) * 3.5e306).clamp(F64.min_value(), F64.max_value())
    :subnormal => (value - 50.0) * 5e-324
    :crowded => 1.0 + value * F64.epsilon()
    :negative => -(value / 10.0).exp()
  }
}

test "the groups of tangled shapes keep the rules, at any scale" (seed: u32) {
  var sample = Sample.tangle(seed, 200)
  scalings = sample.names.map(_ => sim.one_of(Scaling.all))
  for edit record in sample.records {
    for column, edit value in record { value = value.map(number => scalings[column].apply(number)) }
  }

  _ = checked_groups(sample, any_options())
}

// The generated tests would pass on tables that had no groups.
test "tangled shapes give groups that are grown, nested and joined" {
  var (grown, nested, joined) = (0, 0, 0)
  for seed in 0..60 {
    groups = checked_groups(Sample.tangle(seed, 200), Options { false_alarm_rate: 1.0 })
    grown += groups.count(found => found.columns.size >= 4)
    joined += groups.count(found => found.description.alternatives.size >= 2)
    nested += groups.count(found => groups.any(other => {
      other.columns.size < found.columns.size and other.columns.all(name => found.columns.has(name))
    }))
  }

  expect grown >= 10 and nested >= 3 and joined >= 3
}

test "groups with sets keep the rules" (seed: u32) {
  _ = checked_groups(Sample.labeled_tangle(seed, 300), any_options())
}

test "tangled shapes give groups with several labels, and with several sets" {
  var (pooled, paired) = (0, 0)
  for seed in 0..100 {
    groups = checked_groups(Sample.labeled_tangle(seed, 300), Options { false_alarm_rate: 1.0 })
    for found in groups {
      sets = found.description.sets
      if sets.any(set => set.labels.size >= 2) { pooled += 1 }
      if sets.size >= 2 { paired += 1 }
    }
  }

  expect pooled >= 20 and paired >= 20
}

test "groups keep the rules, whichever columns are related" (seed: u32) {
  sample = any_tangle(seed, 200)
  _ = checked_groups(sample, Options { ..any_options(), related: any_lists(sample.names, seed) })
}

test "tangled shapes give groups that related columns rule out, and others in their place" {
  var (ruled_out, grown) = (0, 0)
  for seed in 0..60 {
    sample = any_tangle(seed, 200)
    options = Options { false_alarm_rate: 1.0, related: any_lists(sample.names, seed) }
    plain = groups_in(sample, Options { ..options, related: [] })
    if not plain.any(found => model.has_related(found, options.related)) { continue }
    ruled_out += 1
    grown += checked_groups(sample, options).count(found => found.columns.size >= 3)
  }

  expect ruled_out >= 15 and grown >= 5
}
