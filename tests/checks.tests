// How the tests search a sample, and judge what it gives.

import ../model
import ../samples { Sample }
import ../subspace { Description, Group, Options, Outcome, find_groups }

// Searches a sample, with its own categories, and checks each group's members against the model.
pub fn outcome_of(sample: Sample, options: Options = Options {}) -> Outcome {
  outcome =
    find_groups(sample.names, sample.records, Options { ..options, categories: sample.categories })
  for found in groups_so_far(outcome) {
    expect found.members == model.members(found.description, sample.records)
  }

  outcome
}

// The same, for a search that has to be complete.
pub fn groups_in(sample: Sample, options: Options = Options {}) -> List<Group> {
  :complete(groups) = outcome_of(sample, options) else panic("the search was cut short")
  groups
}

pub fn only_group(sample: Sample, options: Options = Options {}) -> Group {
  [found] = groups_in(sample, options) else panic("there's one group")
  found
}

pub fn groups_so_far(outcome: Outcome) -> List<Group> {
  match outcome {
    :complete(groups) | :cut_short(groups) => groups
  }
}

// What a group has to show to count as some planted records. Each test sets its own.
pub data Bar {
  share: Int = 0,     // The group has at least this percentage of the planted records.
  purity: Int = 0,    // They're at least this percentage of its members.
  size: Int? = none,  // It has this many members, give or take 5%.
}

pub const roughly = Bar { share: 85, purity: 60 }
pub const mostly = Bar { share: 75, purity: 75 }
pub const closely = Bar { share: 90, purity: 90 }

// Here and below, the planted records are those from `from` up to `to`.
pub fn planted_in(found: Group, from: Size, to: Size) -> Int {
  found.members.count(row => from <= row < to)
}

pub fn recovers(found: Group, from: Size, to: Size, bar: Bar) -> Bool {
  (hits, size) = (planted_in(found, from, to), bar.size else found.members.size)
  hits * 100 >= (to - from) * bar.share
    and hits * 100 >= found.members.size * bar.purity
    and (found.members.size - size).abs() * 100 <= size * 5
}

pub fn any_recovers(groups: [Group], from: Size, to: Size, bar: Bar) -> Bool {
  groups.any(found => recovers(found, from, to, bar))
}

// Returns the groups that have just these columns.
pub fn on_columns(groups: [Group], names: [Text]) -> List<Group> {
  groups.filter(found => found.columns == names)
}

// Names each group by its columns, in alphabetical order.
pub fn columns_of(groups: [Group]) -> List<Text> {
  groups.map(found => found.columns.join(" ")).sorted()
}

// Every other test would pass if `recovers` were too easy to meet.
test "a group only recovers planted records if it meets each part of the bar" {
  var sample = Sample.noise(0, 2)
  sample.records.grow_by(40, [1.0, 1.0])
  sample.records.grow_by(100, [0.0, 0.0])
  found = groups_in(sample)[0]
  expect planted_in(found, 10, 60) == 30
  expect recovers(found, 10, 60, Bar { share: 60, purity: 75, size: 42 })
  for bar in [Bar { share: 61 }, Bar { purity: 76 }, Bar { size: 43 }, Bar { size: 38 }] {
    expect not any_recovers([found], 10, 60, bar)
  }
}

// Chance gives a group at the rate that the options allow, and generated tests try many tables.
pub const hardly_ever = Options { false_alarm_rate: 1e-6 }

// Returns the groups of a search, complete or not, once they've been checked against the model.
pub fn checked_groups(sample: Sample, options: Options) -> List<Group> {
  groups = groups_so_far(outcome_of(sample, options))
  for found in groups {
    expect_rules(found, sample, options)
    expect not model.is_explained(found, groups, sample.records.size)
    expect not is_implied(found, groups, sample, options.min_density)
  }

  groups
}

fn expect_rules(found: Group, sample: Sample, options: Options) {
  expect model.parse("{found.description}", sample.names, sample.categories) == found.description
  expect found.members.size >= options.min_members
  expect found.columns.size >= 2 and not model.has_related(found, options.related)
  expect found.columns == sample.names.filter(name => found.columns.has(name))
  labeled = found.columns.filter(name => sample.categories.any(category => category.name == name))
  expect found.description.sets.map(set => set.name) == labeled
  for ranges in found.description.alternatives {
    ranged = found.columns.filter(name => not labeled.has(name))
    expect ranges.map(range => sample.names[range.column]) == ranged
    expect ranges.map(range => range.name) == ranged
    expect found.description.alternatives.count(other => model.lies_within(ranges, other)) == 1
    box = Description { alternatives: [ranges], sets: found.description.sets }
    for set in box.sets {
      expect set.labels.all(
        label => model.earns_place(label, set.column, box, sample.records, options.false_alarm_rate)
      )
    }
  }

  var weakest = F64.infinity()
  for column in model.columns_of(found.description) {
    expected = model.expected_members(found.description, sample.records, column)
    expect F64(found.members.size) > expected
    expect model.is_dense_enough(found.description, sample.records, column, options.min_density)
    weakest = min(weakest, F64(found.members.size) / expected)
    expect found.members.all(row => sample.records[row][column] is some(v) and not v.is_nan())
  }

  expect found.density.is_near(weakest, 1e-9)
  expect found.density >= options.min_density or is_large(found, sample)
}

pub fn is_large(found: Group, sample: Sample) -> Bool {
  found.members.size * 3 > model.complete_count(found.description, sample.records)
}

// Pruning asks more of a box than rule 4 does: some range or set has to pick out something denser
// among the members of every simpler box that it lies in.
fn is_implied(found: Group, groups: [Group], sample: Sample, min_density: F64) -> Bool {
  [ranges] = found.description.alternatives else return false
  hosts = model.hosts_of(found, groups).filter(host => host.description.alternatives.size == 1)
  sides = ranges.map(range => Description { alternatives: [[range]] })
    + found.description.sets.map(set => Description { alternatives: [[]], sets: [set] })
  sides.all(side => hosts.any(host => {
    inside = host.members.count(row => side.fits(sample.records[row]))
    host.columns.has(sample.names[model.columns_of(side)[0]])
      and (inside == host.members.size or F64(host.members.size) / F64(inside) < min_density)
  }))
}

// Prints a group's sets, and then names the columns of its ranges.
pub fn outline(found: Group) -> Text {
  [ranges] = found.description.alternatives else panic("it's one box")
  (found.description.sets.map(set => "{set}") + ranges.map(range => range.name)).join(", ")
}

pub fn outlines(sample: Sample) -> List<Text> {
  groups_in(sample).map(found => outline(found)).sorted()
}

pub fn printed(groups: [Group]) -> List<Text> { groups.map(found => "{found}") }
