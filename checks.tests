// How the tests search a sample, and judge what it gives.

import ./model
import ./samples { Sample }
import ./subspace { Group, Options, Outcome, find_groups }

// Searches a sample, with its own categories, and checks each group's members against the model.
pub fn outcome_of(sample: Sample, options: Options = Options {}) -> Outcome {
  outcome =
    find_groups(sample.names, sample.records, Options { ..options, categories: sample.categories })
  for found in groups_so_far(outcome) {
    expect found.members == model.members(found.description, sample.records)
  }

  outcome
}

// The same, for a search that has to be complete.
pub fn groups_in(sample: Sample, options: Options = Options {}) -> List<Group> {
  :complete(groups) = outcome_of(sample, options) else panic("the search was cut short")
  groups
}

pub fn only_group(sample: Sample, options: Options = Options {}) -> Group {
  [found] = groups_in(sample, options) else panic("there's one group")
  found
}

pub fn groups_so_far(outcome: Outcome) -> List<Group> {
  match outcome {
    :complete(groups) | :cut_short(groups) => groups
  }
}

// What a group has to show to count as some planted records. Each test sets its own.
pub data Bar {
  share: Int = 0,     // The group has at least this percentage of the planted records.
  purity: Int = 0,    // They're at least this percentage of its members.
  size: Int? = none,  // It has this many members, give or take 5%.
}

pub const roughly = Bar { share: 85, purity: 60 }
pub const mostly = Bar { share: 75, purity: 75 }
pub const closely = Bar { share: 90, purity: 90 }

// Here and below, the planted records are those from `from` up to `to`.
pub fn planted_in(found: Group, from: Size, to: Size) -> Int {
  found.members.count(row => from <= row < to)
}

pub fn recovers(found: Group, from: Size, to: Size, bar: Bar) -> Bool {
  (hits, size) = (planted_in(found, from, to), bar.size else found.members.size)
  hits * 100 >= (to - from) * bar.share
    and hits * 100 >= found.members.size * bar.purity
    and (found.members.size - size).abs() * 100 <= size * 5
}

pub fn any_recovers(groups: [Group], from: Size, to: Size, bar: Bar) -> Bool {
  groups.any(found => recovers(found, from, to, bar))
}

// Returns the groups that have just these columns.
pub fn on_columns(groups: [Group], names: [Text]) -> List<Group> {
  groups.filter(found => found.columns == names)
}

// Names each group by its columns, in alphabetical order.
pub fn columns_of(groups: [Group]) -> List<Text> {
  groups.map(found => found.columns.join(" ")).sorted()
}

// Every other test would pass if `recovers` were too easy to meet.
test "a group only recovers planted records if it meets each part of the bar" {
  var sample = Sample.noise(0, 2)
  sample.records.grow_by(40, [1.0, 1.0])
  sample.records.grow_by(100, [0.0, 0.0])
  found = groups_in(sample)[0]
  expect planted_in(found, 10, 60) == 30
  expect recovers(found, 10, 60, Bar { share: 60, purity: 75, size: 42 })
  for bar in [Bar { share: 61 }, Bar { purity: 76 }, Bar { size: 43 }, Bar { size: 38 }] {
    expect not any_recovers([found], 10, 60, bar)
  }
}
