// How the tests search a sample, and judge what it gives.

import ./model
import ./samples { Sample }
import ./subspace { Group, Options, Outcome, find_groups }

// Searches a sample, with its own categories, and checks each group's members against the model.
pub fn outcome_of(sample: Sample, options: Options = Options {}) -> Outcome {
  outcome =
    find_groups(sample.names, sample.records, Options { ..options, categories: sample.categories })
  for found in groups_so_far(outcome) {
    expect found.members == model.members(found.description, sample.records)
  }

  outcome
}

// The same, for a search that has to be complete.
pub fn groups_in(sample: Sample, options: Options = Options {}) -> List<Group> {
  :complete(groups) = outcome_of(sample, options) else panic("the search was cut short")
  groups
}

pub fn only_group(sample: Sample, options: Options = Options {}) -> Group {
  [found] = groups_in(sample, options) else panic("there's one group")
  found
}

pub fn groups_so_far(outcome: Outcome) -> List<Group> {
  match outcome {
    :complete(groups) | :cut_short(groups) => groups
  }
}
