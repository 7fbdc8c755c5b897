// The answer doesn't depend on how the records, the labels or the relations are listed.

import random
import ../samples { Sample }
import ../subspace { Options, find_groups }
import ./checks { groups_in, groups_so_far, only_group, outcome_of, printed }
import ./tables { any_lists, any_options, any_tangle, letters, odd_table, three_regions }

test "the order of the records doesn't matter" {
  var sample = Sample.noise(1000, 5)
  sample.follow(1, 0, 5.0)
  sample.plant(0, 100, [(2, 30.0), (3, 80.0)])
  forward = printed(groups_in(sample))
  sample.records.reverse()
  expect printed(groups_in(sample)) == forward and forward.size >= 2
}

test "the order of the records doesn't matter, whatever the table and options" (seed: u32) {
  expect_any_order(if seed % 2 == 0 { Sample.tangle(seed) } else { odd_table() }, seed)
}

test "the order of the records doesn't matter in a table with categories" (seed: u32) {
  expect_any_order(Sample.labeled_tangle(seed), seed)
}

fn expect_any_order(sample: Sample, seed: Int) {
  options = Options { ..any_options(), categories: sample.categories }
  var order = List.filled_by(sample.records.size, row => Size(row)), rng = random.new(seed)
  rng.shuffle(edit order)

  plain = find_groups(sample.names, sample.records, options)
  shuffled = find_groups(sample.names, order.map(row => sample.records[row]), options)
  expect (shuffled is :complete(_)) == (plain is :complete(_))
  expect groups_so_far(shuffled).map(found => {
    ("{found}", found.density, found.members.map(row => order[row]).sorted())
  }) == groups_so_far(plain).map(found => ("{found}", found.density, found.members))
}

test "listing the labels backward, and one that no record has, changes nothing" {
  var sample = three_regions()
  sample.categories[0].labels = letters().reversed() + ["zz"]
  for edit record in sample.records { record[0] = record[0].map(entry => 19.0 - entry) }
  (found, plain) = (only_group(sample), only_group(three_regions()))
  expect ("{found}", found.members, found.density) == ("{plain}", plain.members, plain.density)
}

test "it doesn't matter how labels are listed, or if no record has some" (seed: u32) {
  sample = Sample.labeled_tangle(seed)
  var relisted = copy sample, rng = random.new(seed)
  for edit category in relisted.categories {
    before = copy category.labels
    category.labels.append(List.filled_by(rng.below(500), at => "{at} unused"))
    rng.shuffle(edit category.labels)
    column = sample.names.find(category.name) else panic("it's a column")
    positions = Map.of_pairs(List.filled_by(category.labels.size, at => (category.labels[at], at)))
    for edit record in relisted.records {
      record[column] =
        record[column].map(entry => F64(positions[before[entry.to_int() else panic("it's whole")]]))
    }
  }

  rng.shuffle(edit relisted.categories)
  options = any_options()
  (plain, changed) = (outcome_of(sample, options), outcome_of(relisted, options))
  expect (changed is :complete(_)) == (plain is :complete(_))
  expect groups_so_far(changed).map(found => ("{found}", found.density, found.members))
    == groups_so_far(plain).map(found => ("{found}", found.density, found.members))
}

test "it doesn't matter how the same relations are listed" (seed: u32) {
  sample = any_tangle(seed, 500)
  options = Options { ..any_options(), related: any_lists(sample.names, seed) }
  var shuffled = copy options.related, pairs = List<List<Text>>(), rng = random.new(seed)
  rng.shuffle(edit shuffled)
  for edit list in shuffled {
    rng.shuffle(edit list)
    for at, name in list { pairs.append(list[..at].map(earlier => [name, earlier])) }
  }

  for related in [shuffled, pairs] {
    expect outcome_of(sample, Options { ..options, related }) == outcome_of(sample, options)
  }
}

test "lists that relate nothing change nothing, on any budget" (seed: u32) {
  (sample, options) = (any_tangle(seed, 500), any_options())
  related = any_lists(sample.names, seed).map(list => copy list.first_items(1))
  expect outcome_of(sample, Options { ..options, related }) == outcome_of(sample, options)
}
