// Finds groups of records that are tight in only some of their many columns.

pub module

must not panic
must terminate

import ./budget { Budget }
import ./categories as categorical {
  are_categories_of, has_known_labels, is_as_declared, position_among,
}
import ./description
import ./grid { Grid, are_records_of, described_as_declared }
import ./group
import ./independence { Standard, max_records }
import ./joining { groups_of, join, names_are_apart }
import ./overlaps { is_explained, without_explained }
import ./pruning { prune }
import ./related { are_lists_of, has_no_related }
import ./search { Findings, search }

pub type Category = categorical.Category
pub type Range = description.Range
pub type Label = description.Label
pub type LabelSet = description.LabelSet
pub type Description = description.Description
pub type Group = group.Group

// A group can be made of many small boxes, so the search doesn't ask more than this of one.
const enough_for_a_box = 10

pub data Options {
  // Each column has to make a group this many times as dense as independence predicts. At least 1.
  // A group that's over a third of the records needs less, as README.md says.
  min_density: F64 = 1.5,
  // About how often pure noise may give a group. It's above 0, and at most 1.
  false_alarm_rate: F64 = 0.01,
  min_members: Size = 10,
  // A bin holds at most one part in this many of a column's values, and of their spread. It's at
  // least 2. The default is the square root of the number of records, kept from 4 to 50.
  resolution: Int? = none,
  // The budget of the search. A step looks at one value of one record, or at one cell. Binning
  // before the search, and pruning and listing members after it, aren't counted.
  max_steps: Size = 10_000_000_000,
  // The columns whose entries are the positions of labels, and not measurements.
  categories: List<Category> = [],
  // Lists of columns that are known to go together. No group has two columns that one list names.
  related: List<List<Text>> = [],
}

// A search that ran out of steps has the groups that it had found by then. Others may be missing.
pub type Outcome = complete(List<Group>) | cut_short(List<Group>)

// Rows and columns are counted from 0.
pub type Problem =
  | repeated_name(Text)
  | too_many_records
  | wrong_size(row: Size)
  | infinite_value(row: Size, column: Size)
  | bad_min_density
  | bad_false_alarm_rate
  | bad_resolution
  | unknown_category(name: Text)
  | repeated_category(name: Text)
  | repeated_label(name: Text, label: Text)
  | not_a_label(row: Size, name: Text)
  | unknown_related(name: Text)
  | repeated_related(name: Text)

Problem is Shown {
  fn text(self) -> Text {
    match self {
      :repeated_name(name) => "two columns are named {name}"
      :too_many_records => "a table can have at most {max_records.with_commas()} records"
      :wrong_size(row) => "record {row} doesn't have one entry for each column"
      :infinite_value(row, column) => "record {row} is infinite in column {column}"
      :bad_min_density => "min_density has to be at least 1"
      :bad_false_alarm_rate => "false_alarm_rate has to be above 0 and at most 1"
      :bad_resolution => "resolution has to be at least 2"
      :unknown_category(name) => "categories names {name}, which isn't a column"
      :repeated_category(name) => "categories names {name} twice"
      :repeated_label(name, label) =>
        "column {name} lists the label {description.quoted(label)} twice"
      :not_a_label(row, name) =>
        "record {row} has an entry in column {name} that isn't the position of a label"
      :unknown_related(name) => "related names {name}, which isn't a column"
      :repeated_related(name) => "a list in related names {name} twice"
    }
  }
}

// Each record has an entry for each name. An entry that's none or NaN is a missing value.
pub fn find_groups(names: [Text], records: [List<F64?>], options: Options = Options {}) -> Outcome
    fails Problem {
  claim succeeds
    == (are_sensible(options)
      and is_table(names, records)
      and are_sound(options.categories, names, records)
      and are_lists_of(names, options.related))
  claim if succeeds and result is :complete(groups) | :cut_short(groups) {
    every found in groups {
      group.keeps_rules(found, names, records, options.min_members, options.min_density)
        and not is_explained(found, groups)
    }
  }

  claim if succeeds and result is :complete(groups) | :cut_short(groups) {
    every found in groups { is_as_declared(found.description, options.categories) }
  }

  claim if succeeds and result is :complete(groups) | :cut_short(groups) {
    every found in groups { has_no_related(found.columns, options.related) }
  }

  // Whatever the margin for a large group, no smaller one gets it.
  claim if succeeds and result is :complete(groups) | :cut_short(groups) {
    every found in groups {
      found.density >= options.min_density or group.has_over_a_third(found, names, records)
    }
  }

  claim if succeeds {
    (result is :complete(_)) == (search returned Findings { is_complete: true, .. })
  }

  claim if succeeds { (result is :cut_short(_)) == (Budget.spend failed _) }

  // The search has the budget that was asked for, and there's no other.
  claim before Budget.new(steps) { steps == options.max_steps }
  claim Budget.new.calls.size <= 1

  check_options(options)
  check_table(names, records)
  check_categories(options.categories, names, records)
  check_related(options.related, names)

  parts = options.resolution else records.size.isqrt().clamp(4, 50)
  cells = Grid.new(names, records, parts, options.categories, options.related)
  standard = Standard {
    min_members: min(options.min_members, enough_for_a_box),
    min_density: options.min_density,
    min_surprise: cells.pair_block_count().ln() - options.false_alarm_rate.ln(),
    min_label_surprise: -options.false_alarm_rate.ln(),
  }

  findings = search(cells, standard, Budget.new(options.max_steps))
  kept = prune(findings.finds, findings.shadows, cells, standard)
  chains = join(kept, findings.finds + findings.spares, cells)
  joined = groups_of(chains, cells, names, records, standard)
  prove every found in joined { is_as_declared(found.description, options.categories) } by {
    described_as_declared(cells, found.description, options.categories)
  }

  prove every found in joined { has_no_related(found.columns, options.related) } by {
    names_are_apart(found, names, cells.relations, options.related)
  }

  groups = without_explained(joined.filter(found => found.members.size >= options.min_members))
  if findings.is_complete { :complete(groups) } else { :cut_short(groups) }
}

fn check_options(options: Options) fails Problem {
  claim succeeds == are_sensible(options)

  if options.min_density.is_nan() or options.min_density < 1.0 { fail :bad_min_density }
  if not (0.0 < options.false_alarm_rate <= 1.0) { fail :bad_false_alarm_rate }
  if options.resolution is some(parts) and parts < 2 { fail :bad_resolution }
}

fn check_table(names: [Text], records: [List<F64?>]) fails Problem {
  claim succeeds == is_table(names, records)

  var seen = Set<Text>()
  for name in names {
    if not seen.add(name) { fail :repeated_name(name) }
  }

  if records.size > max_records { fail :too_many_records }
  for row, record in records {
    if record.size != names.size { fail :wrong_size(row) }
    for column, value in record {
      if value is some(number) and number.abs() == F64.infinity() {
        fail :infinite_value(row, column)
      }
    }
  }
}

fn check_categories(categories: [Category], names: [Text], records: [List<F64?>]) fails Problem {
  proved require is_table(names, records)
  claim succeeds == are_sound(categories, names, records)

  var seen = Set<Text>()
  for category in categories {
    if not seen.add(category.name) { fail :repeated_category(category.name) }
    check_category(category, names, records)
  }
}

fn check_category(category: Category, names: [Text], records: [List<F64?>]) fails Problem {
  proved require is_table(names, records)
  claim succeeds
    == (names.has(category.name)
      and category.labels.all_distinct(label => label)
      and has_known_labels(names, records, category))

  column = names.find(category.name) else fail :unknown_category(category.name)
  var seen = Set<Text>()
  for label in category.labels {
    if not seen.add(label) { fail :repeated_label(category.name, label) }
  }

  for row, record in records {
    entry = record[column] else continue
    if not entry.is_nan() and position_among(category.labels, entry) is none {
      fail :not_a_label(row, category.name)
    }
  }
}

fn check_related(lists: [List<Text>], names: [Text]) fails Problem {
  claim succeeds == are_lists_of(names, lists)

  columns = Set.of(names)
  for list in lists {
    var seen = Set<Text>()
    for name in list {
      if not columns.has(name) { fail :unknown_related(name) }
      if not seen.add(name) { fail :repeated_related(name) }
    }
  }
}

// The claims are written in these terms, which share nothing with the code above.

spec fn are_sensible(options: Options) -> Bool {
  options.min_density >= 1.0
    and 0.0 < options.false_alarm_rate <= 1.0
    and (options.resolution else 2) >= 2
}

spec fn is_table(names: [Text], records: [List<F64?>]) -> Bool {
  names.all_distinct(name => name)
    and records.size <= max_records
    and are_records_of(names, records)
}

spec fn are_sound(categories: [Category], names: [Text], records: [List<F64?>]) -> Bool {
  are_categories_of(names, categories)
    and every category in categories { has_known_labels(names, records, category) }
}
