// A group as the user gets it. It's worked out from the records themselves and not from the grid,
// so its rules hold whatever the search proposes.

must not panic

import ./description {
  Description, LabelSet, Range, are_members, is_described, is_labeled, satisfies, value_at,
}
import ./independence { Standard, as_float, is_denser, least_density, max_records }

pub type Group {
  pub readonly description: Description,
  pub readonly columns: List<Text>,  // The names of the columns that the description uses.
  pub readonly members: List<Size>,  // Their positions among the records, in ascending order.
  // How many times more members it has than independence predicts, in its weakest column.
  pub readonly density: F64,
}

// Returns none unless the description has two columns and `min_members` members, and each of its
// columns makes it denser than independence would predict, by the margin for a group of its size.
internal fn Group.of(
  take description: Description,
  names: [Text],
  records: [List<F64?>],
  standard: Standard,
) -> Group? {
  require records.size <= max_records
  proved require is_in_terms_of(description, names)
  claim (result is not none)
    == qualifies(description, names, records, standard.min_members, standard.min_density)
  claim if result is some(group) {
    identical(group.description, description)
      and keeps_rules(group, names, records, standard.min_members, standard.min_density)
  }

  members = description.members(records)
  columns = columns_of(description, names.size)
  if members.size < standard.min_members or columns.size < 2 { return none }
  complete = records.count(record => columns.all(column => has_value(record, column)))
  least = standard.for_group(members.size, complete).min_density
  prove identical(least, needed_density(description, names, records, standard.min_density))
  var density = F64.infinity()
  for at, column in columns {
    invariant every done in columns[..at] {
      earns_place(description, records, done, least)
        and density <= density_in(description, records, done)
    }

    invariant if at == 0 {
      density == F64.infinity()
    } else {
      any done in columns[..at] { density == density_in(description, records, done) }
    }

    observed = members.size * records.count(record => has_value(record, column))
    predicted = fitting_pairs(description, records, column)
    prove observed == member_count(description, records) * value_count(records, column)
    prove identical(F64(observed) / F64(predicted), density_in(description, records, column))
    if not is_denser(observed, predicted, least) { return none }
    density = min(density, F64(observed) / F64(predicted))
  }

  Group { description, columns: columns.map(column => names[column]), members, density }
}

fn columns_of(description: Description, column_count: Size) -> List<Int> {
  claim result == used_columns(description, column_count)

  List.filled_by(column_count, column => column).filter(column => {
    description.alternatives.any(ranges => ranges.any(range => range.column == column))
      or description.sets.any(set => set.column == column)
  })
}

fn has_value(record: [F64?], column: Size) -> Bool {
  value_at(record, column) is some(number) and not number.is_nan()
}

// Of the records that have a value in the column, counts the pairs in which the first would fit if
// it had the second's value. Divided by the number of those records, that's how many members to
// expect if the column were shuffled.
fn fitting_pairs(description: Description, records: [List<F64?>], column: Size) -> Int {
  require records.size <= max_records
  claim result == pairs_that_fit(description, records, column)

  // Records that leave the same alternatives open can take the same values.
  var known = Map<List<Bool>, Int>(), pairs = 0
  for row, record in records {
    invariant pairs == records[..row].sum(each => donors(description, each, records, column))
    invariant 0 <= pairs <= row * max_records
    invariant every open, count in known { count == allowed(description, open, records, column) }

    if not has_value(record, column) { continue }
    is_candidate = description.alternatives.any(ranges => fits_elsewhere(ranges, record, column))
      and fits_other_sets(description.sets, record, column)
    if not is_candidate {
      prove every donor in records { not fits_with(description, record, donor, column) }
      continue
    }

    open = description.alternatives.map(ranges => fits_elsewhere(ranges, record, column))
    prove every donor in records {
      is_allowed(description, open, donor, column) == fits_with(description, record, donor, column)
    }

    pairs += known.get_or_insert_by(open, () => count_values(description, open, records, column))
  }

  pairs
}

fn fits_elsewhere(ranges: [Range], record: [F64?], column: Size) -> Bool {
  claim result == every range in ranges { range.column == column or satisfies(record, range) }

  ranges.all(range => range.column == column or range.has(value_at(record, range.column)))
}

fn fits_other_sets(sets: [LabelSet], record: [F64?], column: Size) -> Bool {
  claim result == every set in sets { set.column == column or is_labeled(record, set) }

  sets.all(set => set.column == column or set.has(value_at(record, set.column)))
}

// Counts the column's values that one of the open alternatives allows.
fn count_values(
  description: Description,
  open: [Bool],
  records: [List<F64?>],
  column: Size,
) -> Int {
  require open.size == description.alternatives.size
  claim result == allowed(description, open, records, column)

  records.count(record => has_value(record, column) and allows(description, open, record, column))
}

fn allows(description: Description, open: [Bool], record: [F64?], column: Size) -> Bool {
  require open.size == description.alternatives.size
  claim result == is_allowed(description, open, record, column)

  value = value_at(record, column)
  if not description.sets.all(set => set.column != column or set.has(value)) { return false }
  for i, ranges in description.alternatives {
    if open[i] and ranges.all(range => range.column != column or range.has(value)) { return true }
  }

  false
}

Group is Shown {
  fn text(self) -> Text {
    "{@members.size.with_noun("record", "records")} with {@description}"
  }
}

// The claims are written in these terms, which share nothing with the code above.

pub spec fn keeps_rules(
  group: Group,
  names: [Text],
  records: [List<F64?>],
  min_members: Int,
  min_density: F64,
) -> Bool {
  description = group.description
  columns = used_columns(description, names.size)
  is_in_terms_of(description, names)
    and qualifies(description, names, records, min_members, min_density)
    and are_members(group.members, description, records)
    and group.members.size == member_count(description, records)
    and group.columns == columns.map(column => names[column])
    and (every column in columns { group.density <= density_in(description, records, column) })
    and (any column in columns { group.density == density_in(description, records, column) })
}

// Whether a group is over a third of the records that have values in all of its columns.
pub spec fn has_over_a_third(group: Group, names: [Text], records: [List<F64?>]) -> Bool {
  3 * group.members.size > complete_count(records, used_columns(group.description, names.size))
}

// Whether each range and set is on one of the table's columns, and has that column's name.
pub spec fn is_in_terms_of(description: Description, names: [Text]) -> Bool {
  (every set in description.sets { set.column < names.size and set.name == names[set.column] })
    and every ranges in description.alternatives {
      every range in ranges {
        range.column < names.size and range.name == names[range.column]
      }
    }
}

pub spec fn qualifies(
  description: Description,
  names: [Text],
  records: [List<F64?>],
  min_members: Int,
  min_density: F64,
) -> Bool {
  columns = used_columns(description, names.size)
  least = needed_density(description, names, records, min_density)
  columns.size >= 2
    and member_count(description, records) >= min_members
    and every column in columns { earns_place(description, records, column, least) }
}

pub spec fn needed_density(
  description: Description,
  names: [Text],
  records: [List<F64?>],
  min_density: F64,
) -> F64 {
  complete = complete_count(records, used_columns(description, names.size))
  least_density(min_density, member_count(description, records), complete)
}

pub spec fn earns_place(
  description: Description,
  records: [List<F64?>],
  column: Int,
  min_density: F64,
) -> Bool {
  beats_shuffling(description, records, column)
    and density_in(description, records, column) >= min_density
}

pub spec fn used_columns(description: Description, column_count: Int) -> [Int] {
  range_list(0, column_count).filter(column => is_used(description, column))
}

pub spec fn is_used(description: Description, column: Int) -> Bool {
  (any set in description.sets { set.column == column }) or any ranges in description.alternatives {
    any range in ranges { range.column == column }
  }
}

pub spec fn member_count(description: Description, records: [List<F64?>]) -> Int {
  records.count(record => is_described(description, record))
}

pub spec fn value_count(records: [List<F64?>], column: Int) -> Int {
  records.count(record => is_present(record, column))
}

pub spec fn complete_count(records: [List<F64?>], columns: [Int]) -> Int {
  records.count(record => every column in columns { is_present(record, column) })
}

// Whether there are more members than there would be on average if a column's values were shuffled.
spec fn beats_shuffling(description: Description, records: [List<F64?>], column: Int) -> Bool {
  member_count(description, records) * value_count(records, column)
    > pairs_that_fit(description, records, column)
}

// How many times more, to the precision of a float.
spec fn density_in(description: Description, records: [List<F64?>], column: Int) -> F64 {
  as_float(member_count(description, records) * value_count(records, column))
    / as_float(pairs_that_fit(description, records, column))
}

pub spec fn pairs_that_fit(description: Description, records: [List<F64?>], column: Int) -> Int {
  records.sum(record => donors(description, record, records, column))
}

// Counts the records whose value in a column would make `record` fit, in place of its own.
pub spec fn donors(
  description: Description,
  record: [F64?],
  records: [List<F64?>],
  column: Int,
) -> Int {
  if not is_present(record, column) { return 0 }
  records.count(
    donor => is_present(donor, column) and fits_with(description, record, donor, column)
  )
}

pub spec fn fits_with(
  description: Description,
  record: [F64?],
  donor: [F64?],
  column: Int,
) -> Bool {
  (every set in description.sets {
    if set.column == column { is_labeled(donor, set) } else { is_labeled(record, set) }
  })
    and any ranges in description.alternatives {
      every range in ranges {
        if range.column == column { satisfies(donor, range) } else { satisfies(record, range) }
      }
    }
}

pub spec fn is_present(record: [F64?], column: Int) -> Bool {
  0 <= column < record.size and record[column] is some(number) and not number.is_nan()
}

// Only the proof of `fitting_pairs` needs these two.

spec fn allowed(description: Description, open: [Bool], records: [List<F64?>], column: Int) -> Int {
  records.count(donor => is_present(donor, column) and is_allowed(description, open, donor, column))
}

spec fn is_allowed(description: Description, open: [Bool], donor: [F64?], column: Int) -> Bool {
  (every set in description.sets { set.column != column or is_labeled(donor, set) })
    and any i, ranges in description.alternatives {
      i < open.size
        and open[i]
        and every range in ranges { range.column != column or satisfies(donor, range) }
    }
}
