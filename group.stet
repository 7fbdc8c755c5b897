// A group as the user gets it. It's worked out from the records themselves and not from the grid,
// so its rules hold whatever the search proposes.

import ./description { Description, Range, are_members, satisfies, value_at }
import ./independence { is_denser }

pub type Group {
  pub readonly description: Description,
  pub readonly columns: List<Text>,  // The names of the columns that the description uses.
  pub readonly members: List<Size>,  // Their positions among the records, in ascending order.
  // How many times more members it has than independence predicts, in its weakest column.
  pub readonly density: F64,
}

// Returns none unless each of the description's columns makes the group `min_density` times as
// dense as independence would predict.
pub fn Group.of(take description: Description, records: [List<F64?>], min_density: F64) -> Group? {
  claim if result is some(group) { keeps_rules(group, records) }

  members = description.members(records)
  columns = names_by_column(description)
  var density = F64.infinity()
  for column, _ in columns {
    observed = members.size * records.count(record => has_value(record, column))
    predicted = fitting_pairs(description, records, column)
    if not is_denser(observed, predicted, min_density) { return none }
    density = min(density, F64(observed) / F64(predicted))
  }

  Group { description, columns: columns.values(), members, density }
}

fn names_by_column(description: Description) -> Map<Size, Text> {
  claim every ranges in description.alternatives {
    every range in ranges { result.has(range.column) }
  }

  var names = Map<Size, Text>()
  for ranges in description.alternatives {
    for range in ranges { names[range.column] = range.name }
  }

  names
}

fn has_value(record: [F64?], column: Size) -> Bool {
  value_at(record, column) is some(number) and not number.is_nan()
}

// Of the records that have a value in the column, counts the pairs in which the first would fit if
// it had the second's value. Divided by the number of those records, that's how many members to
// expect if the column were shuffled.
fn fitting_pairs(description: Description, records: [List<F64?>], column: Size) -> Int {
  claim result == pairs_that_fit(description, records, column)

  // Records that leave the same alternatives open can take the same values.
  var known = Map<List<Bool>, Int>(), pairs = 0
  for row, record in records {
    invariant pairs == records[..row].sum(each => donors(description, each, records, column))
    invariant every open, count in known { count == allowed(description, open, records, column) }

    if not has_value(record, column) { continue }
    if not description.alternatives.any(ranges => fits_elsewhere(ranges, record, column)) {
      prove every donor in records { not fits_with(description, record, donor, column) }
      continue
    }

    open = description.alternatives.map(ranges => fits_elsewhere(ranges, record, column))
    prove every donor in records {
      is_allowed(description, open, donor, column) == fits_with(description, record, donor, column)
    }

    pairs += known.get_or_insert_by(open, () => count_values(description, open, records, column))
  }

  pairs
}

fn fits_elsewhere(ranges: [Range], record: [F64?], column: Size) -> Bool {
  claim result == every range in ranges { range.column == column or satisfies(record, range) }

  ranges.all(range => range.column == column or range.has(value_at(record, range.column)))
}

// Counts the column's values that one of the open alternatives allows.
fn count_values(
  description: Description,
  open: [Bool],
  records: [List<F64?>],
  column: Size,
) -> Int {
  require open.size == description.alternatives.size
  claim result == allowed(description, open, records, column)

  records.count(record => has_value(record, column) and allows(description, open, record, column))
}

fn allows(description: Description, open: [Bool], record: [F64?], column: Size) -> Bool {
  require open.size == description.alternatives.size
  claim result == is_allowed(description, open, record, column)

  value = value_at(record, column)
  for i, ranges in description.alternatives {
    if open[i] and ranges.all(range => range.column != column or range.has(value)) { return true }
  }

  false
}

Group is Shown {
  fn text(self) -> Text {
    "{@members.size.with_noun("record", "records")} with {@description}"
  }
}

// The claims are written in these terms, which share nothing with the code above.

pub spec fn keeps_rules(group: Group, records: [List<F64?>]) -> Bool {
  are_members(group.members, group.description, records)
    and every ranges in group.description.alternatives {
      every range in ranges { beats_shuffling(group, records, range.column) }
    }
}

// Whether a group has more members than it would on average if a column's values were shuffled.
spec fn beats_shuffling(group: Group, records: [List<F64?>], column: Size) -> Bool {
  group.members.size * records.count(record => is_present(record, column))
    > pairs_that_fit(group.description, records, column)
}

spec fn pairs_that_fit(description: Description, records: [List<F64?>], column: Size) -> Int {
  records.sum(record => donors(description, record, records, column))
}

// Counts the records whose value in a column would make `record` fit, in place of its own.
spec fn donors(
  description: Description,
  record: [F64?],
  records: [List<F64?>],
  column: Size,
) -> Int {
  if not is_present(record, column) { return 0 }
  records.count(
    donor => is_present(donor, column) and fits_with(description, record, donor, column)
  )
}

spec fn fits_with(description: Description, record: [F64?], donor: [F64?], column: Size) -> Bool {
  any ranges in description.alternatives {
    every range in ranges {
      if range.column == column { satisfies(donor, range) } else { satisfies(record, range) }
    }
  }
}

spec fn is_present(record: [F64?], column: Size) -> Bool {
  column < record.size and record[column] is some(number) and not number.is_nan()
}

// Only the proof of `fitting_pairs` needs these two.

spec fn allowed(
  description: Description,
  open: [Bool],
  records: [List<F64?>],
  column: Size,
) -> Int {
  records.count(donor => is_present(donor, column) and is_allowed(description, open, donor, column))
}

spec fn is_allowed(description: Description, open: [Bool], donor: [F64?], column: Size) -> Bool {
  any i, ranges in description.alternatives {
    i < open.size
      and open[i]
      and every range in ranges { range.column != column or satisfies(donor, range) }
  }
}
