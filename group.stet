// A group as the user gets it. It's worked out from the records themselves and not from the grid,
// so its rules hold whatever the search proposes.

import ./description { Description, Range, are_members, value_at }
import ./independence { is_denser }

pub type Group {
  pub readonly description: Description,
  pub readonly columns: List<Text>,  // The names of the columns that the description uses.
  pub readonly members: List<Size>,  // Their positions among the records, in ascending order.
  // How many times more members it has than independence predicts, in its weakest column.
  pub readonly density: F64,
}

// Returns none unless each of the description's columns makes the group `min_density` times as
// dense as independence would predict.
pub fn Group.of(take description: Description, records: [List<F64?>], min_density: F64) -> Group? {
  claim if result is some(group) { are_members(group.members, group.description, records) }

  members = description.members(records)
  var columns = Map<Size, Text>(), density = F64.infinity()
  for ranges in description.alternatives {
    for range in ranges {
      if columns.has(range.column) { continue }
      observed = members.size * records.count(record => has_value(record, range.column))
      predicted = fitting_pairs(description, records, range.column)
      if not is_denser(observed, predicted, min_density) { return none }
      columns[range.column] = range.name
      density = min(density, F64(observed) / F64(predicted))
    }
  }

  Group { description, columns: columns.values(), members, density }
}

fn has_value(record: [F64?], column: Size) -> Bool {
  value_at(record, column) is some(number) and not number.is_nan()
}

// Of the records that have a value in the column, counts the pairs in which the first would fit if
// it had the second's value. Divided by the number of those records, that's how many members to
// expect if the column were shuffled.
fn fitting_pairs(description: Description, records: [List<F64?>], column: Size) -> Int {
  // Records that leave the same alternatives open can take the same values.
  var known = Map<List<Bool>, Int>(), pairs = 0
  for record in records {
    if not has_value(record, column) { continue }
    if not description.alternatives.any(ranges => fits_elsewhere(ranges, record, column)) {
      continue
    }

    open = description.alternatives.map(ranges => fits_elsewhere(ranges, record, column))
    pairs += known.get_or_insert_by(open, () => count_values(description, open, records, column))
  }

  pairs
}

fn fits_elsewhere(ranges: [Range], record: [F64?], column: Size) -> Bool {
  ranges.all(range => range.column == column or range.has(value_at(record, range.column)))
}

// Counts the column's values that one of the open alternatives allows.
fn count_values(
  description: Description,
  open: [Bool],
  records: [List<F64?>],
  column: Size,
) -> Int {
  records.count(record => has_value(record, column) and allows(description, open, record, column))
}

fn allows(description: Description, open: [Bool], record: [F64?], column: Size) -> Bool {
  value = value_at(record, column)
  for i, ranges in description.alternatives {
    if open[i] and ranges.all(range => range.column != column or range.has(value)) { return true }
  }

  false
}

Group is Shown {
  fn text(self) -> Text {
    "{@members.size.with_noun("record", "records")} with {@description}"
  }
}
