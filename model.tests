// The rules in slow and obvious form. Nothing here calls the package's code.

import ./description { Description, Range }
import ./group { Group }

fn fits(description: Description, record: [F64?]) -> Bool {
  for set in description.sets {
    entries = set.labels.map(label => some(F64(label.position)))
    if not entries.has(record[set.column]) { return false }
  }

  for ranges in description.alternatives {
    satisfied = ranges.count(range => {
      record[range.column] is some(value) and value >= range.low and value <= range.high
    })

    if satisfied == ranges.size { return true }
  }

  false
}

pub fn members(description: Description, records: [List<F64?>]) -> List<Size> {
  var rows = List<Size>()
  for row, record in records {
    if fits(description, record) { rows.push(row) }
  }

  rows
}

// Gives each record every value of the column in turn, and returns the average number that fit.
pub fn expected_members(description: Description, records: [List<F64?>], column: Size) -> F64 {
  present = records.filter(record => record[column] is some(value) and not value.is_nan())
  var fitting = 0
  for record in present {
    var changed = copy record
    for other in present {
      changed[column] = other[column]
      if fits(description, changed) { fitting += 1 }
    }
  }

  F64(fitting) / F64(present.size)
}

pub fn columns_of(description: Description) -> List<Size> {
  ranged = description.alternatives[0].map(range => range.column)
  (ranged + description.sets.map(set => set.column)).sorted()
}

// Counts the records that have values in all of a description's columns.
pub fn complete_count(description: Description, records: [List<F64?>]) -> Int {
  columns = columns_of(description)
  records.count(
    record => columns.all(column => record[column] is some(value) and not value.is_nan())
  )
}

// A group may fall below `min_density` if it's over a third of the records that have values in all
// of its columns. Its odds among those then have to be `min_density` times what's predicted.
pub fn is_dense_enough(
  description: Description,
  records: [List<F64?>],
  column: Size,
  min_density: F64,
) -> Bool {
  size = F64(members(description, records).size)
  expected = expected_members(description, records, column)
  complete = F64(complete_count(description, records))
  odds = size / (complete - size) / (expected / (complete - expected))
  size >= min_density * expected * (1.0 - 1e-12)
    or (complete < 3.0 * size and size < complete and odds >= min_density * (1.0 - 1e-12))
}

pub fn lies_within(box: [Range], other: [Range]) -> Bool {
  other.all(outer => box.any(inner => {
    inner.column == outer.column and outer.low <= inner.low and inner.high <= outer.high
  }))
}

// Reads a description back from how it prints.
pub fn parse(text: Str, names: [Text]) -> Description {
  alternatives = text.split_text(" or ").map(box => {
    box.trim_prefix("(")
      .trim_suffix(")")
      .split_text(" and ")
      .map(clause => parse_range(clause, names))
  })

  Description { alternatives }
}

fn parse_range(clause: Str, names: [Text]) -> Range {
  (low, name, high) = match clause.words().list() {
    [from, "<=", middle, "<=", to] => (from, middle, to)
    [left, "=", value] => (value, left, value)
    else => panic("it's a range")
  }

  Range {
    column: names.find(name) else panic("it names a column"),
    name,
    low: low.to_float() else panic("it starts with a number"),
    high: high.to_float() else panic("it ends with a number"),
  }
}

fn common(a: [Size], b: [Size]) -> List<Size> { a.filter(row => b.has(row)) }

// Returns the groups that have only some of this one's columns, and three quarters of its members.
pub fn hosts_of(found: Group, groups: [Group]) -> List<Group> {
  groups.filter(other => {
    other.columns != found.columns
      and other.columns.all(name => found.columns.has(name))
      and F64(common(found.members, other.members).size) >= 0.75 * F64(found.members.size)
  })
}

pub fn is_explained(found: Group, groups: [Group], record_count: Size) -> Bool {
  var columns = Set<Text>(), shared = List.filled_by(record_count, row => Size(row))
  for host in hosts_of(found, groups) {
    columns.extend(host.columns)
    shared = common(shared, host.members)
  }

  columns.size == found.columns.size
    and F64(common(shared, found.members).size) >= 0.75 * F64(shared.size)
}
