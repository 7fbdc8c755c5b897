// The rules in slow and obvious form. Nothing here calls the package's code.

import ./categories { Category }
import ./description { Description, Label, LabelSet, Range }
import ./group { Group }

fn fits(description: Description, record: [F64?]) -> Bool {
  for set in description.sets {
    entries = set.labels.map(label => some(F64(label.position)))
    if not entries.has(record[set.column]) { return false }
  }

  for ranges in description.alternatives {
    satisfied = ranges.count(range => {
      record[range.column] is some(value) and value >= range.low and value <= range.high
    })

    if satisfied == ranges.size { return true }
  }

  false
}

pub fn members(description: Description, records: [List<F64?>]) -> List<Size> {
  var rows = List<Size>()
  for row, record in records {
    if fits(description, record) { rows.push(row) }
  }

  rows
}

// Gives each record every value of the column in turn, and returns the average number that fit.
pub fn expected_members(description: Description, records: [List<F64?>], column: Size) -> F64 {
  present = records.filter(record => record[column] is some(value) and not value.is_nan())
  var fitting = 0
  for record in present {
    var changed = copy record
    for other in present {
      changed[column] = other[column]
      if fits(description, changed) { fitting += 1 }
    }
  }

  F64(fitting) / F64(present.size)
}

pub fn columns_of(description: Description) -> List<Size> {
  ranged = description.alternatives[0].map(range => range.column)
  (ranged + description.sets.map(set => set.column)).sorted()
}

// Counts the records that have values in all of a description's columns.
pub fn complete_count(description: Description, records: [List<F64?>]) -> Int {
  columns = columns_of(description)
  records.count(
    record => columns.all(column => record[column] is some(value) and not value.is_nan())
  )
}

// A group may fall below `min_density` if it's over a third of the records that have values in all
// of its columns. Its odds among those then have to be `min_density` times what's predicted.
pub fn is_dense_enough(
  description: Description,
  records: [List<F64?>],
  column: Size,
  min_density: F64,
) -> Bool {
  size = F64(members(description, records).size)
  expected = expected_members(description, records, column)
  complete = F64(complete_count(description, records))
  odds = size / (complete - size) / (expected / (complete - expected))
  size >= min_density * expected * (1.0 - 1e-12)
    or (complete < 3.0 * size and size < complete and odds >= min_density * (1.0 - 1e-12))
}

// Whether a label is more common among the records that fit the rest of a box than in its whole
// column, and a shuffled column would do as well no more often than `chance`.
pub fn earns_place(
  label: Label,
  column: Size,
  box: Description,
  records: [List<F64?>],
  chance: F64,
) -> Bool {
  present = records.filter(record => record[column] is some(value) and not value.is_nan())
  rest = Description { ..box, sets: box.sets.filter(set => set.column != column) }
  candidates = present.filter(record => fits(rest, record))
  in_column = present.count(record => record[column] == F64(label.position))
  in_box = candidates.count(record => record[column] == F64(label.position))
  var as_well = 0.0
  for count in in_box..=min(in_column, candidates.size) {
    ways = ln_ways(in_column, count) + ln_ways(present.size - in_column, candidates.size - count)
    as_well += (ways - ln_ways(present.size, candidates.size)).exp()
  }

  in_box * present.size > in_column * candidates.size and as_well <= chance * (1.0 + 1e-6)
}

fn ln_ways(n: Int, k: Int) -> F64 {
  var sum = 0.0
  for i in 0..k { sum += (F64(n - i) / F64(i + 1)).ln() }
  sum
}

pub fn lies_within(box: [Range], other: [Range]) -> Bool {
  other.all(outer => box.any(inner => {
    inner.column == outer.column and outer.low <= inner.low and inner.high <= outer.high
  }))
}

// Reads a description back from how it prints.
pub fn parse(text: Str, names: [Text], categories: [Category]) -> Description {
  var description = Description { alternatives: [] }
  for box in text.split_text(" or ") {
    clauses = box.trim_prefix("(").trim_suffix(")").split_text(" and ").list()
    ranges = clauses.filter(clause => not clause.has('"')).map(clause => parse_range(clause, names))
    sets =
      clauses.filter(clause => clause.has('"')).map(clause => parse_set(clause, names, categories))
    if not description.alternatives.is_empty() and sets != description.sets {
      panic("the boxes have the same sets")
    }

    description.alternatives.push(ranges)
    description.sets = sets
  }

  description
}

// The labels have no spaces or quotes in them.
fn parse_set(clause: Str, names: [Text], categories: [Category]) -> LabelSet {
  words = clause.words().list()
  listed = categories.first_where(category => category.name == words[0]) else panic("it's declared")
  labels = words[2..].map(word => {
    text = word.split('"').get(1) else panic("it's in quotes")
    Label { position: listed.labels.find(text) else panic("it's a label"), text }
  })

  LabelSet { column: names.find(words[0]) else panic("it names a column"), name: words[0], labels }
}

fn parse_range(clause: Str, names: [Text]) -> Range {
  (low, name, high) = match clause.words().list() {
    [from, "<=", middle, "<=", to] => (from, middle, to)
    [left, "=", value] => (value, left, value)
    else => panic("it's a range")
  }

  Range {
    column: names.find(name) else panic("it names a column"),
    name,
    low: low.to_float() else panic("it starts with a number"),
    high: high.to_float() else panic("it ends with a number"),
  }
}

// Whether one list names two of a group's columns.
pub fn has_related(found: Group, related: [List<Text>]) -> Bool {
  related.any(list => list.count(name => found.columns.has(name)) >= 2)
}

fn common(a: [Size], b: [Size]) -> List<Size> { a.filter(row => b.has(row)) }

// Returns the groups that have only some of this one's columns, and three quarters of its members.
pub fn hosts_of(found: Group, groups: [Group]) -> List<Group> {
  groups.filter(other => {
    other.columns != found.columns
      and other.columns.all(name => found.columns.has(name))
      and F64(common(found.members, other.members).size) >= 0.75 * F64(found.members.size)
  })
}

pub fn is_explained(found: Group, groups: [Group], record_count: Size) -> Bool {
  var columns = Set<Text>(), shared = List.filled_by(record_count, row => Size(row))
  for host in hosts_of(found, groups) {
    columns.extend(host.columns)
    shared = common(shared, host.members)
  }

  columns.size == found.columns.size
    and F64(common(shared, found.members).size) >= 0.75 * F64(shared.size)
}

// Returns the density of a box of two ranges, in a table that has no missing values.
pub fn pair_density(ranges: [Range], records: [List<F64?>]) -> F64 {
  counts = [ranges, ranges[..1], ranges[1..]].map(
    box => F64(members(Description { alternatives: [box] }, records).size)
  )
  counts[0] * F64(records.size) / (counts[1] * counts[2])
}
