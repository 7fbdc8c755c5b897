// Describes a group in ranges, and decides which records fit it.

must not panic

// Both ends are included. `column` is a position in a record, and `name` is that column's name.
pub data Range { column: Size, name: Text, low: F64, high: F64 }

// A record fits if it satisfies every range of at least one alternative.
pub data Description { alternatives: List<List<Range>> }

pub fn Range.has(self, value: F64?) -> Bool {
  claim if value is none { not result }
  claim if value is some(number) and number.is_nan() { not result }

  value is some(number) and @low <= number <= @high
}

// A record that's too short to have a column is missing its value.
pub fn value_at(record: [F64?], column: Size) -> F64? {
  if column < record.size { record[column] } else { none }
}

pub fn Description.fits(self, record: [F64?]) -> Bool {
  claim result == is_described(self, record)

  @alternatives.any(ranges => ranges.all(range => range.has(value_at(record, range.column))))
}

// Returns the positions of the records that fit, in ascending order.
pub fn Description.members(self, records: [List<F64?>]) -> List<Size> {
  claim are_members(result, self, records)
  claim result.size == records.count(record => is_described(self, record))

  var members = List<Size>()
  for row, record in records {
    if @fits(record) { members.push(row) }
  }

  members
}

Range is Shown {
  fn text(self) -> Text {
    if @low == @high { "{@name} = {@low}" } else { "{@low} <= {@name} <= {@high}" }
  }
}

Description is Shown {
  fn text(self) -> Text {
    parts = @alternatives.map(ranges => ranges.map(range => range.text()).join(" and "))
    if parts.size == 1 { parts[0] } else { parts.map(part => "({part})").join(" or ") }
  }
}

// The claims are written in these terms, which share nothing with the code above.

pub spec fn satisfies(record: [F64?], range: Range) -> Bool {
  range.column < record.size
    and record[range.column] is some(number)
    and range.low <= number <= range.high
}

pub spec fn is_described(description: Description, record: [F64?]) -> Bool {
  any ranges in description.alternatives {
    every range in ranges { satisfies(record, range) }
  }
}

// Whether `members` lists exactly the records that fit, each once and in order.
pub spec fn are_members(members: [Size], description: Description, records: [List<F64?>]) -> Bool {
  (every i in 1..members.size { members[i - 1] < members[i] })
    and (every row in members { row < records.size })
    and every row, record in records { members.has(row) == is_described(description, record) }
}
