// Describes a group in ranges and sets of labels, and decides which records fit it.

must not panic

// Both ends are included. `column` is a position in a record, and `name` is that column's name.
pub data Range { column: Size, name: Text, low: F64, high: F64 }

// `position` is the label's place in its column's list, and so the entry of a record that has it.
pub data Label { position: Size, text: Text }

// What a column of categories has in place of a range.
pub data LabelSet { column: Size, name: Text, labels: List<Label> }

// A record fits if it fits every set, and satisfies every range of at least one alternative. So
// each box is an alternative together with the sets, and an alternative may be empty.
pub data Description { alternatives: List<List<Range>>, sets: List<LabelSet> = [] }

pub fn Range.has(self, value: F64?) -> Bool {
  claim if value is none { not result }
  claim if value is some(number) and number.is_nan() { not result }

  value is some(number) and @low <= number <= @high
}

pub fn LabelSet.has(self, value: F64?) -> Bool {
  claim if value is none { not result }
  claim if value is some(number) and number.is_nan() { not result }

  value is some(number) and @labels.any(label => F64(label.position) == number)
}

// A record that's too short to have a column is missing its value.
pub fn value_at(record: [F64?], column: Size) -> F64? {
  if column < record.size { record[column] } else { none }
}

pub fn Description.fits(self, record: [F64?]) -> Bool {
  claim result == is_described(self, record)

  @alternatives.any(ranges => ranges.all(range => range.has(value_at(record, range.column))))
    and @sets.all(set => set.has(value_at(record, set.column)))
}

// Returns the positions of the records that fit, in ascending order.
pub fn Description.members(self, records: [List<F64?>]) -> List<Size> {
  claim are_members(result, self, records)
  claim result.size == records.count(record => is_described(self, record))

  var members = List<Size>()
  for row, record in records {
    if @fits(record) { members.push(row) }
  }

  members
}

Range is Shown {
  fn text(self) -> Text {
    if @low == @high { "{@name} = {@low}" } else { "{@low} <= {@name} <= {@high}" }
  }
}

LabelSet is Shown {
  fn text(self) -> Text {
    texts = @labels.map(label => label.text).sorted().map(text => quoted(text))
    if texts.size == 1 { "{@name} = {texts[0]}" } else { "{@name} in \{{texts.join(", ")}}" }
  }
}

pub fn quoted(text: Str) -> Text {
  "\"" + text.replace("\\", "\\\\").replace("\"", "\\\"") + "\""
}

Description is Shown {
  fn text(self) -> Text {
    parts = @alternatives.map(ranges => box_text(ranges, @sets))
    if parts.size == 1 { parts[0] } else { parts.map(part => "({part})").join(" or ") }
  }
}

// Puts each set before the ranges of later columns.
fn box_text(ranges: [Range], sets: [LabelSet]) -> Text {
  var clauses = ranges.map(range => (range.column, range.text()))
  for set in sets {
    place = clauses.find_where(((column, _)) => column > set.column) else clauses.size
    clauses.insert(place, (set.column, set.text()))
  }

  clauses.map(((_, text)) => text).join(" and ")
}

// The claims are written in these terms, which share nothing with the code above.

pub spec fn satisfies(record: [F64?], range: Range) -> Bool {
  range.column < record.size
    and record[range.column] is some(number)
    and range.low <= number <= range.high
}

pub spec fn is_labeled(record: [F64?], set: LabelSet) -> Bool {
  set.column < record.size
    and record[set.column] is some(number)
    and any label in set.labels { number == F64(label.position) }
}

pub spec fn is_described(description: Description, record: [F64?]) -> Bool {
  (every set in description.sets { is_labeled(record, set) })
    and any ranges in description.alternatives {
      every range in ranges { satisfies(record, range) }
    }
}

// Whether `members` lists exactly the records that fit, each once and in order.
pub spec fn are_members(members: [Size], description: Description, records: [List<F64?>]) -> Bool {
  (every i in 1..members.size { members[i - 1] < members[i] })
    and (every row in members { row < records.size })
    and every row, record in records { members.has(row) == is_described(description, record) }
}
