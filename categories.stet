// Columns whose entries stand for labels, which have no order.

must not panic

import ./description { Description, Label }

// An entry in the column of this name is the position of its label, counting from 0, or is missing.
pub data Category { name: Text, labels: List<Text> }

// Returns none unless an entry is the position of one of these labels.
pub fn position_among(labels: [Text], entry: F64) -> Size? {
  claim (result is not none) == is_position(entry, labels)
  claim if result is some(position) { position < labels.size and entry == F64(position) }

  position = try entry.to_int(0, labels.size)
  if position < labels.size and entry == F64(position) { position } else { none }
}

// The claims are written in these terms, which share nothing with the code above.

pub spec fn is_position(entry: F64, labels: [Text]) -> Bool {
  any position, _ in labels { entry == F64(position) }
}

// Whether each category is a different column, and lists no label twice.
pub spec fn are_categories_of(names: [Text], categories: [Category]) -> Bool {
  categories.all_distinct(category => category.name) and every category in categories {
    names.has(category.name) and category.labels.all_distinct(label => label)
  }
}

// Whether each entry in a category's column is missing, or is the position of a label.
pub spec fn has_known_labels(names: [Text], records: [List<F64?>], category: Category) -> Bool {
  every record in records {
    every column, entry in record {
      if column < names.size and names[column] == category.name and entry is some(number) {
        number.is_nan() or is_position(number, category.labels)
      }
    }
  }
}

// Whether each of these labels is in a list, at its own position.
pub spec fn are_listed(labels: [Label], texts: [Text]) -> Bool {
  every label in labels {
    label.position < texts.size and label.text == texts[label.position]
  }
}

// Whether a label is at its own position in the list that was given for a column.
pub spec fn is_declared_label(label: Label, name: Text, categories: [Category]) -> Bool {
  any category in categories {
    category.name == name
      and label.position < category.labels.size
      and label.text == category.labels[label.position]
  }
}

// Whether a description's sets only have their columns' own labels, and no category has a range.
pub spec fn is_as_declared(description: Description, categories: [Category]) -> Bool {
  opaque

  (every set in description.sets {
    every label in set.labels { is_declared_label(label, set.name, categories) }
  })
    and every ranges in description.alternatives {
      every range in ranges {
        every category in categories { category.name != range.name }
      }
    }
}
