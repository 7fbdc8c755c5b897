// Columns that the caller already knows go together.

must not panic

// The claims are written in these terms.

// Whether each list only names columns, and none of them twice.
pub spec fn are_lists_of(names: [Text], lists: [List<Text>]) -> Bool {
  every list in lists {
    list.all_distinct(name => name) and every name in list { names.has(name) }
  }
}
