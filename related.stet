// Columns that the caller already knows go together.

must not panic

import bitset { BitSet }

// For each column, the columns of all the lists that name it. Nothing after this can depend on the
// order of the lists, or of their names.
pub type Relations { listed_with: List<BitSet> }

pub fn Relations.new(names: [Text], lists: [List<Text>]) -> Relations {
  proved require are_lists_of(names, lists)

  var positions = Map<Text, Size>()
  for column, name in names { positions[name] = column }
  var listed_with = names.map(_ => BitSet.new())
  for list in lists {
    columns = list.map(name => positions.get(name) else panic("each name is a column"))
    together = BitSet.of(columns)
    for column in columns { listed_with[column].add_all(together) }
  }

  Relations { listed_with }
}

pub fn Relations.has(self, a: Size, b: Size) -> Bool { a != b and @listed_with[a].has(b) }

// The claims are written in these terms.

// Whether each list only names columns, and none of them twice.
pub spec fn are_lists_of(names: [Text], lists: [List<Text>]) -> Bool {
  every list in lists {
    list.all_distinct(name => name) and every name in list { names.has(name) }
  }
}
