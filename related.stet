// Columns that the caller already knows go together.

must not panic

import bitset { BitSet }

// For each column, the columns of all the lists that name it. Nothing after this can depend on the
// order of the lists, or of their names.
pub type Relations { listed_with: List<BitSet> }
  claim every a in 0..@listed_with.size {
    every b in 0..@listed_with.size { @listed_with[a].has(b) == @listed_with[b].has(a) }
  }

pub fn Relations.new(names: [Text], lists: [List<Text>]) -> Relations {
  proved require names.all_distinct(name => name) and are_lists_of(names, lists)
  claim result.are_of(names, lists)

  var positions = Map<Text, Size>()
  for column, name in names {
    invariant every each, at in positions { at < names.size and names[at] == each }
    invariant every each in names[..column] { positions.has(each) }

    positions[name] = column
  }

  var listed_with = names.map(_ => BitSet.new())
  for at, list in lists {
    invariant listed_with.size == names.size
    invariant every a in 0..names.size {
      every b in 0..names.size {
        listed_with[a].has(b) == share_list(names[a], names[b], lists[..at])
      }
    }

    prove every name in list { positions.has(name) }
    columns = list.map(name => positions.get(name) else panic("each name is a column"))
    prove every a in 0..names.size { columns.has(a) == list.has(names[a]) }
    add_list(edit listed_with, columns)
  }

  Relations { listed_with }
}

fn add_list(edit listed_with: List<BitSet>, columns: [Size]) {
  proved require every column in columns { column < listed_with.size }
  claim listed_with.size == (old listed_with).size
  claim every a in 0..listed_with.size {
    every b in 0..listed_with.size {
      listed_with[a].has(b) == ((old listed_with)[a].has(b) or (columns.has(a) and columns.has(b)))
    }
  }

  together = BitSet.of(columns)
  for at, column in columns {
    invariant every a in 0..listed_with.size {
      every b in 0..listed_with.size {
        listed_with[a].has(b)
          == ((old listed_with)[a].has(b) or (columns[..at].has(a) and together.has(b)))
      }
    }

    listed_with[column].add_all(together)
  }
}

pub fn Relations.has(self, a: Size, b: Size) -> Bool {
  proved require a < @column_count() and b < @column_count()
  claim result == @relates(a, b) and result == @relates(b, a)

  a != b and @listed_with[a].has(b)
}

// The claims are written in these terms.

// Rule 10 of NOTES.md, for the columns of one group.
pub spec fn has_no_related(columns: [Text], lists: [List<Text>]) -> Bool {
  opaque

  every a in columns {
    every b in columns { not are_related(a, b, lists) }
  }
}

// Whether one list names two different columns.
spec fn are_related(a: Text, b: Text, lists: [List<Text>]) -> Bool {
  a != b and share_list(a, b, lists)
}

spec fn share_list(a: Text, b: Text, lists: [List<Text>]) -> Bool {
  any list in lists { list.has(a) and list.has(b) }
}

pub spec fn Relations.column_count(self) -> Int { @listed_with.size }

pub spec fn Relations.relates(self, a: Int, b: Int) -> Bool {
  0 <= a < @listed_with.size and a != b and @listed_with[a].has(b)
}

// Whether just those columns are related that the lists say.
pub spec fn Relations.are_of(self, names: [Text], lists: [List<Text>]) -> Bool {
  @column_count() == names.size and every a in 0..names.size {
    every b in 0..names.size { @relates(a, b) == are_related(names[a], names[b], lists) }
  }
}

// Whether each list only names columns, and none of them twice.
pub spec fn are_lists_of(names: [Text], lists: [List<Text>]) -> Bool {
  every list in lists {
    list.all_distinct(name => name) and every name in list { names.has(name) }
  }
}
