// Shows that joining never brings related columns together: all the finds of a chain have the same
// columns, and its description has no others.

part of joining

spec fn Chain.has_columns(self, columns: [Size]) -> Bool {
  (every find in @finds { find.columns() == columns })
    and every link in @links { link.columns() == columns }
}

pub spec fn Chain.is_uniform(self) -> Bool {
  opaque

  (every find in @finds { @has_columns(find.columns()) })
    and every link in @links { @has_columns(link.columns()) }
}

spec fn are_uniform(chains: [Chain]) -> Bool {
  every chain in chains { chain.is_uniform() }
}

// Whether each range and set of a description is in a column of one of these finds.
spec fn uses_only(description: Description, finds: [Find]) -> Bool {
  (every set in description.sets {
    any find in finds { has_column(find.block, set.column) }
  })
    and every ranges in description.alternatives {
      every range in ranges {
        any find in finds { has_column(find.block, range.column) }
      }
    }
}

// Whether a description has no two related columns.
pub spec fn keeps_apart(description: Description, relations: Relations) -> Bool {
  opaque

  every a: Int {
    every b: Int {
      if is_used(description, a) and is_used(description, b) { not relations.relates(a, b) }
    }
  }
}

proof fn merged_is_uniform(parts: [Chain], merged: Chain, columns: [Size]) {
  require every part in parts { part.has_columns(columns) }
  require identical(merged.finds, parts.flat_map(part => part.finds))
  require identical(merged.links, parts.flat_map(part => part.links))
  claim merged.is_uniform()

  prove every find in merged.finds { find.columns() == columns }
}

proof fn chain_keeps_apart(chain: Chain, boxes: [Find], description: Description, grid: Grid) {
  require chain.is_uniform(), are_on(boxes, grid), uses_only(description, boxes)
  require every box in boxes { chain.finds.has(box) or chain.links.has(box) }
  claim keeps_apart(description, grid.relations)

  prove every box in boxes {
    every other in boxes {
      every side in box.block { grid.is_unrelated_to(side.column(), other.block) }
    }
  } by {
    alike_are_unrelated(box, other, grid)
  }
}

proof fn alike_are_unrelated(find: Find, other: Find, grid: Grid) {
  require other.is_allowed(grid), find.columns() == other.columns()
  claim every side in find.block { grid.is_unrelated_to(side.column(), other.block) }
}

// The same, in the caller's terms.
pub proof fn names_are_apart(
  group: Group,
  names: [Text],
  relations: Relations,
  lists: [List<Text>],
) {
  require relations.are_of(names, lists), keeps_apart(group.description, relations)
  require group.columns == used_columns(group.description, names.size).map(column => names[column])
  claim has_no_related(group.columns, lists)
}
