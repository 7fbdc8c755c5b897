// Turns finds into groups, and joins those whose cells touch, such as the two arms of an L.

import graph { UnionFind }
import ./description { Description }
import ./finds { Find }
import ./grid { Grid }
import ./group { Group }

// The groups come in the order of their first finds.
pub fn join(finds: [Find], grid: Grid, records: [List<F64?>], min_density: F64) -> List<Group> {
  var groups = List<Group>()
  for pieces in touching_sets(finds, grid) {
    if Group.of(describe(pieces, grid), records, min_density) is some(group) {
      groups.push(group)
      continue
    }

    // Dense pieces can make a whole that isn't, and then they stay apart.
    for piece in pieces {
      group = Group.of(describe([piece], grid), records, min_density)
      groups.push(group else panic("a find is as dense among the records as on the grid"))
    }
  }

  groups
}

// Two finds are in the same set if a chain of finds that touch leads from one to the other.
fn touching_sets(finds: [Find], grid: Grid) -> List<List<Find>> {
  var links = UnionFind.new()
  for i, find in finds {
    for j in 0..i {
      // The fringes of two separate groups can meet, so only their cores count.
      if grid.touch(find.core, finds[j].core) { _ = links.union(i, j) }
    }
  }

  var sets = Map<Int, List<Find>>()
  for i, find in finds { sets.get_or_insert(links.find(i), []).push(find) }
  sets.values()
}

// The alternatives go from low values to high.
fn describe(finds: [Find], grid: Grid) -> Description {
  ordered = finds.sorted_by(find => find.block.map(span => span.first))
  Description { alternatives: ordered.map(find => find.block.map(span => grid.range(span))) }
}
