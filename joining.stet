// Turns finds into groups, and joins those whose cells touch, such as the two arms of an L.

import ./description { Description }
import ./finds { Find }
import ./grid { Grid }
import ./group { Group, is_in_terms_of, keeps_rules }
import ./independence { Standard }

// Makes a group of each set of pieces.
pub fn groups_of(
  sets: [List<Find>],
  grid: Grid,
  names: [Text],
  records: [List<F64?>],
  standard: Standard,
) -> List<Group> {
  proved require grid.names() == names
  claim every group in result {
    keeps_rules(group, names, records, standard.min_members, standard.min_density)
  }

  var groups = List<Group>()
  for pieces in sets {
    if Group.of(describe(pieces, grid), names, records, standard) is some(group) {
      groups.push(group)
      continue
    }

    // Dense pieces can make a whole that isn't, and then they stay apart.
    for piece in pieces {
      group = Group.of(describe([piece], grid), names, records, standard)
      groups.push(group else panic("a find is as dense among the records as on the grid"))
    }
  }

  groups
}

// Puts two finds in the same set if a chain of finds that touch leads from one to the other. The
// sets come in the order of their first finds. A spare is only used if it links two sets, as one
// that was pruned for adding few members still may.
pub fn join(finds: [Find], spares: [Find], grid: Grid) -> List<List<Find>> {
  var sets = List<List<Find>>()
  for find in finds { merge(edit sets, find, grid) }
  for spare in spares {
    if sets.count(pieces => touches(spare, pieces, grid)) >= 2 { merge(edit sets, spare, grid) }
  }

  sets
}

// Makes one set of a find and all the sets that it touches.
fn merge(edit sets: List<List<Find>>, find: Find, grid: Grid) {
  place = sets.find_where(pieces => touches(find, pieces, grid)) else sets.size
  merged = sets.filter(pieces => touches(find, pieces, grid)).flat_map(pieces => pieces) + [find]
  sets.retain(pieces => not touches(find, pieces, grid))
  sets.insert(place, merged)
}

// The fringes of two separate groups can meet, so only their cores count.
fn touches(find: Find, pieces: [Find], grid: Grid) -> Bool {
  pieces.any(piece => grid.touch(find.core, piece.core))
}

// The alternatives go from low values to high.
fn describe(finds: [Find], grid: Grid) -> Description {
  claim is_in_terms_of(result, grid.names())

  ordered = finds.sorted_by(find => find.block.map(span => span.first))
  Description { alternatives: ordered.map(find => find.block.map(span => grid.range(span))) }
}
