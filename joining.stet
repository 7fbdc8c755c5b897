// Turns finds into groups, and joins those whose cells touch, such as the two arms of an L.

must not panic

part proofs/joining

import ./blocks { Side, has_column, lies_within, spans_of, subsets_of }
import ./description { Description, LabelSet, Range }
import ./finds { Find, are_on }
import ./grid { Grid }
import ./group { Group, is_in_terms_of, is_used, keeps_rules, used_columns }
import ./independence { Standard }
import ./proofs/agreement { are_ranges_of, are_sets_of, find_qualifies, is_box_of }
import ./related { Relations, has_no_related }

// Finds that touch. The links were pruned or passed over, and are only here to fill gaps.
pub data Chain { finds: List<Find>, links: List<Find> }

pub spec fn Chain.is_on(self, grid: Grid) -> Bool { are_on(@finds, grid) and are_on(@links, grid) }

// Makes a group of each chain.
pub fn groups_of(
  chains: [Chain],
  grid: Grid,
  names: [Text],
  records: [List<F64?>],
  standard: Standard,
) -> List<Group> {
  proved require grid.names() == names and grid.is_of(records)
  proved require every chain in chains {
    chain.is_on(grid)
      and chain.is_uniform()
      and every find in chain.finds { find.meets(standard, grid) }
  }

  claim every group in result {
    keeps_rules(group, names, records, standard.min_members, standard.min_density)
      and grid.is_source_of(group.description)
      and keeps_apart(group.description, grid.relations)
  }

  var groups = List<Group>()
  for chain in chains {
    invariant every group in groups {
      keeps_rules(group, names, records, standard.min_members, standard.min_density)
        and grid.is_source_of(group.description)
        and keeps_apart(group.description, grid.relations)
    }

    boxes = outermost(chain.finds + chain.links)
    whole = describe(boxes, grid)
    proof chain_keeps_apart(chain, boxes, whole, grid)
    if Group.of(whole, names, records, standard) is some(group) {
      groups.push(group)
      continue
    }

    // Dense pieces can make a whole that isn't, and then they stay apart.
    for find in chain.finds {
      box = describe([find], grid)
      proof chain_keeps_apart(chain, [find], box, grid)
      proof find_qualifies(find, box, grid, names, records, standard)
      group = Group.of(box, names, records, standard)
      groups.push(group else panic("a find is as dense among the records as on the grid"))
    }
  }

  groups
}

// Puts two finds in the same chain if finds that touch lead from one to the other. The chains come
// in the order of their first finds. A spare is only used if it links two chains, as one that was
// pruned for adding few members still may.
pub fn join(finds: [Find], spares: [Find], grid: Grid) -> List<Chain> {
  proved require are_on(finds, grid) and are_on(spares, grid)
  claim every chain in result {
    chain.is_on(grid) and chain.is_uniform() and every find in chain.finds { finds.has(find) }
  }

  var chains = List<Chain>()
  for find in finds {
    merge(edit chains, find, Chain { finds: [find], links: [] }, finds, grid)
  }

  for spare in spares {
    invariant are_uniform(chains) and every chain in chains { chain.is_made_of(finds, grid) }

    if chains.count(chain => touches(spare, chain, grid)) >= 2 {
      merge(edit chains, spare, Chain { finds: [], links: [spare] }, finds, grid)
    }
  }

  chains
}

// Makes one chain of a new piece and all the chains that it touches. `alone` holds just that piece.
// Only the claims use `all`, which has every find that's being joined.
fn merge(edit chains: List<Chain>, piece: Find, alone: Chain, all: [Find], grid: Grid) {
  proved require piece.is_on(grid) and alone.is_made_of(all, grid)
  proved require every chain in chains { chain.is_made_of(all, grid) }
  proved require alone.has_columns(piece.columns()) and are_uniform(chains)
  claim every chain in chains { chain.is_made_of(all, grid) }
  claim are_uniform(chains)

  place = chains.find_where(chain => touches(piece, chain, grid)) else chains.size
  later = chains.split_off(place)
  parts = later.filter(chain => touches(piece, chain, grid)) + [alone]
  prove every part in parts { part.is_made_of(all, grid) }
  finds = parts.flat_map(part => part.finds)
  links = parts.flat_map(part => part.links)
  prove are_on(finds, grid)
  prove are_on(links, grid)
  prove every find in finds { all.has(find) }
  prove every part in parts { part.has_columns(piece.columns()) }
  proof merged_is_uniform(parts, Chain { finds, links }, piece.columns())
  chains.push(Chain { finds, links })
  chains.append(later.filter(chain => not touches(piece, chain, grid)))
}

fn touches(find: Find, chain: Chain, grid: Grid) -> Bool {
  proved require find.is_on(grid) and chain.is_on(grid)
  claim if result and chain.is_uniform() { chain.has_columns(find.columns()) }

  chain.finds.any(other => are_touching(find, other, grid))
    or chain.links.any(other => are_touching(find, other, grid))
}

// The fringes of two separate groups can meet, so only their cores count. But the boxes of a group
// share all of its labels.
fn are_touching(find: Find, other: Find, grid: Grid) -> Bool {
  proved require find.is_on(grid) and other.is_on(grid)
  claim if result { find.columns() == other.columns() }

  grid.touch(find.core, other.core) and subsets_of(find.block) == subsets_of(other.block)
}

// Leaves out each find that lies within another, since it would only lengthen a description.
fn outermost(finds: [Find]) -> List<Find> {
  claim every find in result { finds.has(find) }

  var kept = List<Find>()
  for find in finds {
    if kept.any(other => lies_within(find.block, other.block)) { continue }
    kept.retain(other => not lies_within(other.block, find.block))
    kept.push(find)
  }

  kept
}

// The alternatives go from low values to high. Finds that touch have the same labels.
fn describe(finds: [Find], grid: Grid) -> Description {
  proved require are_on(finds, grid)
  claim grid.is_source_of(result) and is_in_terms_of(result, grid.names())
  claim uses_only(result, finds)
  claim if finds.size == 1 { is_box_of(result, finds[0].block, grid) }

  ordered = finds.sorted_by(find => spans_of(find.block).map(span => span.first))
  sets = if finds.is_empty() { [] } else { sets_of(finds[0].block, grid) }
  Description { alternatives: ordered.map(find => ranges_of(find.block, grid)), sets }
}

fn ranges_of(block: [Side], grid: Grid) -> List<Range> {
  proved require grid.has_sides(block)
  claim are_ranges_of(result, block, grid) and every range in result { grid.has_scale_for(range) }
  claim every range in result { has_column(block, range.column) }

  spans_of(block).map(span => grid.range(span))
}

fn sets_of(block: [Side], grid: Grid) -> List<LabelSet> {
  proved require grid.has_sides(block)
  claim are_sets_of(result, block, grid) and every set in result { grid.has_labels_of(set) }
  claim every set in result { has_column(block, set.column) }

  subsets_of(block).map(subset => grid.label_set(subset))
}

spec fn Chain.is_made_of(self, all: [Find], grid: Grid) -> Bool {
  @is_on(grid) and every find in @finds { all.has(find) }
}
