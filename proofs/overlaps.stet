part of overlaps

// Whether just the explained groups are gone, among those with fewer than `size` columns.
spec fn is_settled_below(size: Int, all: [Group], left: [Group]) -> Bool {
  identical(left, all.filter(group => group.columns.size >= size or not is_explained(group, left)))
}

proof fn one_more_size(size: Int, all: [Group], before: [Group], after: [Group]) {
  require is_settled_below(size, all, before)
  require identical(after, without_size(size, before))
  claim is_settled_below(size + 1, all, after)

  prove every group in all {
    if group.columns.size <= size { is_explained(group, after) == is_explained(group, before) }
  } by {
    only_simpler_matter(size, before, group)
  }

  filter_twice(
    all,
    group => group.columns.size >= size or not is_explained(group, before),
    group => group.columns.size != size or not is_explained(group, before),
    group => group.columns.size >= size + 1 or not is_explained(group, after),
  )
}

spec fn without_size(size: Int, groups: [Group]) -> [Group] {
  groups.filter(group => group.columns.size != size or not is_explained(group, groups))
}

proof fn only_simpler_matter(size: Int, groups: [Group], group: Group) {
  claim if group.columns.size <= size {
    is_explained(group, without_size(size, groups)) == is_explained(group, groups)
  }

  if group.columns.size <= size {
    filter_twice(
      groups,
      other => other.columns.size != size or not is_explained(other, groups),
      other => is_simpler_and_holds(other, group),
      other => is_simpler_and_holds(other, group),
    )
  }
}

proof fn one_more_host(hosts: [Group], at: Int, rows: [Size]) {
  require 0 <= at < hosts.size
  claim shared_by(hosts[..at + 1], rows)
    == shared_by(hosts[..at], rows).filter(row => hosts[at].members.has(row))
}
