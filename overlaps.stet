// Drops the groups that simpler ones explain. Pruning has done that for single boxes, but joining
// then makes groups that it never saw, such as an L. So this has the last word.

must not panic

part proofs/overlaps

import bitset { BitSet }
import ./finds { is_most }
import ./group { Group }
import ./proofs/lists { filter_twice }

// Keeps the order of the groups.
pub fn without_explained(take groups: List<Group>) -> List<Group> {
  claim every group in result { not is_explained(group, result) }
  claim identical(result, (old groups).filter(group => not is_explained(group, result)))

  // The simplest go first, so that a group is only dropped for ones that stay.
  most_columns = groups.map(group => group.columns.size).max() else 0
  for size in 0..most_columns + 1 {
    invariant is_settled_below(size, old groups, groups)

    spec before = groups
    groups = groups.filter(group => group.columns.size != size or not is_overlap(group, groups))
    proof one_more_size(size, old groups, before, groups)
  }

  groups
}

fn is_overlap(group: Group, others: [Group]) -> Bool {
  claim result == is_explained(group, others)

  hosts = others.filter(other => is_host(other, group))
  if not group.columns.all(name => hosts.any(host => host.columns.has(name))) { return false }
  prove identical(hosts, others.filter(other => is_simpler_and_holds(other, group)))
  first = hosts.first() else return false
  var overlap = first.members
  for at, host in hosts {
    invariant overlap == shared_by(hosts[..at], first.members)

    overlap = members_among(overlap, host)
    proof one_more_host(hosts, at, first.members)
  }

  prove overlap == shared_by(hosts, hosts[0].members)
  is_most(members_among(overlap, group).size, overlap.size)
}

fn is_host(other: Group, group: Group) -> Bool {
  claim result == is_simpler_and_holds(other, group)

  other.columns.size < group.columns.size
    and other.columns.all(name => group.columns.has(name))
    and is_most(members_among(group.members, other).size, group.members.size)
}

fn members_among(rows: [Size], group: Group) -> List<Size> {
  claim result == rows.filter(row => group.members.has(row))

  members = BitSet.of(group.members)
  rows.filter(row => members.has(row))
}

// The claims are written in these terms, which share nothing with the code above.

// Rule 4 of NOTES.md. It only uses what a caller sees of the groups.
pub spec fn is_explained(group: Group, others: [Group]) -> Bool {
  opaque

  is_overlap_of(group, others.filter(other => is_simpler_and_holds(other, group)))
}

// Whether `other` has only some of a group's columns, and three quarters of its members.
spec fn is_simpler_and_holds(other: Group, group: Group) -> Bool {
  other.columns.size < group.columns.size
    and (every name in other.columns { group.columns.has(name) })
    and 4 * group.members.count(row => other.members.has(row)) >= 3 * group.members.size
}

// Whether the hosts have all of a group's columns between them, and it has three quarters of the
// records that they share.
spec fn is_overlap_of(group: Group, hosts: [Group]) -> Bool {
  if hosts.size == 0 { return false }
  shared = shared_by(hosts, hosts[0].members)
  (every name in group.columns {
    any host in hosts { host.columns.has(name) }
  }) and 4 * shared.count(row => group.members.has(row)) >= 3 * shared.size
}

spec fn shared_by(hosts: [Group], rows: [Size]) -> [Size] {
  rows.filter(row => every host in hosts { host.members.has(row) })
}
