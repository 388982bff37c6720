// Finds which things hang together: the faces of a shell, or the points of a seam.
import graph { UnionFind }

// Splits `members` into groups, so that two are together if a chain of links joins them.
pub fn connected_groups(members: [Size], links: [(Size, Size)]) -> List<List<Size>> {
  claim are_shared_out(members, result)

  // Linked members are never parted.
  claim every (a, b) in links {
    if members.has(a) and members.has(b) {
      every group in result { group.has(a) == group.has(b) }
    }
  }

  // A group can't be split without breaking a link.
  claim every part: List<Size> {
    if breaks_no_link(part, links) {
      every group in result { is_all_in_or_out(group, part) }
    }
  }

  group_by_root(members, find_roots(members, links))
}

// Each member is in the groups as often as it was given, and nothing else is. No group is empty.
spec fn are_shared_out(members: [Size], groups: [List<Size>]) -> Bool {
  (every member in members {
    any group in groups { group.has(member) }
  })
    and (every group in groups {
      not group.is_empty() and every member in group { members.has(member) }
    })
    and every member: Size {
      groups.sum(group => group.count_of(member)) == members.count_of(member)
    }
}

pub spec fn breaks_no_link(part: [Size], links: [(Size, Size)]) -> Bool {
  every (a, b) in links { part.has(a) == part.has(b) }
}

pub spec fn is_all_in_or_out(group: [Size], part: [Size]) -> Bool {
  every a in group {
    every b in group { part.has(a) == part.has(b) }
  }
}

// Gives each member a root, which it shares with just those that a chain of links joins it to.
fn find_roots(members: [Size], links: [(Size, Size)]) -> List<Size> {
  claim result.size == members.size
  claim every i, a in members {
    every j, b in members {
      if a == b or links.has((a, b)) { result[i] == result[j] }
    }
  }

  claim every part: List<Size> {
    if breaks_no_link(part, links) {
      every i, member in members { part.has(member) == part.has(result[i]) }
    }
  }

  var sets = UnionFind()
  for at, (a, b) in links {
    invariant every (c, d) in links[..at] { sets.smallest_in_set(c) == sets.smallest_in_set(d) }
    invariant every part: List<Size> {
      if breaks_no_link(part, links) {
        every k: Size {
          every root: Size {
            if root == sets.smallest_in_set(k) { part.has(k) == part.has(root) }
          }
        }
      }
    }

    _ = sets.union(a, b)
  }

  spec linked = sets
  var roots = List<Size>()
  for at, member in members {
    invariant every k: Int { sets.smallest_in_set(k) == linked.smallest_in_set(k) }
    invariant roots.size == at
      and every i, root in roots { root == linked.smallest_in_set(members[i]) }

    roots.push(sets.find(member))
  }

  roots
}

// Members that have the same root are one group. The groups are in the order of their first
// members.
pub fn group_by_root(members: [Size], roots: [Size]) -> List<List<Size>> {
  proved require roots.size == members.size
  claim are_shared_out(members, result)
  claim every group in result {
    any root: Size { has_just_those_of(root, group, members, roots) }
  }

  var groups = Map<Size, List<Size>>()
  for at, member in members {
    invariant every counted: Size {
      groups.values().sum(group => group.count_of(counted)) == members[..at].count_of(counted)
    }

    invariant every i in 0..at { groups.has(roots[i]) and groups[roots[i]].has(members[i]) }
    invariant every root, group in groups {
      every placed in group {
        any i in 0..at { members[i] == placed and roots[i] == root }
      }
    }

    groups.get_or_insert(roots[at], []).push(member)
  }

  groups.values()
}

spec fn has_just_those_of(root: Size, group: [Size], members: [Size], roots: [Size]) -> Bool {
  roots.size == members.size
    and (every i, member in members {
      if roots[i] == root { group.has(member) }
    })
    and every placed in group {
      any i, member in members { member == placed and roots[i] == root }
    }
}

expect connected_groups([0, 1, 2, 3, 4], [(4, 2), (3, 1), (2, 0)]) == [[0, 2, 4], [1, 3]]
