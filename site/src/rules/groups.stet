// Finds which things hang together: the faces of a shell, or the points of a seam.
import graph { UnionFind }

// Splits `members` into groups, so that two are together if a chain of links joins them.
pub fn connected_groups(members: [Size], links: [(Size, Size)]) -> List<List<Size>> {
  claim every member in members {
    any group in result { group.has(member) }
  }

  claim every member: Size {
    result.sum(group => group.count_of(member)) == members.count_of(member)
  }

  var sets = UnionFind()
  for (a, b) in links { _ = sets.union(a, b) }
  var roots = List<Size>()
  for member in members { roots.push(sets.find(member)) }

  var groups = Map<Size, List<Size>>()
  for at, member in members { groups.get_or_insert(roots[at], []).push(member) }

  groups.values()
}

expect connected_groups([0, 1, 2, 3, 4], [(4, 2), (3, 1), (2, 0)]) == [[0, 2, 4], [1, 3]]
