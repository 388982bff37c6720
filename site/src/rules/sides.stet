// The words that the rules are stated in: rings, sides and edges, and ways to count them.

// A face's corners in order. The last is joined to the first.
pub type Ring = List<Size>

// Drops a corner that repeats the one before it, as when a ring ends with its first point. Returns
// none unless there are three different points.
pub fn tidy_ring(corners: [Size]) -> Ring? {
  claim (result is not none) == has_three_points(corners)
  claim if result is some(tidied) {
    steps_round(tidied) == steps_round(corners).filter(goes_somewhere)
  }

  var ring = List<Size>()
  for at, corner in corners {
    invariant ring.first() == corners[..at].first() and ring.last() == corners[..at].last()
    invariant every point: Size { ring.has(point) == corners[..at].has(point) }
    invariant every i in 1..ring.size { ring[i - 1] != ring[i] }
    invariant steps_along(ring) == steps_along(corners[..at]).filter(goes_somewhere)

    if ring.last() != corner { ring.push(corner) }
  }

  [first, second, ..] = ring else return none
  if ring.all(corner => corner == first or corner == second) { return none }
  if ring.last() == first { _ = ring.pop() }
  ring
}

pub spec fn has_three_points(corners: [Size]) -> Bool {
  any a in corners {
    any b in corners {
      any c in corners { a != b and b != c and a != c }
    }
  }
}

// Each corner and the one after it, and then the last and the first.
pub spec fn steps_round(corners: [Size]) -> [(Size, Size)] {
  last = corners.last() else return []
  steps_along(corners) + [(last, corners[0])]
}

spec fn steps_along(corners: [Size]) -> [(Size, Size)] {
  claim result.size == max(corners.size - 1, 0)
  claim every i, step in result { step == (corners[i], corners[i + 1]) }

  [.., from, to] = corners else return []
  steps_along(corners[..corners.size - 1]) + [(from, to)]
}

pub spec fn goes_somewhere(step: (Size, Size)) -> Bool { step.0 != step.1 }

expect tidy_ring([1, 1, 2, 3, 3, 1]) == some([1, 2, 3])
expect tidy_ring([1, 2, 1, 2]) is none

// The ring from its lowest corner, which is the same wherever it started.
pub fn from_lowest(ring: [Size]) -> Ring {
  lowest = ring.min()
  var forms = List<Ring>()
  for start, corner in ring {
    if corner == lowest { forms.push(ring[start..] + ring[..start]) }
  }

  forms.min() else panic("a ring has a corner")
}

expect from_lowest([3, 1, 4, 2]) == [1, 4, 2, 3]
expect from_lowest([1, 4, 5, 1, 2, 3]) == [1, 2, 3, 1, 4, 5]

// Two points, the lower first, so that it's the same edge whichever way a face runs along it.
pub type Edge = (Size, Size)

// One face's run along an edge.
pub data Side { face: Size, from: Size, to: Size }

pub fn Side.edge(self) -> Edge {
  claim result == (@from, @to) or result == (@to, @from)
  claim result.0 <= result.1

  (min(@from, @to), max(@from, @to))
}

pub fn sides_of(face: Size, ring: [Size]) -> List<Side> {
  claim result.size == ring.size
  claim every i in 0..ring.size {
    result[i] == Side { face, from: ring[i], to: ring[if i + 1 == ring.size { 0 } else { i + 1 }] }
  }

  List.filled_by(ring.size, i => Side { face, from: ring[i], to: ring[(i + 1) % ring.size] })
}

// How many faces an edge belongs to.
pub spec fn face_count(faces: [List<Side>], edge: Edge) -> Int {
  faces.count(sides => sides.any(side => side.edge() == edge))
}

// How often the faces run from one point to another, in that direction.
pub spec fn run_count(faces: [List<Side>], from: Size, to: Size) -> Int {
  faces.sum(sides => sides.count(side => side.from == from and side.to == to))
}

pub spec fn sides_along(faces: [List<Side>], edge: Edge) -> [Side] {
  faces.flat_map(sides => sides.filter(side => side.edge() == edge))
}

// The side's edge belongs to exactly two faces, and each runs along it once.
pub spec fn is_sealed(faces: [List<Side>], side: Side) -> Bool {
  face_count(faces, side.edge()) == 2 and sides_along(faces, side.edge()).size == 2
}

// Two faces agree in direction if they run along their edge in opposite ways.
pub spec fn is_agreed(faces: [List<Side>], side: Side) -> Bool {
  run_count(faces, side.from, side.to) == 1 and run_count(faces, side.to, side.from) == 1
}

pub spec fn share_an_edge(faces: [List<Side>], a: Size, b: Size) -> Bool {
  a < faces.size and b < faces.size and any one in faces[a] {
    any other in faces[b] { one.edge() == other.edge() }
  }
}

// None of the faces in `part` shares an edge with a face outside it.
pub spec fn stands_apart(faces: [List<Side>], part: [Size]) -> Bool {
  every a: Size {
    every b: Size {
      if share_an_edge(faces, a, b) { part.has(a) == part.has(b) }
    }
  }
}

// The sides along an edge are just those that the faces have there.
pub proof fn sides_along_are_all(faces: [List<Side>], edge: Edge) {
  require every face, sides in faces {
    every side in sides { side.face == face }
  }

  claim every side: Side {
    sides_along(faces, edge).has(side)
      == (side.face < faces.size and faces[side.face].has(side) and side.edge() == edge)
  }

  if faces.size > 0 { sides_along_are_all(faces[..faces.size - 1], edge) }
}

// The sides along an edge are enough to tell whether it belongs to two faces.
pub proof fn sides_count_faces(faces: [List<Side>], edge: Edge) {
  require every face, sides in faces {
    every side in sides { side.face == face }
  }

  spec along = sides_along(faces, edge)
  claim every side in along { side.face < faces.size and side.edge() == edge }
  claim if along.size < 2 { face_count(faces, edge) == along.size }
  claim if along.size == 2 {
    (face_count(faces, edge) == 2) == (along[0].face != along[1].face)
  }

  if faces.size > 0 { sides_count_faces(faces[..faces.size - 1], edge) }
}

pub proof fn sides_count_runs(faces: [List<Side>], edge: Edge, from: Size, to: Size) {
  require edge == (min(from, to), max(from, to))
  claim run_count(faces, from, to) == sides_along(faces, edge).count(side => side.from == from)

  if faces.size > 0 { sides_count_runs(faces[..faces.size - 1], edge, from, to) }
}
