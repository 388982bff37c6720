// Which faces share which edges. Only the numbers of points matter here, and not where they are.
import ./groups { breaks_no_link }
import ./sides {
  share_an_edge, stands_apart, sides_along_are_all, Edge, Ring, Side, is_agreed, is_sealed,
  sides_along, sides_count_faces, sides_count_runs, sides_of,
}

// How the faces at an edge meet. It's `crowded` if there are more than two, and `doubled_back` if
// one face runs along it more than once.
pub type Joint = agreeing | clashing | open | crowded | doubled_back

pub type Surface { pub readonly faces: List<List<Side>>, pub readonly edges: Map<Edge, List<Side>> }
  claim every face, outline in @faces {
    every side in outline { side.face == face }
  }
  claim every edge: Edge { (@edges.get(edge) else []) == sides_along(@faces, edge) }

pub fn Surface.new(rings: [Ring]) -> Surface {
  claim result.faces.size == rings.size
  claim every face, ring in rings { result.faces[face] == sides_of(face, ring) }

  faces = List.filled_by(rings.size, face => sides_of(face, rings[face]))
  var edges = Map<Edge, List<Side>>()
  for face, outline in faces {
    invariant every edge: Edge {
      (edges.get(edge) else []) == sides_along(faces[..face], edge)
    }

    for at, side in outline {
      invariant every edge: Edge {
        (edges.get(edge) else [])
          == sides_along(faces[..face], edge) + outline[..at].filter(done => done.edge() == edge)
      }

      edges.get_or_insert(side.edge(), []).push(side)
    }
  }

  Surface { faces, edges }
}

pub fn Surface.face_indexes(self) -> List<Size> { List.filled_by(@faces.size, face => Size(face)) }

// Every run along this side's edge, including its own.
pub fn Surface.along(self, side: Side) -> [Side] { @edges.get(side.edge()) else [] }

pub fn Surface.joint(self, side: Side) -> Joint {
  claim (result is :agreeing | :clashing) == is_sealed(@faces, side)
  claim (result is :agreeing) == (is_sealed(@faces, side) and is_agreed(@faces, side))

  proof sides_count_faces(@faces, side.edge())
  proof sides_count_runs(@faces, side.edge(), side.from, side.to)
  proof sides_count_runs(@faces, side.edge(), side.to, side.from)
  along = @along(side)
  match along {
    [] | [_] => :open
    [a, b] if a.face != b.face => if a.from == b.from { :clashing } else { :agreeing }
    [first, .., last] => {
      // The runs are in the order of their faces, so a third face would be between these two.
      has_third = along.any(run => first.face < run.face < last.face)
      if has_third { :crowded } else { :doubled_back }
    }
  }
}

// Pairs of faces that share an edge. Where many do, each is paired with the first.
pub fn Surface.neighbors(self) -> List<(Size, Size)> {
  claim every (a, b) in result { share_an_edge(@faces, a, b) }
  claim every part: List<Size> {
    if breaks_no_link(part, result) { stands_apart(@faces, part) }
  }

  var pairs = List<(Size, Size)>()
  for edge, along in @edges {
    invariant every done, sides in @edges { _rest.has(done) or are_paired(sides, pairs) }

    proof sides_along_are_all(@faces, edge)
    prove every side in along { share_an_edge(@faces, along[0].face, side.face) }
    spec before = pairs
    for side in along[1..] { pairs.push((along[0].face, side.face)) }
    prove pairs == before + along[1..].map(side => (along[0].face, side.face))
  }

  prove every part: List<Size> {
    if breaks_no_link(part, pairs) { stands_apart(@faces, part) }
  } by {
    pairs_are_enough(self, pairs, part)
  }

  pairs
}

spec fn are_paired(along: [Side], pairs: [(Size, Size)]) -> Bool {
  every i in 1..along.size { pairs.has((along[0].face, along[i].face)) }
}

// Any two faces at an edge are tied together through its first.
proof fn pairs_are_enough(surface: Surface, pairs: [(Size, Size)], part: [Size]) {
  require breaks_no_link(part, pairs)
  require every _, along in surface.edges { are_paired(along, pairs) }
  claim stands_apart(surface.faces, part)

  prove every face, outline in surface.faces {
    every side in outline {
      surface.edges.get(side.edge()) is some(along)
        and along.has(side)
        and part.has(face) == part.has(along[0].face)
    }
  } by {
    sides_along_are_all(surface.faces, side.edge())
  }
}
