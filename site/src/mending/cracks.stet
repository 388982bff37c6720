// Mend's fourth step, which gives the faces along a crack the corners that they lack.
import extra/space { Bounds }
import extra/space/bvh
import ../defects/defect { Defect, ascending }
import ../defects/openings { crack_width }
import ../rules/geometry { is_straight, touching_distance }
import ../rules/mesh { Mesh }
import ../rules/model { polygon }
import ../rules/sides { Edge, Side, sides_of }
import ./change { Change }

// A crack's width is measured at the middles of its edges, so a corner can be further off.
const widest_crack = 4.0 * crack_width

// A corner that a side passes, but that its face lacks.
data Lack { side: Side, point: Size }

pub fn close_cracks(edit mesh: Mesh, gaps: [Defect]) -> List<Change> {
  var changes = List<Change>(), gained = Map<Size, Map<Edge, List<Size>>>()
  for gap in gaps {
    for (length, found) in cracks_in(mesh, gap) {
      // A sliver that has the corner already would run out to it and back.
      lacks = found.filter(lack => not mesh.faces[lack.side.face].corners.has(lack.point))
      if lacks.is_empty() { continue }
      for lack in lacks {
        gained
          .get_or_insert(lack.side.face, Map())
          .get_or_insert(lack.side.edge(), [])
          .push(lack.point)
      }

      faces = ascending(lacks.map(lack => lack.side.face))
      changes.push(
        Change.to(mesh, :crack(length), faces, points: ascending(lacks.map(lack => lack.point)))
      )
    }
  }

  for face, by_edge in gained {
    mesh.faces[face].corners = sides_of(face, mesh.faces[face].corners).flat_map(side => {
      points = by_edge.get(side.edge()) else []
      [side.from]
        + ascending(points).sorted_by(point => share_along(mesh, side, point).ordered_bits())
    })
  }

  changes
}

// Each crack's length, and the corners that it lacks.
fn cracks_in(mesh: Mesh, gap: Defect) -> List<(F64, List<Lack>)> {
  match gap.kind {
    :crack(length) => [(length / 2.0, lacks_along(mesh, gap.sides))]
    :hole(hole) if not is_straight(polygon(mesh, gap.sides)) =>
      hole.rims.flat_map(rim => cracks_off(mesh, rim))
    else => []
  }
}

fn lacks_along(mesh: Mesh, rim: [Side]) -> List<Lack> {
  tree =
    bvh.new(rim.map(side => Bounds.from_points([mesh.position(side.from), mesh.position(side.to)])))
  rim.filter_map(next => Lack {
    side: try side_beside(mesh, rim, tree, next.from),
    point: next.from,
  })
}

// A crack may open into a hole, whose rim then doubles back along one of its own sides. A fill that
// followed it would have a spike with no width.
fn cracks_off(mesh: Mesh, rim: [Side]) -> List<(F64, List<Lack>)> {
  var cracks = List<(F64, List<Lack>)>()
  for i, side in rim {
    for (tip, first, step) in [(side.to, i + 2, 1), (side.from, i - 1, -1)] {
      var lacks = List<Lack>(), length = 0.0
      for count in 0..rim.size - 2 {
        point = rim[(first + step * count).floor_mod(rim.size)].from
        is_at_an_end = [side.from, side.to].any(end => mesh.distance(end, point) <= widest_crack)
        if is_at_an_end
            or (distance_beside(mesh, side, point) else F64.infinity()) > touching_distance {
          break
        }

        lacks.push(Lack { side, point })
        length = max(length, mesh.distance(tip, point))
      }

      if not lacks.is_empty() { cracks.push((length, lacks)) }
    }
  }

  cracks
}

// The nearest side that passes the point, and doesn't end there. `tree` has the sides' bounds.
fn side_beside(mesh: Mesh, rim: [Side], tree: bvh.Tree, point: Size) -> Side? {
  var nearest: Side? = none, least = widest_crack, near = List<Int>()
  tree.query_box(Bounds.from_points([mesh.position(point)]).expand(widest_crack), edit near)
  for i in near {
    side = rim[i]

    // Where there's a seam, the side before the point ends at a duplicate of it.
    if side.from == point or rim[(i + 1) % rim.size].from == point { continue }
    distance = distance_beside(mesh, side, point) else continue
    if distance < least { (nearest, least) = (side, distance) }
  }

  nearest
}

// It's none if the point is beyond either end.
fn distance_beside(mesh: Mesh, side: Side, point: Size) -> F64? {
  share = share_along(mesh, side, point)
  foot = mesh.position(side.from).mix(mesh.position(side.to), share)
  if 0.0 < share < 1.0 { (foot - mesh.position(point)).length() } else { none }
}

// It's 0 where the side begins, and 1 where it ends.
fn share_along(mesh: Mesh, side: Side, point: Size) -> F64 {
  along = mesh.position(side.to) - mesh.position(side.from)
  (mesh.position(point) - mesh.position(side.from)).dot(along) / along.length_squared()
}
