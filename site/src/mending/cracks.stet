// Mend's fourth step, which gives the faces along a crack the corners that they lack.
import extra/space { Bounds }
import extra/space/bvh
import ../defects/defect { Defect, ascending }
import ../defects/openings { crack_width }
import ../rules/mesh { Mesh }
import ../rules/sides { Edge, Side, sides_of }
import ./change { Change }

// A crack's width is measured at the middles of its edges, so a corner can be further off.
const widest_crack = 4.0 * crack_width

pub fn close_cracks(edit mesh: Mesh, gaps: [Defect]) -> List<Change> {
  var changes = List<Change>(), gained = Map<Size, Map<Edge, List<Size>>>()
  for gap in gaps {
    :crack(length) = gap.kind else continue
    var faces = List<Size>(), points = List<Size>()
    tree = bvh.new(gap.sides.map(side => Bounds.from_points([
      mesh.position(side.from),
      mesh.position(side.to),
    ])))
    for point in gap.sides.map(side => side.from) {
      side = side_beside(mesh, gap.sides, tree, point) else continue

      // A sliver that has the corner already would run out to it and back.
      if mesh.faces[side.face].corners.has(point) { continue }
      gained.get_or_insert(side.face, Map()).get_or_insert(side.edge(), []).push(point)
      faces.push(side.face)
      points.push(point)
    }

    if faces.is_empty() { continue }
    changes.push(Change.to(mesh, :crack(length / 2.0), ascending(faces), points: ascending(points)))
  }

  for face, by_edge in gained {
    mesh.faces[face].corners = sides_of(face, mesh.faces[face].corners).flat_map(side => {
      points = by_edge.get(side.edge()) else []
      [side.from] + points.sorted_by(point => share_along(mesh, side, point).ordered_bits())
    })
  }

  changes
}

// The nearest side that passes the point, and doesn't end there. `tree` has the sides' bounds.
fn side_beside(mesh: Mesh, rim: [Side], tree: bvh.Tree, point: Size) -> Side? {
  var nearest: Side? = none, least = widest_crack, near = List<Int>()
  tree.query_box(Bounds.from_points([mesh.position(point)]).expand(widest_crack), edit near)
  for i in near {
    side = rim[i]

    // Where there's a seam, the side before the point ends at a duplicate of it.
    if side.from == point or rim[(i + 1) % rim.size].from == point { continue }
    share = share_along(mesh, side, point)
    foot = mesh.position(side.from).mix(mesh.position(side.to), share)
    distance = (foot - mesh.position(point)).length()
    if 0.0 < share < 1.0 and distance < least { (nearest, least) = (side, distance) }
  }

  nearest
}

// It's 0 where the side begins, and 1 where it ends.
fn share_along(mesh: Mesh, side: Side, point: Size) -> F64 {
  along = mesh.position(side.to) - mesh.position(side.from)
  (mesh.position(point) - mesh.position(side.from)).dot(along) / along.length_squared()
}
