// Finds the holes that may be one floor and its courtyard, though their rims aren't in one plane.
import extra/space { Bounds }
import ../defects/defect { Defect }
import ../defects/loops { Loops }
import ../rules/geometry { area_vector, hair, middle, onto_plane, touching_distance }
import ../rules/mesh { Mesh, Position }
import ../rules/screen { Screen }
import ../rules/triangles { outline_of, triangulate }

// A rim that's further than this from another's plane is the bottom of a light well.
const most_step = 1.0

// Returns the gaps with a rim that's inside or round a rim of another hole in their piece.
// `piece_of` has each face's piece.
pub fn find_nested_holes(mesh: Mesh, gaps: [Defect], piece_of: [Size]) -> Set<Size> {
  loops = Loops(mesh, gaps, piece_of)
  var nested = Set<Size>()
  for outer in loops.all {
    (center, normal) = (middle(outer.corners), area_vector(outer.corners).normalize() else continue)
    rim = onto_plane(outer.corners, center, normal)
    step = normal * most_step
    reach = Bounds.from_points(rim.flat_map(place => [place - step, place + step]))
      .expand(touching_distance)
    near = loops.near(outer, reach).filter(index => {
      loops.all[index].corners.all(
        corner => (corner - center).dot(normal).abs() <= most_step + hair
      )
    })

    if near.is_empty() { continue }
    (veil, edges) = (Screen(triangulate(rim)), Screen(outline_of(rim)))
    for index in near {
      inner = loops.all[index]
      if is_inside(onto_plane(inner.corners, center, normal), veil, edges) {
        nested.extend([outer.gap, inner.gap])
      }
    }
  }

  nested
}

// It may touch the outer rim's edges, but isn't inside if it only runs along them, as the top of a
// plinth does, or a low window.
fn is_inside(corners: [Position], veil: Screen, edges: Screen) -> Bool {
  sides = outline_of(corners)
  corners.all(corner => veil.is_within(touching_distance, corner))
    and sides.any(((from, _, to)) => {
      [from, from.mix(to, 0.5)].any(place => not edges.is_within(touching_distance, place))
    })
    and sides.all(side => veil.covers(side))
}
