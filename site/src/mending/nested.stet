// Finds the holes that may be one floor and its courtyard, though their rims aren't in one plane.
import extra/space { Bounds }
import extra/space/bvh
import ../defects/courtyards { covers, outline_of }
import ../defects/defect { Defect }
import ../rules/geometry { area_vector, hair, middle, onto_plane, touching_distance }
import ../rules/mesh { Mesh, Position }
import ../rules/model { polygon }
import ../rules/screen { Screen }
import ../rules/triangles { triangulate }

// A rim that's further than this from another's plane is the bottom of a light well.
const most_step = 1.0

// One of a hole's rims. `gap` is the hole's index among the gaps.
data Loop { gap: Size, piece: Size, corners: List<Position>, bounds: Bounds<F64> }

// Returns the gaps with a rim that's inside or round a rim of another hole in their piece.
// `piece_of` has each face's piece.
pub fn find_nested_holes(mesh: Mesh, gaps: [Defect], piece_of: [Size]) -> Set<Size> {
  loops = loops_of(mesh, gaps, piece_of)
  tree = bvh.new(loops.map(each => each.bounds))
  var nested = Set<Size>(), near = List<Int>()
  for outer in loops {
    (center, normal) = (middle(outer.corners), area_vector(outer.corners).normalize() else continue)
    rim = onto_plane(outer.corners, center, normal)
    step = normal * most_step
    reach = Bounds.from_points(rim.flat_map(place => [place - step, place + step]))
      .expand(touching_distance)
    tree.query_box(reach, edit near)
    near.retain(index => {
      inner = loops[index]
      inner.piece == outer.piece
        and inner.gap != outer.gap
        and reach.contains_bounds(inner.bounds)
        and inner.corners.all(corner => (corner - center).dot(normal).abs() <= most_step + hair)
    })

    if near.is_empty() { continue }
    (veil, edges) = (Screen(triangulate(rim)), Screen(outline_of(rim)))
    for index in near {
      if is_inside(onto_plane(loops[index].corners, center, normal), veil, edges) {
        nested.extend([outer.gap, loops[index].gap])
      }
    }
  }

  nested
}

fn loops_of(mesh: Mesh, gaps: [Defect], piece_of: [Size]) -> List<Loop> {
  var loops = List<Loop>()
  for gap, found in gaps {
    :hole(hole) = found.kind else continue
    for rim in hole.rims {
      corners = polygon(mesh, rim)
      loops.push(Loop {
        gap,
        piece: piece_of[rim[0].face],
        bounds: Bounds.from_points(corners),
        corners,
      })
    }
  }

  loops
}

// It may touch the outer rim's edges, but isn't inside if it only runs along them, as the top of a
// plinth does, or a low window.
fn is_inside(corners: [Position], veil: Screen, edges: Screen) -> Bool {
  sides = outline_of(corners)
  corners.all(corner => veil.is_within(touching_distance, corner))
    and sides.any(((from, _, to)) => {
      [from, from.mix(to, 0.5)].any(place => not edges.is_within(touching_distance, place))
    })
    and sides.all(side => covers(veil, side))
}
