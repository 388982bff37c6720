// Gathers the holes' rims, and finds those that may lie inside another. What counts as inside is up
// to the caller: courtyards.stet wants them in one plane, and mending/nested.stet allows a step.
import extra/space { Bounds }
import extra/space/bvh
import ../rules/geometry { area_vector }
import ../rules/mesh { Mesh, Position }
import ../rules/model { polygon }
import ./defect { Defect }

// One of a hole's rims. `gap` is the hole's index among the gaps.
pub data Loop {
  gap: Size,
  piece: Size,
  area: F64,
  length: F64,
  corners: List<Position>,
  bounds: Bounds<F64>,
}

// The largest comes first.
pub type Loops { pub readonly all: List<Loop>, tree: bvh.Tree }

// `piece_of` has each face's piece.
pub fn Loops.new(mesh: Mesh, gaps: [Defect], piece_of: [Size]) -> Loops {
  var all = List<Loop>()
  for gap, found in gaps {
    :hole(hole) = found.kind else continue
    for rim in hole.rims {
      corners = polygon(mesh, rim)
      all.push(Loop {
        gap,
        piece: piece_of[rim[0].face],
        area: area_vector(corners).length(),
        length: rim.sum(side => mesh.distance(side.from, side.to)),
        bounds: Bounds.from_points(corners),
        corners,
      })
    }
  }

  all.sort_by(each => -each.area)
  Loops { tree: bvh.new(all.map(each => each.bounds)), all }
}

// The indexes of the loops that are wholly in `reach`, and belong to other holes of the same piece.
pub fn Loops.near(self, outer: Loop, reach: Bounds<F64>) -> List<Int> {
  var near = List<Int>()
  @tree.query_box(reach, edit near)
  near.retain(index => {
    inner = @all[index]
    inner.piece == outer.piece and inner.gap != outer.gap and reach.contains_bounds(inner.bounds)
  })

  near
}
