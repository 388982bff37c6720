// Mend's fifth step, which fills the holes that are flat.
import ../defects/defect { Defect, Hole }
import ../defects/openings { Openings }
import ../rules/crossings { has_crossing_sides }
import ../rules/geometry { area_vector, is_flat, is_straight, touching_distance }
import ../rules/mesh { Face, Mesh, Position }
import ../rules/model { polygon }
import ../rules/sides { Ring, Side, from_lowest }
import ../rules/surface { Surface }
import ../rules/triangles { sides_of_triangle, triangulate }
import ../rules/twins { find_stand_ins }
import ./bridges { faces_between }
import ./change { Change, Obstacle }
import ./nested { find_nested_holes }

// A mesh's holes, cracks, free edges and loose sheets. `piece_of` has each face's piece.
pub data Gaps { surface: Surface, found: List<Defect>, piece_of: List<Size> }

pub fn Gaps.new(mesh: Mesh, reach: F64) -> Gaps {
  surface = Surface(mesh.faces.map(face => face.corners))
  stand_ins = find_stand_ins(mesh, reach)
  openings = Openings(mesh, surface, stand_ins)

  // A courtyard has to stay open even if the block stands on another shell.
  found = openings.real_gaps(heeds_other_shells: false)
  Gaps { found, piece_of: openings.piece_of, surface }
}

// Each hole is listed, whether or not it's filled.
pub fn fill_holes(edit mesh: Mesh, gaps: Gaps, unticked: Set<List<Size>>) -> List<Change> {
  nested = find_nested_holes(mesh, gaps.found, gaps.piece_of)
  var changes = List<Change>()
  for index, gap in gaps.found {
    :hole(hole) = gap.kind else continue
    (lines, points) = (gap.lines(mesh), gap.points)
    rings = rings_to_fill(mesh, gaps.surface, hole, nested.has(index)) catch obstacle {
      changes.push(Change { deed: :left_open(obstacle), lines, points, sides: gap.sides })
      continue
    }

    if unticked.has(points) {
      changes.push(Change { deed: :unticked(hole.area), lines, points, sides: gap.sides })
      continue
    }

    faces = List.filled_by(rings.size, i => Size(mesh.faces.size + i))

    // This puts the fill in the part that has the last of the faces along its rim.
    line = mesh.faces[gap.faces.last() else panic("a rim has a face")].line
    for ring in rings { mesh.faces.push(Face { corners: from_lowest(ring), line }) }

    changes.push(Change { deed: :fill(hole.area, faces.size), lines, faces, points })
  }

  changes
}

fn rings_to_fill(mesh: Mesh, surface: Surface, hole: Hole, is_nested: Bool) -> List<Ring> {
  // The line may be the very face that's missing.
  if not mesh.skipped.is_empty() { fail Obstacle.line_left_out }
  if not hole.rims.all(rim => is_unbroken(rim)) { fail Obstacle.seam }
  if hole.rims.any(rim => has_crossing_sides(polygon(mesh, rim))) { fail Obstacle.crossing }
  (rim, yards) = (hole.outer_rim(), hole.yard_rims())
  corners = polygon(mesh, rim)

  // A courtyard is only part of the hole if it's in the outer rim's plane.
  if not (is_flat(corners, touching_distance) or is_straight(corners)) { fail Obstacle.bend }
  if is_nested { fail Obstacle.nested }
  var outer = rim.map(side => side.from)
  if runs_with_its_faces(mesh, surface, rim) { outer.reverse() }
  rings = if yards.is_empty() {
    List.filled(1, outer)
  } else {
    faces_between(mesh, outer, yards.map(yard => yard.map(side => side.from)))
      else fail Obstacle.crossing
  }

  // Plain faces that all face forward, and have just these rims, can't cover a courtyard.
  normal = area_vector(outer.map(point => mesh.position(point))).normalize_or_zero()
  if not rings.all(ring => is_plain(mesh, ring, normal)) { fail Obstacle.crossing }
  rings
}

fn is_plain(mesh: Mesh, ring: [Size], normal: Position) -> Bool {
  corners = ring.map(point => mesh.position(point))
  Set.of(ring).size == ring.size
    and not has_crossing_sides(corners)
    and not faces_backward(corners, normal)
}

fn is_unbroken(rim: [Side]) -> Bool {
  every i, side in rim { side.to == rim[(i + 1) % rim.size].from }
}

// A flat ring can cross itself just at a corner, where no two of its sides go through each other.
// Some of it then faces backward.
fn faces_backward(corners: [Position], normal: Position) -> Bool {
  triangulate(corners).any(((a, b, c)) => {
    longest = sides_of_triangle((a, b, c)).map(((from, to)) => (to - from).length()).max() else 0.0
    (b - a).cross(c - a).dot(normal) < -touching_distance * longest
  })
}

// Some of the faces round a rim may be reversed, so the greater length decides.
fn runs_with_its_faces(mesh: Mesh, surface: Surface, rim: [Side]) -> Bool {
  lead = rim.sum(side => {
    length = mesh.distance(side.from, side.to)
    if surface.along(side)[0].from == side.from { length } else { -length }
  })

  lead >= 0.0
}
