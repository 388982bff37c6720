// Ties the copy to its source: which line became which, and where each change can be seen.
import ../defects/defect { ascending }
import ../defects/selection { Highlight }
import ../rules/mesh { Mesh }
import ../rules/sides { Side }
import ./change { Change }
import ./mend { MendedCopy }

// What to light up in the copy. A face that has gone leaves only its points.
pub fn highlight_change(change: Change, source: Mesh, mended: MendedCopy) -> Highlight {
  faces = change.faces.filter_map(face => mended.places[face])
  points = if change.points.is_empty() and (faces.is_empty() or change.faces.size == 1) {
    ascending(change.faces.flat_map(face => source.faces[face].corners))
  } else {
    copy change.points
  }

  sides = faces.flat_map(face => mended.findings.model.surface.faces[face])
    + change.sides.filter_map(side => Side { ..side, face: try mended.places[side.face] })
  Highlight { faces, sides, points, lines: mended.file.mesh.lines_of(points, faces) }
}

// The copy's number for each of the source's lines, so line 1's is at index 0.
pub fn successors_of(line_count: Size, mended: MendedCopy) -> List<Int?> {
  var successors: List<Int?> = List.filled(line_count, none)
  for index, origin in mended.origins {
    if origin is some(line) { successors[line - 1] = index + 1 }
  }

  successors
}
