// Ties the lists, the drawing and the file together: what a choice in one points to in the others.
import ../parts/parts { Part }
import ../rules/mesh { Mesh }
import ../rules/sides { Side }
import ./defect { Defect, ascending }
import ./report { Report }

// Each case has an index into the report, the parts or the mesh.
pub type Choice = defect(Size) | shell(Size) | part(Size) | face(Size) | point(Size)

// What to light up for a choice.
pub data Highlight {
  faces: List<Size> = [],
  sides: List<Side> = [],
  points: List<Size> = [],
  lines: List<Int> = [],
}

pub fn highlight_of(choice: Choice, mesh: Mesh, findings: Report, parts: [Part]) -> Highlight {
  outlines = findings.model.surface.faces
  match choice {
    :defect(index) => highlight_defect(findings.defects[index], mesh, outlines)
    :shell(index) => whole_faces(findings.model.shells[index].faces, mesh, outlines)
    :part(index) => whole_faces(parts[index].faces, mesh, outlines)
    :face(face) => {
      points = ascending(mesh.faces[face].corners)
      Highlight {
        faces: [face],
        sides: outlines[face],
        lines: mesh.lines_of(points, [face]),
        points,
      }
    }
    :point(point) => Highlight { points: [point], lines: mesh.lines_of([point], []) }
  }
}

fn highlight_defect(found: Defect, mesh: Mesh, outlines: [List<Side>]) -> Highlight {
  lines = found.lines(mesh)
  if found.sides.is_empty() {
    return Highlight { ..whole_faces(found.faces, mesh, outlines), lines }
  }

  // The faces round a gap or a seam are sound, so only its edges are lit.
  faces: List<Size> = if found.kind is :crowded_edge | :doubled_edge { found.faces } else { [] }
  Highlight { faces, sides: found.sides, points: found.points, lines }
}

fn whole_faces(faces: [Size], mesh: Mesh, outlines: [List<Side>]) -> Highlight {
  points: List<Size> = if faces is [face] { ascending(mesh.faces[face].corners) } else { [] }
  Highlight {
    faces,
    sides: faces.flat_map(face => outlines[face]),
    points,
    lines: mesh.lines_of([], faces),
  }
}

// The point or face that a line of the file gives, and the defects that it's part of.
pub data LineNote { subject: Choice? = none, defects: List<Size> = [] }

// Returns a note for each line, so line 1's is at index 0.
pub fn annotate(line_count: Size, mesh: Mesh, findings: Report) -> List<LineNote> {
  var notes = List.filled(line_count, LineNote {})
  for index, point in mesh.points {
    for line in mesh.lines_from(point.line) { notes[line - 1].subject = :point(index) }
  }

  for index, face in mesh.faces {
    for line in mesh.lines_from(face.line) { notes[line - 1].subject = :face(index) }
  }

  for index, found in findings.defects {
    for line in found.lines(mesh) { notes[line - 1].defects.push(index) }
  }

  notes
}
