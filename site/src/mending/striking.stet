// Mend's first step, which removes the faces that are struck out.
import ../writing/revision { Revision }
import ./change { Change }

// A point's line is never removed, even one that couldn't be read.
pub fn strike_out(edit revision: Revision, struck: Set<Int>) -> List<Change> {
  edit mesh = revision.mesh
  var changes = List<Change>()
  for face in 0..mesh.faces.size {
    if not struck.has(mesh.faces[face].line) { continue }
    changes.push(Change.to(mesh, :struck, [face]))
    mesh.faces[face].corners.clear()
  }

  for skipped in replace(edit mesh.skipped, []) {
    if struck.has(skipped.line) and skipped.reason.is_about_a_face() {
      changes.push(Change { deed: :struck, lines: mesh.lines_from(skipped.line) })
    } else {
      mesh.skipped.push(skipped)
    }
  }

  changes.sorted_by(change => change.lines[0])
}
