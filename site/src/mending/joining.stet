// Mend's second step, which has faces name the stand-ins for their corners.
import ../defects/defect { ascending }
import ../rules/twins { find_stand_ins, joined_ring }
import ../writing/revision { Revision }
import ./change { Change }

pub fn join_points(edit revision: Revision, reach: F64) -> List<Change> {
  stand_ins = find_stand_ins(revision.mesh, reach)
  edit mesh = revision.mesh
  var joined = List<Size>(), shrunk = List<Size>(), replaced = List<Size>()
  for index, edit face in mesh.faces {
    twins = face.corners.filter(corner => stand_ins[corner] != corner)
    if twins.is_empty() { continue }
    face.corners = joined_ring(face.corners, stand_ins)
    if face.corners.is_empty() {
      shrunk.push(index)
    } else {
      joined.push(index)
      replaced.extend(twins)
    }
  }

  var changes = List<Change>()
  if not joined.is_empty() {
    points = ascending(replaced + replaced.map(point => stand_ins[point]))
    changes.push(Change.to(mesh, :joined(ascending(replaced).size), joined, points: points))
  }

  if not shrunk.is_empty() { changes.push(Change.to(mesh, :shrunk, shrunk)) }
  revision.stand_ins = stand_ins
  changes
}
