// Mend's last step, which turns the faces that point the wrong way in shells that are closed.
import ../defects/arrangement { Arrangement }
import ../defects/facing { Facing, find_facings, group_touching }
import ../defects/purposes { find_possible_hollows, find_purposes }
import ../rules/folds { Folds }
import ../rules/mesh { Mesh }
import ../rules/patches { Patch }
import ../rules/surface { Surface }
import ../writing/revision { Revision }
import ./change { Change, Deed }

// Some faces that are to be turned, or to be left for a reason.
data Ruling { deed: Deed, faces: List<Size> }

// The faces from `first_new` onward are fills, which are simply written the right way round, and
// aren't listed.
pub fn turn_faces(edit revision: Revision, first_new: Size) -> List<Change> {
  var changes = List<Change>()
  for ruling in rule_on_faces(revision.mesh) {
    if ruling.deed is :turned | :turned_shell { turn_over(edit revision, ruling.faces, first_new) }
    listed = ruling.faces.filter(face => face < first_new)
    if not listed.is_empty() { changes.push(Change.to(revision.mesh, ruling.deed, listed)) }
  }

  changes
}

fn turn_over(edit revision: Revision, faces: [Size], first_new: Size) {
  for face in faces {
    if face < first_new {
      revision.turned.add(face)
    } else {
      revision.mesh.faces[face].corners[1..].reverse()
    }
  }
}

// Whole shells come first, then groups of reversed faces, and then the shells that are left.
fn rule_on_faces(mesh: Mesh) -> List<Ruling> {
  surface = Surface(mesh.faces.map(face => face.corners))
  arrangement = Arrangement(mesh, surface)
  (patches, purposes) = (arrangement.patchwork.patches, find_purposes(arrangement))
  facings = find_facings(arrangement, purposes)
  blamed = arrangement.indexes()
    .filter(i => patches[i].is_closed and facings[i] is :reversed(_) | :inside_out)
  mostly_blamed = blamed.filter(i => is_mostly_blamed(patches[i], facings[i]))
  spared = find_possible_hollows(arrangement, purposes, mostly_blamed)
  folds = Folds(mesh, surface)

  var shells = List<Ruling>(), reversed = List<Size>(), left = List<Ruling>()
  for i in blamed {
    faces = patches[i].faces
    if folds.any_among(faces) {
      // Two solids that are joined along a fold look like one with reversed faces.
      left.push(Ruling { deed: :folded, faces })
    } else if spared.has(i) {
      left.push(Ruling { deed: :spared, faces })
    } else if facings[i] is :reversed(wrong) {
      reversed.extend(wrong)
    } else {
      shells.push(Ruling { deed: :turned_shell, faces })
    }
  }

  shells + group_touching(surface, reversed).map(faces => Ruling { deed: :turned, faces }) + left
}

fn is_mostly_blamed(patch: Patch, facing: Facing) -> Bool {
  if facing is :reversed(wrong) { 2 * wrong.size > patch.faces.size } else { facing is :inside_out }
}
