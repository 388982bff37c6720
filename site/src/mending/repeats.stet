// Mend's third step, which removes faces that have the same ring as another.
import ../rules/mesh { Mesh }
import ../rules/sides { Ring, from_lowest }
import ../rules/surface { Surface }
import ./change { Change }

pub fn remove_repeats(edit mesh: Mesh) -> List<Change> {
  var by_ring = Map<Ring, List<Size>>()
  for index, face in mesh.faces {
    if not face.corners.is_empty() {
      by_ring.get_or_insert(least_form(face.corners), []).push(index)
    }
  }

  groups = by_ring.values().filter(faces => faces.size > 1)
  if groups.is_empty() { return [] }
  face_both_ways = groups.map(faces => {
    first = from_lowest(mesh.faces[faces[0]].corners)
    faces.any(face => from_lowest(mesh.faces[face].corners) != first)
  })

  for faces in groups {
    for face in faces[1..] { mesh.faces[face].corners.clear() }
  }

  // All are judged before any goes, so party walls that meet at an edge go together.
  surface = Surface(mesh.faces.map(face => face.corners))
  var changes = List<Change>()
  for index, faces in groups {
    if face_both_ways[index]
        and surface.faces[faces[0]].all(side => surface.joint(side) is :crowded) {
      mesh.faces[faces[0]].corners.clear()
      changes.push(Change.to(mesh, :party_wall, faces))
    } else {
      changes.push(Change.to(mesh, :repeat, faces[1..]))
    }
  }

  changes
}

// It's the same wherever the ring starts, and whichever way round it goes.
fn least_form(ring: [Size]) -> Ring { min(from_lowest(ring), from_lowest(ring.reversed())) }

expect least_form(each<Ring>([3, 1, 4, 2], [2, 4, 1, 3], [1, 4, 2, 3])) == [1, 3, 2, 4]
expect least_form([1, 2, 3, 4]) != least_form([1, 3, 2, 4])
