// A mesh taken apart into shells. The page's rules about "closed" and about volume are claims on
// Model, so no other file can make one that breaks them.
import ./geometry { signed_volume, total_area }
import ./groups { connected_groups, is_all_in_or_out }
import ./mesh { Mesh, Position }
import ./sides { Ring, Side, face_count, is_agreed, is_sealed, sides_of, stands_apart, steps_round }
import ./surface { Surface }
import ./twins { is_rebuilt_from, joined_ring }

// Faces that are joined by their edges. The volume is negative if they all face inward.
pub data Shell { faces: List<Size>, is_closed: Bool, volume: F64? }

pub type Model { pub readonly surface: Surface, pub readonly shells: List<Shell> }
  claim every shell in @shells { is_judged_fairly(@surface.faces, shell) }
  // No face escapes judgment by being left out of the shells.
  claim every face, outline in @surface.faces {
    outline.is_empty() or any shell in @shells { shell.faces.has(face) }
  }
  // No face is in two shells, or twice in one. A face with no sides is in none.
  claim every face, outline in @surface.faces {
    @shells.sum(shell => shell.faces.count_of(face)) == if outline.is_empty() { 0 } else { 1 }
  }
  claim every shell in @shells { is_one_piece(@surface.faces, shell.faces) }

// A shell shares no edge with the rest of the mesh, and can't be split into parts that share none.
spec fn is_one_piece(faces: [List<Side>], shell: [Size]) -> Bool {
  not shell.is_empty() and stands_apart(faces, shell) and every part: List<Size> {
    if stands_apart(faces, part) { is_all_in_or_out(shell, part) }
  }
}

// Edges are counted over the whole mesh, so splitting it wrongly couldn't make a shell look closed.
spec fn is_judged_fairly(faces: [List<Side>], shell: Shell) -> Bool {
  is_all_sealed = every face in shell.faces {
    face < faces.size and every side in faces[face] { is_sealed(faces, side) }
  }

  is_all_agreed = every face in shell.faces {
    face < faces.size and every side in faces[face] { is_agreed(faces, side) }
  }

  shell.is_closed == is_all_sealed
    and (shell.volume is not none) == (is_all_sealed and is_all_agreed)
}

// The mesh just as its file has it.
pub fn Model.as_written(mesh: Mesh) -> Model {
  claim result.surface.faces.size == mesh.faces.size
  claim every i, face in mesh.faces { result.surface.faces[i] == sides_of(i, face.corners) }

  Model(mesh, mesh.faces.map(face => face.corners))
}

// The mesh with nearby points treated as one. A face that shrinks to nothing keeps its index, but
// has no sides and is in no shell.
pub fn Model.joined(mesh: Mesh, stand_ins: [Size]) -> Model {
  claim result.is_joined_from(mesh, stand_ins)

  Model(mesh, mesh.faces.map(face => joined_ring(face.corners, stand_ins)))
}

// The faces that are judged are the file's, one for one, with stand-ins for their corners.
pub spec fn Model.is_joined_from(self, mesh: Mesh, stand_ins: [Size]) -> Bool {
  @surface.faces.size == mesh.faces.size and every i, face in mesh.faces {
    is_rebuilt_from(face.corners, stand_ins, @surface.faces[i].map(side => (side.from, side.to)))
  }
}

fn Model.new(mesh: Mesh, rings: [Ring]) -> Model {
  surface = Surface(rings)
  shells = separate(surface).map(faces => judge(mesh, surface, faces))
  Model { surface, shells }
}

// The index of each face's shell. It means nothing for a face that has no sides.
pub fn Model.shell_of_each_face(self) -> List<Size> {
  var shell_of = List.filled(@surface.faces.size, Size(0))
  for index, shell in @shells {
    for face in shell.faces { shell_of[face] = index }
  }

  shell_of
}

// Faces that only touch at a corner are in different shells.
fn separate(surface: Surface) -> List<List<Size>> {
  claim every face, outline in surface.faces {
    outline.is_empty() or any group in result { group.has(face) }
  }

  claim every face, outline in surface.faces {
    result.sum(group => group.count_of(face)) == if outline.is_empty() { 0 } else { 1 }
  }

  claim every group in result { is_one_piece(surface.faces, group) }

  connected_groups(faces_with_sides(surface), surface.neighbors())
}

pub fn faces_with_sides(surface: Surface) -> List<Size> {
  claim every face, outline in surface.faces {
    result.count_of(face) == (if outline.is_empty() { 0 } else { 1 })
      and result.has(face) != outline.is_empty()
  }

  surface.face_indexes().filter(face => not surface.faces[face].is_empty())
}

fn judge(mesh: Mesh, surface: Surface, faces: [Size]) -> Shell {
  claim result.faces == faces and is_judged_fairly(surface.faces, result)

  is_closed =
    faces.all(face => surface.faces[face].all(side => surface.joint(side) is :agreeing | :clashing))
  agrees = faces.all(face => surface.faces[face].all(side => surface.joint(side) is :agreeing))
  if not agrees { return Shell { faces, is_closed, volume: none } }
  Shell {
    faces,
    is_closed,
    volume: signed_volume(faces.map(face => polygon(mesh, surface.faces[face]))),
  }
}

// Where each of these sides begins.
pub fn polygon(mesh: Mesh, outline: [Side]) -> List<Position> {
  outline.map(side => mesh.position(side.from))
}

pub fn area_of(mesh: Mesh, surface: Surface, faces: [Size]) -> F64 {
  total_area(faces.map(face => polygon(mesh, surface.faces[face])))
}
