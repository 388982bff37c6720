// Finds the faces that point the wrong way.
import ../rules/groups { connected_groups }
import ../rules/mesh { Mesh }
import ../rules/model { area_of }
import ../rules/surface { Surface }
import ./arrangement { Arrangement, least_closed_bulge }
import ./defect { Defect }
import ./purposes { Purpose }

// An open patch that bulges less than this is too flat to have an outside.
const least_open_bulge = 0.005

// How a patch's faces point, for what it's meant to be. Some of them may be `reversed`, but if they
// all are, it's `inside_out`.
pub type Facing = right | reversed(List<Size>) | inside_out | buried | flat | one_sided

pub fn find_facings(arrangement: Arrangement, purposes: [Purpose]) -> List<Facing> {
  arrangement.indexes().map(i => facing_of(arrangement, i, purposes[i]))
}

fn facing_of(arrangement: Arrangement, i: Size, purpose: Purpose) -> Facing {
  patch = arrangement.patchwork.patches[i]
  if patch.is_one_sided { return :one_sided }
  if purpose is :buried { return :buried }

  // An open patch that curves inward may be a courtyard, so it's left alone if it agrees.
  if not patch.is_closed and not patch.disagrees { return :right }
  bulge = arrangement.bulge(i)
  if patch.is_closed and bulge.abs() < least_closed_bulge { return :flat }

  // For a closed patch this follows from its purpose, and for an open one it's a guess.
  is_first_face_right = if patch.is_closed {
    (bulge > 0.0) == (purpose is :solid(_))
  } else if bulge.abs() >= least_open_bulge {
    bulge > 0.0
  } else {
    arrangement.lead_of_first_face(i) >= 0.0
  }

  if not patch.disagrees {
    return if is_first_face_right { :right } else { :inside_out }
  }

  :reversed(
    patch.faces.filter(face => arrangement.patchwork.is_opposed[face] == is_first_face_right)
  )
}

pub fn find_facing_defects(
  mesh: Mesh,
  surface: Surface,
  arrangement: Arrangement,
  purposes: [Purpose],
) -> List<Defect> {
  var defects = List<Defect>(), reversed = List<Size>()
  for i, facing in find_facings(arrangement, purposes) {
    faces = arrangement.patchwork.patches[i].faces
    match facing {
      :right => continue
      :reversed(wrong) => reversed.extend(wrong)
      :inside_out => defects.push(Defect { kind: :inside_out, faces })
      :buried => defects.push(Defect { kind: :buried, faces })
      :flat => defects.push(Defect { kind: :flat, faces })
      :one_sided => {
        sides = faces.flat_map(face => surface.faces[face])
        defects.push(
          Defect.along(:one_sided, sides.filter(side => surface.joint(side) is :clashing))
        )
      }
    }
  }

  defects + group_touching(surface, reversed)
    .map(faces => Defect { kind: :reversed(area_of(mesh, surface, faces)), faces })
}

// Reversed faces that touch go together, so a wall of many triangles is listed once.
pub fn group_touching(surface: Surface, faces: [Size]) -> List<List<Size>> {
  members = Set.of(faces)
  links = surface.neighbors().filter(((a, b)) => members.has(a) and members.has(b))
  connected_groups(faces.sorted(), links)
}
