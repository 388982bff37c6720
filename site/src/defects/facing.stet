// Finds the faces that point the wrong way.
import ../rules/geometry { signed_volume, total_area }
import ../rules/groups { connected_groups }
import ../rules/mesh { Mesh }
import ../rules/model { area_of, polygon }
import ../rules/nesting { Skin, find_hollows }
import ../rules/patches { Patch, find_patches }
import ../rules/surface { Surface }
import ./defect { Defect }

// These are limits on `bulge`. A closed shell below the first holds nothing, and an open one below
// the second is too flat to have an outside.
const least_closed_bulge = 1.0e-7
const least_open_bulge = 0.005

pub fn find_facing_defects(mesh: Mesh, surface: Surface) -> List<Defect> {
  found = find_patches(surface)
  skins = found.patches.map(patch => agreeing_skin(mesh, surface, patch, found.is_opposed))
  hollows = find_hollows(skins)

  var defects = List<Defect>(), reversed = List<Size>()
  for i, patch in found.patches {
    if patch.is_one_sided {
      sides = patch.faces.flat_map(face => surface.faces[face])
      defects.push(Defect.along(:one_sided, sides.filter(side => surface.joint(side) is :clashing)))
      continue
    }

    outward = bulge(skins[i])
    if patch.is_closed and outward.abs() < least_closed_bulge {
      defects.push(Defect { kind: :flat, faces: patch.faces })
      continue
    }

    opposed = patch.faces.filter(face => found.is_opposed[face])
    agreeing = patch.faces.filter(face => not found.is_opposed[face])
    is_first_right = if patch.is_closed {
      (outward > 0.0) != hollows[i]
    } else if not opposed.is_empty() and outward.abs() >= least_open_bulge {
      outward > 0.0
    } else {
      // An open patch that curves inward may be a courtyard, so it's left alone if it agrees.
      area_of(mesh, surface, agreeing) >= area_of(mesh, surface, opposed)
    }

    if opposed.is_empty() and not is_first_right {
      defects.push(Defect {
        kind: if hollows[i] { :buried } else { :inside_out },
        faces: patch.faces,
      })
    } else {
      reversed.extend(if is_first_right { opposed } else { agreeing })
    }
  }

  defects + group_reversed(mesh, surface, reversed)
}

// The patch as it would be if every face agreed with its first.
fn agreeing_skin(mesh: Mesh, surface: Surface, patch: Patch, is_opposed: [Bool]) -> Skin {
  patch.faces.map(face => {
    corners = polygon(mesh, surface.faces[face])
    if is_opposed[face] { corners.reversed() } else { corners }
  })
}

// How much a skin holds for its size. It's 0.07 for any cube, and negative if the skin faces
// inward.
fn bulge(skin: Skin) -> F64 {
  area = total_area(skin)
  if area > 0.0 { signed_volume(skin) / (area * area.sqrt()) } else { 0.0 }
}

// Reversed faces that touch are one defect, so a wall of many triangles is listed once.
fn group_reversed(mesh: Mesh, surface: Surface, reversed: [Size]) -> List<Defect> {
  members = Set.of(reversed)
  links = surface.neighbors().filter(((a, b)) => members.has(a) and members.has(b))
  connected_groups(reversed.sorted(), links)
    .map(faces => Defect { kind: :reversed(area_of(mesh, surface, faces)), faces })
}
