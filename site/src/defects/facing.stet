// Finds the faces that point the wrong way.
import ../rules/geometry { area_vector, signed_volume, total_area }
import ../rules/groups { connected_groups }
import ../rules/hull { Hull }
import ../rules/mesh { Mesh }
import ../rules/model { area_of }
import ../rules/nesting { Skin }
import ../rules/patches { Patch }
import ../rules/surface { Surface }
import ./arrangement { Arrangement }
import ./defect { Defect }

// These are limits on `bulge`. A closed shell below the first holds nothing, and an open one below
// the second is too flat to have an outside.
const least_closed_bulge = 1.0e-7
const least_open_bulge = 0.005

// Rounding shouldn't tip an even split, so a lead of this share of the area is no lead.
const rounding_share = 0.001

// What a patch is meant to be. That goes by where it stands, or else by most of its area.
pub data Purpose { is_hollow: Bool, is_by_area: Bool = false }

// `purposes` are the patches'.
pub fn find_facing_defects(
  mesh: Mesh,
  surface: Surface,
  arrangement: Arrangement,
  purposes: [Purpose],
) -> List<Defect> {
  (found, skins) = (arrangement.patchwork, arrangement.skins)
  hollows = purposes.map(purpose => purpose.is_hollow)

  var defects = List<Defect>(), reversed = List<Size>()
  for i, patch in found.patches {
    if patch.is_one_sided {
      sides = patch.faces.flat_map(face => surface.faces[face])
      defects.push(Defect.along(:one_sided, sides.filter(side => surface.joint(side) is :clashing)))
    } else if patch.is_closed and bulge(skins[i]).abs() < least_closed_bulge {
      defects.push(Defect { kind: :flat, faces: patch.faces })
    } else {
      is_right = is_first_face_right(patch, skins[i], hollows[i], found.is_opposed)
      wrong = patch.faces.filter(face => found.is_opposed[face] == is_right)
      if wrong.size < patch.faces.size {
        reversed.extend(wrong)
      } else {
        defects.push(Defect { kind: if hollows[i] { :buried } else { :inside_out }, faces: wrong })
      }
    }
  }

  defects + group_reversed(mesh, surface, reversed)
}

// Inside another, a closed patch whose faces disagree is a solid if most of its area points
// outward.
pub fn find_purposes(arrangement: Arrangement) -> List<Purpose> {
  (found, hollows) = (arrangement.patchwork, find_hollow_patches(arrangement))
  List.filled_by(hollows.size, i => {
    (patch, skin) = (found.patches[i], arrangement.skins[i])
    is_inside = hollows[i] or not arrangement.nesting.surrounders[i].is_empty()
    if not is_inside or not patch.faces.any(face => found.is_opposed[face]) {
      return Purpose { is_hollow: hollows[i] }
    }

    lead = lead_of_first_face(patch, skin, found.is_opposed)
    outward_lead = if bulge(skin) > 0.0 { lead } else { -lead }
    Purpose { is_hollow: outward_lead <= rounding_share * total_area(skin), is_by_area: true }
  })
}

// By its place, a closed patch bounds a hollow if it lies inside an odd number of others. Seams may
// cut the walls round it into patches, none of which surrounds it. So one that would be blamed gets
// a second look, against all the open ones together, unless the file is too tangled to search.
fn find_hollow_patches(arrangement: Arrangement) -> List<Bool> {
  (found, skins, surrounders) =
    (arrangement.patchwork, arrangement.skins, arrangement.nesting.surrounders)
  is_closed = found.patches.map(patch => patch.is_closed)
  var hollows = surrounders.map(outers => outers.size % 2 == 1)
  indexes = List.filled_by(skins.size, i => Size(i))
  doubtful = indexes.filter(i => {
    is_closed[i]
      and surrounders[i].all(outer => is_closed[outer])
      and (found.patches[i].faces.any(face => found.is_opposed[face])
        or not is_first_face_right(found.patches[i], skins[i], hollows[i], found.is_opposed))
  })

  open = indexes.filter(i => not is_closed[i])
  if doubtful.is_empty() or open.is_empty() or arrangement.nesting.is_cut_short { return hollows }
  walls = Hull(open.flat_map(i => skins[i]), is_closed: false)
  for i in doubtful {
    if Hull(skins[i]).lies_in(walls) { hollows[i] = not hollows[i] }
  }

  hollows
}

// For a closed patch this follows from its purpose, and for an open one it's a guess.
fn is_first_face_right(patch: Patch, skin: Skin, is_hollow: Bool, is_opposed: [Bool]) -> Bool {
  outward = bulge(skin)
  if patch.is_closed { return (outward > 0.0) != is_hollow }

  // An open patch that curves inward may be a courtyard, so it's left alone if it agrees.
  if not patch.faces.any(face => is_opposed[face]) { return true }
  if outward.abs() >= least_open_bulge { return outward > 0.0 }

  // The larger area wins.
  lead_of_first_face(patch, skin, is_opposed) >= 0.0
}

// The area that agrees with a patch's first face, less the rest.
fn lead_of_first_face(patch: Patch, skin: Skin, is_opposed: [Bool]) -> F64 {
  var lead = 0.0
  for i, face in patch.faces {
    area = area_vector(skin[i]).length()
    lead += if is_opposed[face] { -area } else { area }
  }

  lead
}

// How much a skin holds for its size. It's 0.07 for any cube, and negative if the skin faces
// inward.
fn bulge(skin: Skin) -> F64 {
  area = total_area(skin)
  if area > 0.0 { signed_volume(skin) / (area * area.sqrt()) } else { 0.0 }
}

// Reversed faces that touch are one defect, so a wall of many triangles is listed once.
fn group_reversed(mesh: Mesh, surface: Surface, reversed: [Size]) -> List<Defect> {
  members = Set.of(reversed)
  links = surface.neighbors().filter(((a, b)) => members.has(a) and members.has(b))
  connected_groups(reversed.sorted(), links)
    .map(faces => Defect { kind: :reversed(area_of(mesh, surface, faces)), faces })
}
