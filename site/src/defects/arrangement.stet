// A surface's patches as they stand in space: which lie inside which, and which overlap.
import ../rules/allowance { Allowance }
import ../rules/geometry { area_vector, signed_volume, total_area }
import ../rules/mesh { Mesh, Position }
import ../rules/nesting { Nesting, find_nesting }
import ../rules/patches { Patchwork, Skin, find_patches }
import ../rules/surface { Surface }
import ../rules/tangled { TangledPatches }

// A closed patch that bulges less than this holds nothing.
pub const least_closed_bulge = 1.0e-7

// The skins are the patches', one for one.
pub data Arrangement { patchwork: Patchwork, skins: List<Skin>, nesting: Nesting }

pub fn Arrangement.new(mesh: Mesh, surface: Surface) -> Arrangement {
  patchwork = find_patches(surface)
  skins = patchwork.skins(mesh, surface)
  tangled = TangledPatches(mesh, surface, patchwork, skins)
  nesting = find_nesting(patchwork.patches, skins, tangled, Allowance.for_file(surface))
  Arrangement { patchwork, skins, nesting }
}

pub fn Arrangement.indexes(self) -> List<Size> { List.filled_by(@skins.size, i => Size(i)) }

// How much a patch holds for its size, once it agrees with its first face. It's 0.07 for any cube,
// and negative if that face points inward.
pub fn Arrangement.bulge(self, i: Size) -> F64 {
  area = total_area(@skins[i])
  if area > 0.0 { signed_volume(@skins[i]) / (area * area.sqrt()) } else { 0.0 }
}

// The area that agrees with a patch's first face, less the rest.
pub fn Arrangement.lead_of_first_face(self, i: Size) -> F64 {
  var lead = 0.0
  for at, face in @patchwork.patches[i].faces {
    area = area_vector(@skins[i][at]).length()
    lead += if @patchwork.is_opposed[face] { -area } else { area }
  }

  lead
}

// The faces of all the patches that aren't closed.
pub fn Arrangement.open_faces(self) -> List<List<Position>> {
  @indexes().filter(i => not @patchwork.patches[i].is_closed).flat_map(i => @skins[i])
}
