// A surface's patches as they stand in space: which lie inside which, and which overlap.
import ../rules/crossings { find_crossing_faces }
import ../rules/geometry { area_vector, signed_volume, total_area }
import ../rules/hunt { allowance_for }
import ../rules/mesh { Mesh, Position }
import ../rules/model { polygon }
import ../rules/nesting { Nesting, Skin, find_nesting }
import ../rules/patches { Patch, Patchwork, find_patches }
import ../rules/sides { Side, sides_of }
import ../rules/surface { Surface }

// A closed patch that bulges less than this holds nothing.
pub const least_closed_bulge = 1.0e-7

// The skins are the patches', one for one.
pub data Arrangement { patchwork: Patchwork, skins: List<Skin>, nesting: Nesting }

pub fn Arrangement.new(mesh: Mesh, surface: Surface) -> Arrangement {
  patchwork = find_patches(surface)
  (patches, is_opposed) = (patchwork.patches, patchwork.is_opposed)
  skins = patches.map(patch => agreeing_skin(mesh, surface, patch, is_opposed))
  has_volume = patches.map(patch => patch.has_volume())

  // This is only asked of a patch that overlaps another, and stops at the first cut.
  is_closed = patches.map(patch => patch.is_closed)
  var is_tangled: List<Bool?> = List.filled(patches.size, none)
  nesting = find_nesting(skins, is_closed, has_volume, allowance_for(surface), i => {
    if is_closed[i] and is_tangled[i] is none {
      outlines = agreeing_outlines(surface, patches[i], is_opposed)
      hunt = find_crossing_faces(mesh, outlines, signed_volume(skins[i]) < 0.0, 0)
      is_tangled[i] = not hunt.faces.is_empty()
    }

    is_tangled[i] == true
  })

  Arrangement { patchwork, skins, nesting }
}

pub fn Arrangement.indexes(self) -> List<Size> { List.filled_by(@skins.size, i => Size(i)) }

// How much a patch holds for its size, once it agrees with its first face. It's 0.07 for any cube,
// and negative if that face points inward.
pub fn Arrangement.bulge(self, i: Size) -> F64 {
  area = total_area(@skins[i])
  if area > 0.0 { signed_volume(@skins[i]) / (area * area.sqrt()) } else { 0.0 }
}

// The area that agrees with a patch's first face, less the rest.
pub fn Arrangement.lead_of_first_face(self, i: Size) -> F64 {
  var lead = 0.0
  for at, face in @patchwork.patches[i].faces {
    area = area_vector(@skins[i][at]).length()
    lead += if @patchwork.is_opposed[face] { -area } else { area }
  }

  lead
}

// The faces of all the patches that aren't closed.
pub fn Arrangement.open_faces(self) -> List<List<Position>> {
  @indexes().filter(i => not @patchwork.patches[i].is_closed).flat_map(i => @skins[i])
}

fn agreeing_outlines(surface: Surface, patch: Patch, is_opposed: [Bool]) -> List<List<Side>> {
  patch.faces.map(face => {
    outline = surface.faces[face]
    if is_opposed[face] {
      sides_of(face, outline.reversed().map(side => side.from))
    } else {
      outline
    }
  })
}

// The patch as it would be if every face agreed with its first.
fn agreeing_skin(mesh: Mesh, surface: Surface, patch: Patch, is_opposed: [Bool]) -> Skin {
  patch.faces.map(face => {
    corners = polygon(mesh, surface.faces[face])
    if is_opposed[face] { corners.reversed() } else { corners }
  })
}
