// Tells which patches cut through themselves, since only those are charged to the allowance when
// they're compared. Few are ever asked about, so each is searched when it first is.
import ./allowance { Allowance }
import ./crossings { find_crossing_faces }
import ./geometry { signed_volume }
import ./mesh { Mesh }
import ./patches { Patchwork, Skin }
import ./sides { sides_of }
import ./surface { Surface }

// The skins are the patches', one for one.
pub type TangledPatches {
  mesh: read Mesh,
  surface: read Surface,
  patchwork: read Patchwork,
  skins: [Skin],
  known: List<Bool?>,
}

pub fn TangledPatches.new(
  mesh: read Mesh,
  surface: read Surface,
  patchwork: read Patchwork,
  skins: [Skin],
) -> TangledPatches {
  TangledPatches { mesh, surface, patchwork, skins, known: List.filled(skins.size, none) }
}

pub fn TangledPatches.has(edit self, i: Size) -> Bool {
  if @known[i] is some(answer) { return answer }
  is_tangled = @patchwork.patches[i].is_closed and @cuts_through_itself(i)
  @known[i] = is_tangled
  is_tangled
}

fn TangledPatches.cuts_through_itself(self, i: Size) -> Bool {
  outlines = @patchwork.patches[i].faces.map(
    face => sides_of(face, @patchwork.agreeing_ring(@surface, face))
  )
  is_inward = signed_volume(@skins[i]) < 0.0
  not find_crossing_faces(@mesh, outlines, is_inward, Allowance.until_first_cut()).faces.is_empty()
}
