// A surface's patches as they stand in space: which lie inside which, and which overlap.
import ../rules/crossings { find_crossing_faces }
import ../rules/geometry { signed_volume }
import ../rules/hunt { allowance_for }
import ../rules/mesh { Mesh }
import ../rules/model { Model, polygon }
import ../rules/nesting { Nesting, Skin, find_nesting }
import ../rules/patches { Patch, Patchwork, find_patches }
import ../rules/sides { Side, sides_of }
import ../rules/surface { Surface }

// The skins are the patches', one for one.
pub data Arrangement { patchwork: Patchwork, skins: List<Skin>, nesting: Nesting }

pub fn Arrangement.new(mesh: Mesh, surface: Surface) -> Arrangement {
  patchwork = find_patches(surface)
  (patches, is_opposed) = (patchwork.patches, patchwork.is_opposed)
  skins = patches.map(patch => agreeing_skin(mesh, surface, patch, is_opposed))

  // A closed patch whose faces all agree is a shell that has a volume.
  has_volume = patches.map(patch => {
    patch.is_closed and not patch.is_one_sided and not patch.faces.any(face => is_opposed[face])
  })

  // This is only asked of a patch that overlaps another, and stops at the first cut.
  is_closed = patches.map(patch => patch.is_closed)
  var is_tangled: List<Bool?> = List.filled(patches.size, none)
  nesting = find_nesting(skins, is_closed, has_volume, allowance_for(surface), i => {
    if is_closed[i] and is_tangled[i] is none {
      outlines = agreeing_outlines(surface, patches[i], is_opposed)
      hunt = find_crossing_faces(mesh, outlines, signed_volume(skins[i]) < 0.0, 0)
      is_tangled[i] = not hunt.faces.is_empty()
    }

    is_tangled[i] == true
  })

  Arrangement { patchwork, skins, nesting }
}

// The shells that each shell lies inside. Only a closed one has any, and it's a single patch.
pub fn Arrangement.shells_round(self, judged: Model) -> List<List<Size>> {
  shell_of_face = judged.shell_of_each_face()
  shell_of = @patchwork.patches.map(patch => shell_of_face[patch.faces[0]])
  var round = List.filled(judged.shells.size, List<Size>())
  for patch, outers in @nesting.surrounders {
    round[shell_of[patch]].extend(outers.map(outer => shell_of[outer]))
  }

  round
}

fn agreeing_outlines(surface: Surface, patch: Patch, is_opposed: [Bool]) -> List<List<Side>> {
  patch.faces.map(face => {
    outline = surface.faces[face]
    if is_opposed[face] {
      sides_of(face, outline.reversed().map(side => side.from))
    } else {
      outline
    }
  })
}

// The patch as it would be if every face agreed with its first.
fn agreeing_skin(mesh: Mesh, surface: Surface, patch: Patch, is_opposed: [Bool]) -> Skin {
  patch.faces.map(face => {
    corners = polygon(mesh, surface.faces[face])
    if is_opposed[face] { corners.reversed() } else { corners }
  })
}
