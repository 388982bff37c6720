// Works out which faces would have to be turned over for neighbors to agree in direction.
import ./mesh { Mesh, Position }
import ./sides { Ring }
import ./surface { Surface }

// Faces that are joined by edges that have just two faces. At any other edge, there's no saying
// which should agree with which. A patch `disagrees` if some of its faces run against its first.
// It's one-sided if no turning could make it agree, as with a Möbius strip.
pub data Patch {
  faces: List<Size>,
  is_closed: Bool = true,
  disagrees: Bool = false,
  is_one_sided: Bool = false,
}

// Such a patch is a whole shell.
pub fn Patch.has_volume(self) -> Bool { @is_closed and not @disagrees and not @is_one_sided }

// `is_opposed` says of each face whether it runs against the first face of its patch.
pub data Patchwork { patches: List<Patch> = [], is_opposed: List<Bool> }

// A patch's polygons, as they would be if every face agreed with its first.
pub type Skin = List<List<Position>>

pub fn Patchwork.skins(self, mesh: Mesh, surface: Surface) -> List<Skin> {
  @patches.map(patch => {
    patch.faces.map(face => @agreeing_ring(surface, face).map(point => mesh.position(point)))
  })
}

// A face's corners, turned over if it runs against the first face of its patch.
pub fn Patchwork.agreeing_ring(self, surface: Surface, face: Size) -> Ring {
  var ring = surface.faces[face].map(side => side.from)
  if @is_opposed[face] { ring.reverse() }
  ring
}

pub fn find_patches(surface: Surface) -> Patchwork {
  var found = Patchwork { is_opposed: List.filled(surface.faces.size, false) }
  var is_reached = List.filled(surface.faces.size, false)
  for face, outline in surface.faces {
    if is_reached[face] or outline.is_empty() { continue }
    patch = spread(surface, face, edit is_reached, edit found.is_opposed)
    found.patches.push(patch)
  }

  found
}

fn spread(
  surface: Surface,
  first: Size,
  edit is_reached: List<Bool>,
  edit is_opposed: List<Bool>,
) -> Patch {
  var patch = Patch { faces: [] }, pending: List<Size> = [first]
  is_reached[first] = true
  while pending.pop() is some(face) {
    patch.faces.push(face)
    if is_opposed[face] { patch.disagrees = true }
    for side in surface.faces[face] {
      joint = surface.joint(side)
      if joint is :open | :crowded | :doubled_back {
        patch.is_closed = false
        continue
      }

      along = surface.along(side)
      neighbor = if along[0].face == face { along[1].face } else { along[0].face }
      should_oppose = is_opposed[face] != (joint is :clashing)
      if not replace(edit is_reached[neighbor], true) {
        is_opposed[neighbor] = should_oppose
        pending.push(neighbor)
      } else if is_opposed[neighbor] != should_oppose {
        patch.is_one_sided = true
      }
    }
  }

  patch.faces.sort()
  patch
}
