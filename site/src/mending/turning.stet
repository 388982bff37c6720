// Mend's last step, which turns the faces that point the wrong way in shells that are closed.
import extra/space { Bounds }
import extra/space/shapes { Ray }
import ../defects/arrangement { Arrangement }
import ../defects/defect { Defect }
import ../defects/facing { Purpose, find_facing_defects, find_purposes }
import ../rules/folds { Folds }
import ../rules/geometry { middle, signed_volume }
import ../rules/hull { direction, touching_limit }
import ../rules/mesh { Position }
import ../rules/screen { Screen }
import ../rules/surface { Surface }
import ../rules/triangles { triangulate }
import ../writing/revision { Revision }
import ./change { Change }

const ray_count = 60

// The faces from `first_new` onward are fills, which are simply written the right way round.
pub fn turn_faces(edit revision: Revision, first_new: Size) -> List<Change> {
  surface = Surface(revision.mesh.faces.map(face => face.corners))
  arrangement = Arrangement(revision.mesh, surface)
  purposes = find_purposes(arrangement)
  defects = find_facing_defects(revision.mesh, surface, arrangement, purposes)
  blamed = Set.of(
    defects.filter(found => found.kind is :reversed(_) | :inside_out).flat_map(found => found.faces)
  )

  spared = find_possible_hollows(arrangement, purposes, defects, blamed)
  folds = Folds(revision.mesh, surface)
  var may_turn = List.filled(surface.faces.size, false), left = List<Change>()
  for index, patch in arrangement.patchwork.patches {
    if not patch.is_closed or not patch.faces.any(face => blamed.has(face)) { continue }

    // Two solids that are joined along a fold look like one with reversed faces.
    is_folded = folds.any_among(patch.faces)
    if is_folded or spared.has(index) {
      faces = patch.faces.filter(face => face < first_new)
      left.push(Change.to(revision.mesh, if is_folded { :folded } else { :spared }, faces))
    } else {
      for face in patch.faces { may_turn[face] = true }
    }
  }

  var changes = List<Change>()
  for found in defects {
    if found.kind is not :reversed(_) | :inside_out or not may_turn[found.faces[0]] { continue }
    for face in found.faces {
      if face < first_new {
        revision.turned.add(face)
      } else {
        revision.mesh.faces[face].corners[1..].reverse()
      }
    }

    faces = found.faces.filter(face => face < first_new)
    if faces.is_empty() { continue }
    changes.push(
      Change.to(
        revision.mesh,
        if found.kind is :inside_out { :turned_shell } else { :turned },
        faces,
      )
    )
  }

  changes + left
}

// A hollow is taken for a shell that's inside out if the walls round it have a large gap, or are
// there twice. So a closed patch that mostly faces inward is spared if it stands in such a place,
// unless its own area has settled what it is.
fn find_possible_hollows(
  arrangement: Arrangement,
  purposes: [Purpose],
  defects: [Defect],
  blamed: Set<Size>,
) -> Set<Size> {
  (patches, surrounders) = (arrangement.patchwork.patches, arrangement.nesting.surrounders)
  buried = Set.of(defects.filter(found => found.kind is :buried).map(found => found.faces[0]))
  indexes = List.filled_by(patches.size, i => Size(i))
  inward = indexes.filter(i => {
    faces = patches[i].faces
    patches[i].is_closed
      and not purposes[i].is_by_area
      and 2 * faces.count(face => blamed.has(face)) > faces.size
      and (signed_volume(arrangement.skins[i]) < 0.0) == blamed.has(faces[0])
  })

  // There's no telling what stands in walls that were too tangled to search.
  if inward.is_empty() or arrangement.nesting.is_cut_short { return Set.of(inward) }
  open_faces = indexes.filter(i => not patches[i].is_closed).flat_map(i => arrangement.skins[i])
  walls = Screen(open_faces.flat_map(face => triangulate(face)))
  Set.of(inward.filter(i => {
    hollows_round_it = surrounders[i].count(outer => {
      if purposes[outer].is_by_area { return purposes[outer].is_hollow }
      surrounders[outer].size % 2 == 1 and not buried.has(patches[outer].faces[0])
    })

    surrounders[i].size > 2 * hollows_round_it
      or is_partly_indoors(arrangement.skins[i].flatten(), walls)
  }))
}

// From indoors, a ray crosses the walls an odd number of times unless it leaves by a gap.
fn is_partly_indoors(corners: [Position], walls: Screen) -> Bool {
  if not walls.bounds().expand(touching_limit).contains_bounds(Bounds.from_points(corners)) {
    return false
  }

  spot = middle(corners)
  odd_count = List.filled_by(ray_count, i => direction(i, ray_count)).count(heading => {
    ray = Ray.new(spot, heading) else panic("a mesh's places are finite")
    walls.crossings(ray, F64.infinity()).size % 2 == 1
  })

  3 * odd_count >= ray_count
}
