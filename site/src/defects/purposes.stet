// Works out whether each patch is meant as a solid or as a hollow. There's one answer, its Purpose,
// and three things are made of it.
//
// - The defects blame the faces that go against it.
// - Mend is more wary, since turning a hollow would give a wrong total. It spares a patch that was
//   only taken for a solid because the walls round it are faulty. See find_possible_hollows.
// - Parts is more lenient, since one part's fault shouldn't cost another its figure. A shell that
//   faces inward directly inside a solid is its hollow, however deep that is. See parts/roles.stet.
import extra/space { Bounds }
import extra/space/shapes { Ray }
import ../rules/geometry { middle, total_area }
import ../rules/hull { Hull, direction, touching_limit }
import ../rules/mesh { Position }
import ../rules/model { Model }
import ../rules/screen { Screen }
import ../rules/triangles { triangulate }
import ./arrangement { Arrangement, least_closed_bulge }

// Rounding shouldn't tip an even split, so a lead of this share of the area is no lead.
const rounding_share = 0.001

const ray_count = 60

// By its `depth`, a patch is a hollow if it lies inside an odd number of others. It's the opposite
// if it also lies in `loose_walls`, which seams have cut into patches that don't surround it. If
// it's inside anything and its faces disagree, most of its `area` decides instead.
pub type Basis = depth | loose_walls | area

// A patch is `buried` if it stands where a hollow belongs, but all its faces point outward.
pub type Purpose = solid(Basis) | hollow(Basis) | buried

pub fn find_purposes(arrangement: Arrangement) -> List<Purpose> {
  walled_in = find_in_loose_walls(arrangement)
  arrangement.indexes().map(i => purpose_of(arrangement, i, walled_in.has(i)))
}

fn purpose_of(arrangement: Arrangement, i: Size, is_walled_in: Bool) -> Purpose {
  patch = arrangement.patchwork.patches[i]
  if patch.disagrees and (is_walled_in or not arrangement.nesting.surrounders[i].is_empty()) {
    return if points_mostly_outward(arrangement, i) { :solid(:area) } else { :hollow(:area) }
  }

  basis: Basis = if is_walled_in { :loose_walls } else { :depth }
  if is_at_odd_depth(arrangement, i) == is_walled_in { return :solid(basis) }
  points_outward = patch.has_volume() and arrangement.bulge(i) >= least_closed_bulge
  if points_outward { :buried } else { :hollow(basis) }
}

fn is_at_odd_depth(arrangement: Arrangement, i: Size) -> Bool {
  arrangement.nesting.surrounders[i].size % 2 == 1
}

fn points_mostly_outward(arrangement: Arrangement, i: Size) -> Bool {
  lead = arrangement.lead_of_first_face(i)
  outward_lead = if arrangement.bulge(i) > 0.0 { lead } else { -lead }
  outward_lead > rounding_share * total_area(arrangement.skins[i])
}

// A closed patch that its depth would get blamed is tried against all the open ones together,
// unless the file is too tangled to search.
fn find_in_loose_walls(arrangement: Arrangement) -> Set<Size> {
  patches = arrangement.patchwork.patches
  doubtful = arrangement.indexes().filter(i => {
    patches[i].is_closed
      and arrangement.nesting.surrounders[i].all(outer => patches[outer].is_closed)
      and (patches[i].disagrees or (arrangement.bulge(i) > 0.0) == is_at_odd_depth(arrangement, i))
  })

  if doubtful.is_empty() or arrangement.nesting.is_cut_short { return Set() }
  open_faces = arrangement.open_faces()
  if open_faces.is_empty() { return Set() }
  walls = Hull(open_faces, is_closed: false)
  Set.of(doubtful.filter(i => Hull(arrangement.skins[i]).lies_in(walls)))
}

// A hollow is taken for a solid if the walls round it have a large gap, or are there twice. Of the
// closed patches that are `mostly_blamed`, this returns the solids that stand in such a place. One
// whose own area has settled what it is doesn't depend on any walls.
pub fn find_possible_hollows(
  arrangement: Arrangement,
  purposes: [Purpose],
  mostly_blamed: [Size],
) -> Set<Size> {
  inward = mostly_blamed.filter(i => purposes[i] is :solid(:depth | :loose_walls))

  // There's no telling what stands in walls that were too tangled to search.
  if inward.is_empty() or arrangement.nesting.is_cut_short { return Set.of(inward) }
  walls = Screen(arrangement.open_faces().flat_map(face => triangulate(face)))
  Set.of(inward.filter(i => {
    outers = arrangement.nesting.surrounders[i]
    hollow_count = outers.count(outer => cancels_a_solid(purposes[outer]))
    outers.size - hollow_count > hollow_count
      or is_partly_indoors(arrangement.skins[i].flatten(), walls)
  }))
}

// Whether a patch empties one of the solids round it. Loose walls aren't among those, so this
// undoes what they decided. They're left to is_partly_indoors, which allows for larger gaps.
table cancels_a_solid(purpose: Purpose) -> Bool {
  :hollow(:depth | :area) => true
  :solid(:depth | :area)  => false
  :hollow(:loose_walls)   => false
  :solid(:loose_walls)    => true
  :buried                 => false
}

// From indoors, a ray crosses the walls an odd number of times unless it leaves by a gap.
fn is_partly_indoors(corners: [Position], walls: Screen) -> Bool {
  if not walls.bounds().expand(touching_limit).contains_bounds(Bounds.from_points(corners)) {
    return false
  }

  spot = middle(corners)
  odd_count = List.filled_by(ray_count, i => direction(i, ray_count)).count(heading => {
    ray = Ray.new(spot, heading) else panic("a mesh's places are finite")
    walls.crossings(ray, F64.infinity()).size % 2 == 1
  })

  3 * odd_count >= ray_count
}

// The shells that a shell lies inside, and whether it's meant as a hollow.
pub data Standing { surrounders: List<Size> = [], is_hollow: Bool = false }

// Returns each shell's. Only a closed shell is inside anything, and it's a single patch.
pub fn find_standings(
  arrangement: Arrangement,
  purposes: [Purpose],
  judged: Model,
) -> List<Standing> {
  shell_of_face = judged.shell_of_each_face()
  shell_of = arrangement.patchwork.patches.map(patch => shell_of_face[patch.faces[0]])
  var standings = List.filled(judged.shells.size, Standing {})
  for i, outers in arrangement.nesting.surrounders {
    standings[shell_of[i]] = Standing {
      surrounders: outers.map(outer => shell_of[outer]),
      is_hollow: purposes[i] is :hollow(_),
    }
  }

  standings
}
