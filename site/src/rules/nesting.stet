// Finds which skins lie inside which others, and which overlap.
import extra/space { Bounds }
import extra/space/bvh
import ./allowance { Allowance }
import ./fence { Fence, fences_round }
import ./geometry { signed_volume }
import ./hull { Hull, touching_limit }
import ./mesh { Position }
import ./patches { Patch, Skin }
import ./tangled { TangledPatches }

// How many steps it takes to compare two skins at all, and then each pair of triangles.
const steps_per_overlap = 20_000
const steps_per_pair = 100

// Two skins that share space, though neither is inside the other. `reaching` has the polygons of
// each that go inside the other, or just some of them if it `is_cut_short`.
pub data Overlap { skins: (Size, Size), reaching: (List<Size>, List<Size>), is_cut_short: Bool }

// `surrounders` has the skins that each closed one lies inside. It may touch them. If the search
// `is_cut_short`, a skin that cuts through itself may be missing from either list.
pub data Nesting {
  surrounders: List<List<Size>>,
  overlaps: List<Overlap> = [],
  is_cut_short: Bool = false,
}

type Relation = apart | inside | around | same_space | overlapping

// A skin's fences and hull are made when they're first needed, and most never are.
type Search {
  patches: [Patch],
  skins: [Skin],
  corners: List<List<Position>>,
  boxes: List<Bounds<F64>>,
  fences: Map<Int, List<Fence>> = Map(),
  hulls: Map<Int, Hull> = Map(),
  tangled: TangledPatches,
  allowance: Allowance,
  found: Nesting,
}

// The skins are the patches', one for one. Only those that have a volume are searched for overlaps.
// Once the overlaps of the `tangled` ones have used up the allowance, they're compared with no
// others.
pub fn find_nesting(
  patches: [Patch],
  skins: [Skin],
  take tangled: TangledPatches,
  allowance: Allowance,
) -> Nesting {
  corners = skins.map(skin => skin.flatten())
  boxes = corners.map(places => Bounds.from_points(places))
  tree = bvh.new(boxes)
  found = Nesting { surrounders: List.filled(skins.size, List<Size>()) }
  var search = Search { patches, skins, corners, boxes, tangled, allowance, found }
  var nearby = List<Int>()
  for one, skin in skins {
    if not patches[one].is_closed or search.gives_up_on(one) { continue }
    tree.query_box(search.boxes[one], edit nearby)
    for other in nearby {
      // Each pair comes once. An exact copy is left to be listed as repeated faces.
      if (patches[other].is_closed and other <= one) or skins[other] == skin { continue }
      if search.gives_up_on(one) or search.gives_up_on(other) { continue }
      if search.is_worth_comparing(one, other) { search.compare(one, other) }
    }
  }

  search.found.overlaps.sort_by(overlap => overlap.skins)
  take search.found
}

fn Search.gives_up_on(edit self, skin: Size) -> Bool {
  if not (@allowance.is_overdrawn() and @tangled.has(skin)) { return false }
  @found.is_cut_short = true
  true
}

fn Search.is_worth_comparing(edit self, one: Size, other: Size) -> Bool {
  fits = fits_in(@boxes[one], @boxes[other])
  if not @patches[other].is_closed { return fits }
  goes_round = fits_in(@boxes[other], @boxes[one])

  // Copies of a thin sheet only touch, but one of them is still too many.
  if fits and goes_round { return true }
  if not (fits or goes_round or @may_overlap(one, other)) { return false }
  (large, small) = if @skins[other].size > @skins[one].size { (other, one) } else { (one, other) }
  if not @fences.has(large) { @fences[large] = fences_round(@skins[large]) }
  not @fences[large].any(fence => fence.keeps_out(@corners[small]))
}

fn Search.may_overlap(self, one: Size, other: Size) -> Bool {
  @patches[one].has_volume() and @patches[other].has_volume()
}

fn Search.compare(edit self, one: Size, other: Size) {
  for i in [one, other] {
    if not @hulls.has(i) {
      @hulls[i] = Hull(@skins[i], is_closed: @patches[i].is_closed)
    }
  }

  (mine, theirs) = (@hulls[one], @hulls[other])
  if not @patches[other].is_closed {
    is_inside = mine.lies_in(theirs) and not theirs.placed_in(mine).goes_inside
    if is_inside { @found.surrounders[one].push(other) }
    return
  }

  match relation(mine, theirs) {
    :inside => @found.surrounders[one].push(other)
    :around => @found.surrounders[other].push(one)

    // Of two that face the same way, the later is the one too many.
    :same_space if face_alike(@skins[one], @skins[other]) => @found.surrounders[other].push(one)
    :overlapping => {
      is_charged = @tangled.has(one) or @tangled.has(other)
      if is_charged {
        @allowance.spend(steps_per_overlap + steps_per_pair * mine.pairs_near(theirs))
      }

      if not @may_overlap(one, other) { return }
      is_cut_short = is_charged and @allowance.is_overdrawn()
      reaching =
        (mine.reaching_into(theirs, is_cut_short), theirs.reaching_into(mine, is_cut_short))
      @found.overlaps.push(Overlap { skins: (one, other), reaching, is_cut_short })
    }
    else => return
  }
}

fn face_alike(one: Skin, other: Skin) -> Bool { signed_volume(one) * signed_volume(other) > 0.0 }

// Both surfaces count, since a light well can go through a shell that has no part outdoors.
fn relation(one: Hull, other: Hull) -> Relation {
  (mine, theirs) = (one.placed_in(other), other.placed_in(one))
  is_within = not mine.goes_outside and not theirs.goes_inside
  is_round = not theirs.goes_outside and not mine.goes_inside
  if is_within and is_round { return :same_space }
  share = mine.goes_inside or theirs.goes_inside or one.has_same_core(other)
  if not share { return :apart }
  if is_within { :inside } else if is_round { :around } else { :overlapping }
}

fn fits_in(inner: Bounds<F64>, outer: Bounds<F64>) -> Bool {
  outer.expand(touching_limit).contains_bounds(inner)
}
