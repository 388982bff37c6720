// Sorts a surface's open edges into real gaps and seams.
import extra/space/shapes { closest_point_on_segment }
import ../rules/folds { Folds }
import ../rules/geometry { area_vector }
import ../rules/groups { connected_groups }
import ../rules/mesh { Mesh }
import ../rules/model { area_of, polygon }
import ../rules/rims { Rim, trace_rims }
import ../rules/sides { Edge, Side }
import ../rules/surface { Surface }
import ./courtyards { take_in_courtyards }
import ./defect { Defect, Hole, Kind, ascending }

// Files round their coordinates, so a point that's meant to lie on an edge may miss it by this
// much.
pub const crack_width = 0.001

// This is the longest distance that the page offers to join points over.
const longest_reach = 0.1

// `stand_ins` says which points are in the same place. A piece is the faces of a shell and of any
// that seams join it to, and `piece_of` has each face's.
pub type Openings {
  mesh: read Mesh,
  surface: read Surface,
  stand_ins: [Size],
  folds: Folds,
  gaps: List<Side>,
  seamed: List<Side>,
  forks: Set<Size>,
  pinches: Set<Size>,
  pieces: List<List<Size>>,
  pub readonly piece_of: List<Size>,
}

// The open edges that are in one place.
data Bundle { place: Edge, sides: List<Side> }

pub fn Openings.new(mesh: read Mesh, surface: read Surface, stand_ins: [Size]) -> Openings {
  folds = Folds(mesh, surface)
  (gaps, seams) = sort_open_edges(surface, stand_ins, folds)
  pieces = find_pieces(surface, seams)
  var piece_of = List.filled(surface.faces.size, Size(0))
  for index, piece in pieces {
    for face in piece { piece_of[face] = index }
  }

  Openings {
    mesh,
    surface,
    stand_ins,
    folds,
    gaps: gaps.flat_map(bundle => bundle.sides),
    seamed: seams.flat_map(bundle => bundle.sides),
    forks: find_forks(gaps),
    pinches: find_pinches(surface, stand_ins),
    pieces,
    piece_of,
  }
}

// Returns the real gaps, and then the seams. An open edge is part of a seam if another open edge
// lies on top of it and their faces don't lie together, or if its own two ends are in the same
// place.
fn sort_open_edges(
  surface: Surface,
  stand_ins: [Size],
  folds: Folds,
) -> (List<Bundle>, List<Bundle>) {
  var by_place = Map<Edge, List<Side>>()
  for _, along in surface.edges {
    if along is [side] {
      by_place.get_or_insert(place_of(side, stand_ins), []).push(side)
    }
  }

  var gaps = List<Bundle>(), seams = List<Bundle>()
  for place, sides in take by_place {
    is_gap = place.0 != place.1 and sides[1..].all(side => folds.lie_together(sides[0], side))
    if is_gap { gaps.push(Bundle { place, sides }) } else { seams.push(Bundle { place, sides }) }
  }

  (gaps, seams)
}

fn find_pieces(surface: Surface, seams: [Bundle]) -> List<List<Size>> {
  var links = surface.neighbors()
  for seam in seams {
    links.extend(seam.sides.map(side => (seam.sides[0].face, side.face)))
  }

  connected_groups(surface.face_indexes(), links)
}

// A fork is a place where several gaps' edges begin to run together.
fn find_forks(gaps: [Bundle]) -> Set<Size> {
  var forks = Set<Size>()
  for gap in gaps {
    if gap.sides.size > 1 { forks.extend([gap.place.0, gap.place.1]) }
  }

  forks
}

// A pinch is an end of an edge that has four faces, as where two yards touch.
fn find_pinches(surface: Surface, stand_ins: [Size]) -> Set<Size> {
  var pinches = Set<Size>()
  for _, along in surface.edges {
    if along is [side, _, _, _] { pinches.extend([stand_ins[side.from], stand_ins[side.to]]) }
  }

  pinches
}

fn place_of(side: Side, stand_ins: [Size]) -> Edge {
  Side { ..side, from: stand_ins[side.from], to: stand_ins[side.to] }.edge()
}

fn Openings.place(self, side: Side) -> Edge { place_of(side, @stand_ins) }

fn Openings.length(self, sides: [Side]) -> F64 {
  sides.sum(side => @mesh.distance(side.from, side.to))
}

// Each piece's rims are traced by themselves, so that none strays onto a piece that it only
// touches. If it `heeds_other_shells`, their faces too can keep a hole and its courtyards apart.
pub fn Openings.real_gaps(self, heeds_other_shells: Bool = true) -> List<Defect> {
  var gaps_by_face = List.filled(@surface.faces.size, List<Side>())
  for side in @gaps { gaps_by_face[side.face].push(side) }

  var defects = List<Defect>()
  for piece in @pieces {
    gaps = piece.flat_map(face => gaps_by_face[face])
    rims = trace_rims(
      gaps.map(side => @place(side)),
      (last, point, next) => @cost_of_turn(gaps[last], point, gaps[next]),
    )
    for rim in rims {
      sides = @in_rim_order(rim, gaps)

      // Two edges that lie together go round nothing.
      kind = if rim.is_loop() and sides.size > 2 {
        @classify_loop(sides, if rims.size == 1 { piece } else { none })
      } else {
        :flap(@length(sides))
      }

      defects.push(Defect.along(kind, sides))
    }
  }

  take_in_courtyards(@mesh, @surface, defects, @piece_of, heeds_other_shells)
}

// What can speak against a way on from a point, from the least to the worst. Seams can tie two
// houses into one piece, and each rim should still go round its own.
type Drawback = changes_direction | leaves_own_points | turns_straight_back

// Each outweighs all the lesser ones together, and any swerve, which is between -1 and 1.
fn Drawback.weight(self) -> F64 { F64(4 * 2.pow(Int(self))) }

// A rim takes the way with the least drawbacks, and then the one that turns furthest indoors. Where
// yards touch at a pinch it turns outdoors instead, so that their rims can't cross.
fn Openings.cost_of_turn(self, last: Side, point: Size, next: Side) -> F64 {
  if not (@forks.has(point) or @pinches.has(point)) { return 0.0 }
  (is_forward, goes_forward) = (@stand_ins[last.to] == point, @stand_ins[next.from] == point)
  (from, to) = if goes_forward { (next.from, next.to) } else { (next.to, next.from) }
  toward_outdoors = @folds.swerve(last, from, to)

  // These are added up, and not compared one by one, since a weight rounds off the last bits by
  // which the swerves of two walls in line can differ. That decides which rim some edges go to.
  var cost = if @forks.has(point) { toward_outdoors } else { -toward_outdoors }
  if is_forward != goes_forward { cost += Drawback.changes_direction.weight() }
  if from != last.from and from != last.to { cost += Drawback.leaves_own_points.weight() }
  if @place(next) == @place(last) { cost += Drawback.turns_straight_back.weight() }
  cost
}

fn Openings.in_rim_order(self, rim: Rim, gaps: [Side]) -> List<Side> {
  List.filled_by(rim.links.size, i => {
    side = gaps[rim.links[i]]
    if @stand_ins[side.from] == rim.points[i] {
      side
    } else {
      Side { ..side, from: side.to, to: side.from }
    }
  })
}

// `bounded` has the faces of the rim's piece, if it's that piece's only rim.
fn Openings.classify_loop(self, rim: [Side], bounded: [Size]?) -> Kind {
  area = area_vector(polygon(@mesh, rim)).length()
  length = @length(rim)
  has_no_width = area <= crack_width * length and @runs_back_along_itself(rim)
  if has_no_width and not @has_same_corners_each_way(rim) { return :crack(length) }
  if bounded is some(faces) {
    // Faces that are no larger than their own rim lie flat across it, and have no hole.
    if area_of(@mesh, @surface, faces) < area * 1.01 { return :sheet(area) }
  }

  :hole(Hole { area, length, rims: [rim] })
}

// A rim that twists can also have no area, so this looks for another edge beside each one's middle.
fn Openings.runs_back_along_itself(self, rim: [Side]) -> Bool {
  rim.all(side => {
    halfway = @mesh.position(side.from).mix(@mesh.position(side.to), 0.5)
    rim.any(other => {
      nearest =
        closest_point_on_segment(halfway, @mesh.position(other.from), @mesh.position(other.to))
      other != side and (nearest - halfway).length() <= crack_width
    })
  })
}

// If so, neither side lacks a corner, and they're only duplicates that are too far apart.
fn Openings.has_same_corners_each_way(self, rim: [Side]) -> Bool {
  rim.all(side => {
    slack = min(longest_reach, @mesh.distance(side.from, side.to) / 4.0)
    rim.any(other => {
      max(@mesh.distance(side.from, other.to), @mesh.distance(side.to, other.from)) <= slack
    })
  })
}

// Seam edges that meet are one seam.
pub fn Openings.seams(self) -> List<Defect> {
  var by_start = Map<Size, List<Side>>()
  for side in @seamed { by_start.get_or_insert(@stand_ins[side.from], []).push(side) }
  groups = connected_groups(by_start.keys(), @seamed.map(side => @place(side)))
  groups.map(starts => @seam(starts.flat_map(start => by_start[start])))
}

fn Openings.seam(self, sides: [Side]) -> Defect {
  var length = 0.0
  for (a, b) in Set.of(sides.map(side => @place(side))) { length += @mesh.distance(a, b) }
  points = ascending(sides.flat_map(side => [side.from, side.to]))
  duplicates = points.size - ascending(points.map(point => @stand_ins[point])).size
  width = points.map(point => @mesh.distance(point, @stand_ins[point])).max() else 0.0
  Defect.along(:seam(length, width, duplicates), sides)
}
