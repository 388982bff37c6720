// Cuts a face into triangles, by taking off one corner at a time. A fan won't do, since floors and
// gables are often concave. The same triangles are drawn and judged.
import extra/space { Bounds }
import extra/space/bvh
import ./geometry { area_vector, hair, touching_distance }
import ./mesh { Position }

// A ring of up to this many corners is cut from its first onward. A longer one loses every other
// corner, round after round, since a fan of long, thin triangles is slow to search.
pub const most_in_order = 32

pub type Triangle = (Position, Position, Position)

// It's zero if the triangle has no area.
pub fn normal_of(triangle: Triangle) -> Position {
  (triangle.1 - triangle.0).cross(triangle.2 - triangle.0).normalize_or_zero()
}

pub fn sides_of_triangle(triangle: Triangle) -> [(Position, Position); 3] {
  (a, b, c) = triangle
  [(a, b), (b, c), (c, a)]
}

// A ring's sides, as triangles that have no width.
pub fn outline_of(ring: [Position]) -> List<Triangle> {
  List.filled_by(ring.size, i => (ring[i], ring[i], ring[(i + 1) % ring.size]))
}

// `meters` is how long one of the polygon's units is.
pub fn triangulate(polygon: [Position], meters: F64 = 1.0) -> List<Triangle> {
  cut_up(polygon, meters: meters).map(((a, b, c)) => (polygon[a], polygon[b], polygon[c]))
}

// Returns each triangle's corners as indexes into the polygon.
pub fn cut_up(polygon: [Position], meters: F64 = 1.0) -> List<(Int, Int, Int)> {
  if polygon.size <= 3 { return fan(List.filled_by(polygon.size, corner => corner)) }
  var outline = Outline(polygon, meters), triangles = List<(Int, Int, Int)>()
  var count = 0

  // A face that crosses itself may have no corner that can be taken off.
  while outline.size > 3 and outline.size != count {
    count = outline.size
    outline.take_off_corners(edit triangles)
  }

  triangles + fan(outline.corners())
}

fn fan(corners: [Int]) -> List<(Int, Int, Int)> {
  List.filled_by(max(corners.size - 2, 0), i => (corners[0], corners[i + 1], corners[i + 2]))
}

// What's left of a face, laid flat and measured in meters. `dents` are the corners that may be in
// the way of a cut, and `tree` has their places.
type Outline {
  places: List<Position>,
  before: List<Int>,
  after: List<Int>,
  size: Int,
  dents: List<Int> = [],
  tree: bvh.Tree? = none,
}

fn Outline.new(polygon: [Position], meters: F64) -> Outline {
  normal = area_vector(polygon).normalize_or_zero()
  across = (normal.unit_perpendicular() else normal) * meters
  up = normal.cross(across)
  size = polygon.size
  var made = Outline {
    places: polygon.map(corner => {
      Position { x: (corner - polygon[0]).dot(across), y: (corner - polygon[0]).dot(up), z: 0.0 }
    }),
    before: List.filled_by(size, corner => (corner + size - 1) % size),
    after: List.filled_by(size, corner => (corner + 1) % size),
    size,
  }

  made.dents = made.corners().filter(corner => made.bulge(corner) <= touching_distance)
  if not made.dents.is_empty() {
    made.tree = bvh.new(made.dents.map(dent => Bounds.from_points([made.places[dent]])))
  }

  made
}

fn Outline.has(self, corner: Int) -> Bool { @after[@before[corner]] == corner }

fn Outline.corners(self) -> List<Int> {
  List.filled_by(@places.size, corner => corner).filter(corner => @has(corner))
}

// The triangle's least height. It's negative if the outline turns right there.
fn Outline.bulge(self, corner: Int) -> F64 {
  (a, b, c) = (@places[@before[corner]], @places[corner], @places[@after[corner]])
  longest = max((b - a).length_squared(), max((c - b).length_squared(), (a - c).length_squared()))
  if longest > 0.0 { (b - a).cross(c - a).z / longest.sqrt() } else { 0.0 }
}

// Whether no other corner is in this one's triangle, or within `slack` of it.
fn Outline.is_free(self, corner: Int, slack: F64) -> Bool {
  tree = @tree else return true
  (a, b, c) = (@places[@before[corner]], @places[corner], @places[@after[corner]])
  var near = List<Int>()
  tree.query_box(Bounds.from_points([a, b, c]).expand(slack), edit near)
  near.all(item => {
    dent = @dents[item]
    place = @places[dent]
    not @has(dent)
      or is_right_of(c, a, place, slack)
      or is_right_of(a, b, place, slack)
      or is_right_of(b, c, place, slack)
      or place == a
      or place == b
      or place == c
      or @bulge(dent) > slack
  })
}

fn is_right_of(from: Position, to: Position, place: Position, slack: F64) -> Bool {
  (to - from).cross(place - from).z < -slack * (to - from).length()
}

// An ear is a convex corner whose triangle is free. A corner that goes straight on comes last, and
// frees a face that touches itself.
type Rank = clear_ear | narrow_ear | straight

fn Outline.rank(self, corner: Int) -> Rank? {
  // A sliver's tilt is up to rounding, but in a long ring that's better than a fan.
  least_bulge = if @places.size > most_in_order { -hair } else { touching_distance }
  bulge = @bulge(corner)
  if bulge > least_bulge and @is_free(corner, touching_distance) { return :clear_ear }
  if bulge > hair and @is_free(corner, hair) { return :narrow_ear }
  if bulge.abs() <= touching_distance { :straight } else { none }
}

// The least is taken first. It's out of date once the corner has other neighbors.
data Cut { rank: Int, round: Int, corner: Int, before: Int, after: Int }
Cut is Ordered

fn Outline.cut_at(self, corner: Int, round: Int) -> Cut? {
  rank = Int(try @rank(corner))
  Cut { rank, round, corner, before: @before[corner], after: @after[corner] }
}

fn Outline.take_off_corners(edit self, edit triangles: List<(Int, Int, Int)>) {
  var cuts = Heap.of(@corners().filter_map(corner => @cut_at(corner, 0)), (a, b) => a < b)
  while @size > 3 and cuts.pop((a, b) => a < b) is some(cut) {
    if @after[cut.before] != cut.corner or @after[cut.corner] != cut.after or not @has(cut.before) {
      continue
    }

    triangles.push((cut.before, cut.corner, cut.after))
    @after[cut.before] = cut.after
    @before[cut.after] = cut.before
    @size -= 1
    round = if @places.size > most_in_order { cut.round + 1 } else { 0 }
    for neighbor in [cut.before, cut.after] {
      if @cut_at(neighbor, round) is some(next) { cuts.push(next, (a, b) => a < b) }
    }
  }
}
