// Cuts what lies between a rim and its courtyards into plain faces. One face won't do, since it
// would have to run out to each courtyard and back along the same edge.
//
// The rims are laid flat, and each courtyard is tied to something on its left and something on its
// right. No courtyard then hangs by a single tie, so no face meets itself.
import math { tau }
import extra/space { Bounds }
import extra/space/bvh
import ../rules/geometry { area_vector, hair }
import ../rules/mesh { Mesh, Position }
import ../rules/sides { Ring }

// Left and right are this many radians askew, so that walls seldom run straight across them.
const skew = 0.3

data Link { from: Size, to: Size, bounds: Bounds<F64> }

// What's to be filled is on the left of each link. `tree` has the bounds of the rims' links.
type Web {
  places: Map<Size, Position>,
  leaving: Map<Size, List<Size>> = Map(),
  arriving: Map<Size, List<Size>> = Map(),
  rims: List<Link> = [],
  tree: bvh.Tree,
  bridges: List<Link> = [],
}

// The faces run the same way as `outer`. If the rims cross, some may overlap or face backward, or
// there may be none.
pub fn faces_between(mesh: Mesh, outer: Ring, yards: [Ring]) -> List<Ring>? {
  var web = Web(mesh, outer, yards)
  for way in [-1.0, 1.0] {
    for yard in yards {
      for point in yard {
        if web.juts_out(point, way) { web.add_bridge(point, try web.nearest_in_sight(point, way)) }
      }
    }
  }

  web.trace_faces()
}

fn Web.new(mesh: Mesh, outer: Ring, yards: [Ring]) -> Web {
  normal = area_vector(outer.map(point => mesh.position(point))).normalize_or_zero()
  level = normal.unit_perpendicular() else normal
  across = level * skew.cos() + normal.cross(level) * skew.sin()
  places = Map.of(outer + yards.flatten(), point => {
    offset = mesh.position(point) - mesh.position(outer[0])
    (point, Position { x: offset.dot(across), y: offset.dot(normal.cross(across)), z: 0.0 })
  })

  var web = Web { places, tree: bvh.new([]) }
  web.add_rim(outer)
  for yard in yards {
    is_clockwise = area_vector(yard.map(point => web.places[point])).z < 0.0
    web.add_rim(if is_clockwise { copy yard } else { yard.reversed() })
  }

  web.tree = bvh.new(web.rims.map(link => link.bounds))
  web
}

fn Web.link(self, from: Size, to: Size) -> Link {
  Link { from, to, bounds: Bounds.from_points([@places[from], @places[to]]).expand(hair) }
}

fn Web.connect(edit self, from: Size, to: Size) {
  @leaving.get_or_insert(from, []).push(to)
  @arriving.get_or_insert(to, []).push(from)
}

fn Web.add_rim(edit self, ring: [Size]) {
  for i, from in ring {
    to = ring[(i + 1) % ring.size]
    @connect(from, to)
    @rims.push(@link(from, to))
  }
}

fn Web.add_bridge(edit self, from: Size, to: Size) {
  @connect(from, to)
  @connect(to, from)
  @bridges.push(@link(from, to))
}

// `way` is -1 for left, and 1 for right.
fn Web.is_beyond(self, other: Size, point: Size, way: F64) -> Bool {
  (@places[other].x - @places[point].x) * way > 0.0
}

// Whether all that's beside a point, this way, is to be filled.
fn Web.juts_out(self, point: Size, way: F64) -> Bool {
  if (@leaving[point] + @arriving[point]).any(other => @is_beyond(other, point, way)) {
    return false
  }

  start = Position { x: way, y: 0.0, z: 0.0 }
  @leaving[point].any(next => {
    @arriving[point].all(last => @turn_to(next, point, start) <= @turn_to(last, point, start))
  })
}

// The angle at a point, clockwise from the direction `start` to another point.
fn Web.turn_to(self, other: Size, point: Size, start: Position) -> F64 {
  end = @places[other] - @places[point]
  end.cross(start).z.atan2(end.dot(start)).floor_mod(tau)
}

fn Web.nearest_in_sight(self, point: Size, way: F64) -> Size? {
  place = @places[point]
  var reach = max((@places[@leaving[point][0]] - place).length(), hair), near = List<Int>()
  loop {
    box = Bounds.from_points([place]).expand(reach)
    @tree.query_box(box, edit near)
    nearest_first = near
      .map(item => @rims[item].from)
      .filter(other => @is_beyond(other, point, way) and box.contains_point(@places[other]))
      .sorted_by(other => ((@places[other] - place).length().ordered_bits(), other))
    if nearest_first.first_where(other => @is_clear(@link(point, other))) is some(other) {
      return other
    }

    if box.contains_bounds(@tree.bounds()) { return none }
    reach *= 2.0
  }
}

fn Web.is_clear(self, bridge: Link) -> Bool {
  var near = List<Int>()
  @tree.query_box(bridge.bounds, edit near)
  not near.any(item => @meet(bridge, @rims[item]))
    and not @bridges.any(other => other.bounds.intersects(bridge.bounds) and @meet(bridge, other))
}

// Whether two links whose bounds overlap cross or touch, other than at a point that both have.
fn Web.meet(self, one: Link, other: Link) -> Bool {
  shares_a_point = [one.from, one.to].any(point => point == other.from or point == other.to)
  not (shares_a_point or @is_to_one_side(one, other) or @is_to_one_side(other, one))
}

fn Web.is_to_one_side(self, link: Link, line: Link) -> Bool {
  along = (@places[line.to] - @places[line.from]).normalize_or_zero()
  start = along.cross(@places[link.from] - @places[line.from]).z
  end = along.cross(@places[link.to] - @places[line.from]).z
  min(start, end) > hair or max(start, end) < -hair
}

// Goes round each face by turning as far left as it can at each point.
fn Web.trace_faces(self) -> List<Ring>? {
  var faces = List<Ring>(), traced = Set<(Size, Size)>()
  for first in @rims {
    if traced.has((first.from, first.to)) { continue }
    var ring = Ring(), from = first.from, to = first.to
    while not traced.has((from, to)) {
      traced.add((from, to))
      ring.push(from)
      back = @places[from] - @places[to]
      onward = @leaving[to].filter(next => next != from)
      (from, to) = (to, try onward.min_by(next => @turn_to(next, to, back).ordered_bits()))
    }

    if (from, to) != (first.from, first.to) { return none }
    faces.push(ring)
  }

  if traced.size == @rims.size + 2 * @bridges.size { faces } else { none }
}
