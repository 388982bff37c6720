// The space that's near a triangle, as a convex solid that polygons can be cut against.
import ./geometry { hair }
import ./mesh { Position }
import ./triangles { Triangle }

// It faces away from the solid.
data Plane { normal: Position, offset: F64 }

fn Plane.height_of(self, place: Position) -> F64 { @normal.dot(place) - @offset }

// These allow a hair, so that a part that one sleeve has cut isn't cut again by the next in its
// plane.
fn Plane.is_under(self, polygon: [Position]) -> Bool {
  polygon.all(corner => @height_of(corner) >= -hair)
}

fn Plane.is_over(self, polygon: [Position]) -> Bool {
  polygon.all(corner => @height_of(corner) <= hair)
}

// It has every place within `margin` of the triangle, and none that's twice as far. The first two
// planes lie above and below the triangle.
pub type Sleeve { planes: List<Plane> }

pub fn Sleeve.new(triangle: Triangle, margin: F64) -> Sleeve {
  // The longest side goes first. Even a triangle with no area then gets a box of six planes.
  (a, b, c) = longest_side_first(triangle)
  along = (b - a).normalize() else Position { x: 1.0, y: 0.0, z: 0.0 }
  across = c - a - along * along.dot(c - a)
  up = along.cross(across).normalize() else (along.unit_perpendicular() else along)
  inward = up.cross(along)
  var planes = List<Plane>()
  for normal in [up, -up] { planes.push(plane_past(triangle, normal, margin)) }
  for outward in [-inward, (c - b).cross(up), (a - c).cross(up), along, -along, inward] {
    if outward.normalize() is some(normal) { planes.push(plane_past(triangle, normal, margin)) }
  }

  Sleeve { planes }
}

fn longest_side_first(triangle: Triangle) -> Triangle {
  (a, b, c) = triangle
  (ab, bc, ca) = ((b - a).length_squared(), (c - b).length_squared(), (a - c).length_squared())
  if ab >= max(bc, ca) { (a, b, c) } else if bc >= ca { (b, c, a) } else { (c, a, b) }
}

fn plane_past(triangle: Triangle, normal: Position, margin: F64) -> Plane {
  (a, b, c) = triangle
  Plane { normal, offset: max(normal.dot(a), max(normal.dot(b), normal.dot(c))) + margin }
}

// Whether any of the line between two places is in the sleeve.
pub fn Sleeve.meets(self, from: Position, to: Position) -> Bool {
  var first = 0.0, last = 1.0
  for plane in @planes {
    (start, end) = (plane.height_of(from), plane.height_of(to))
    if start > 0.0 and end > 0.0 { return false }
    if start > 0.0 { first = max(first, start / (start - end)) }
    if end > 0.0 { last = min(last, start / (start - end)) }
  }

  first <= last
}

// Whether the line goes through the sleeve, from above the triangle to below it or the other way.
pub fn Sleeve.is_crossed(self, from: Position, to: Position) -> Bool {
  @planes[..2].all(plane => max(plane.height_of(from), plane.height_of(to)) > 0.0)
    and @meets(from, to)
}

// It may say no of a polygon that only just misses.
pub fn Sleeve.misses(self, polygon: [Position]) -> Bool {
  @planes.any(plane => plane.is_under(polygon))
}

fn Sleeve.has_all(self, polygon: [Position]) -> Bool {
  @planes.all(plane => plane.is_over(polygon))
}

// Takes the sleeves away from a convex polygon, and tries the convex parts that are left.
pub fn any_part_outside(
  polygon: [Position],
  sleeves: [Sleeve],
  test: fn([Position]) -> Bool,
) -> Bool {
  var pending: List<(List<Position>, List<Int>)> = [(polygon, List.filled_by(sleeves.size, i => i))]
  while pending.pop() is some((part, candidates)) {
    var near = candidates.filter(i => not sleeves[i].misses(part))
    if near.is_empty() {
      if test(part) { return true }
    } else if not near.any(i => sleeves[i].has_all(part)) {
      // Neighbors tend to be listed together, so the middle one shares out the rest best.
      middle = near.remove(near.size / 2)
      for rest in sleeves[middle].cut_from(part) { pending.push((rest, near)) }
    }
  }

  false
}

fn Sleeve.cut_from(self, polygon: [Position]) -> List<List<Position>> {
  var parts = List<List<Position>>(), rest: List<Position> = copy polygon
  for plane in @planes {
    if plane.is_over(rest) { continue }
    if plane.is_under(rest) { return [polygon] }
    (above, below) = plane.split(rest)
    parts.push(above)
    rest = below
  }

  parts
}

// The parts of a convex polygon that are above the plane and below it.
fn Plane.split(self, polygon: [Position]) -> (List<Position>, List<Position>) {
  var above = List<Position>(), below = List<Position>()
  for i, from in polygon {
    to = polygon[(i + 1) % polygon.size]
    (start, end) = (@height_of(from), @height_of(to))
    if start >= 0.0 { above.push(from) }
    if start <= 0.0 { below.push(from) }
    if min(start, end) < 0.0 < max(start, end) {
      crossing = from.mix(to, start / (start - end))
      above.push(crossing)
      below.push(crossing)
    }
  }

  (above, below)
}
