// Triangles that a ray may meet, kept in a tree so that it needn't be tried against them all.
import extra/space { Bounds }
import extra/space/bvh
import extra/space/shapes { Ray, closest_point_on_triangle }
import ./geometry { touching_distance }
import ./mesh { Position }
import ./sleeve { Sleeve, any_part_outside }
import ./triangles { Triangle, normal_of, sides_of_triangle }

pub type Screen { pub readonly triangles: List<Triangle>, tree: bvh.Tree }

pub fn Screen.new(take triangles: List<Triangle>) -> Screen {
  Screen { tree: bvh.new(triangles.map(((a, b, c)) => Bounds.from_points([a, b, c]))), triangles }
}

fn Screen.hit(self, ray: Ray, item: Int) -> F64? {
  (a, b, c) = @triangles[item]
  ray.intersect_triangle(a, b, c)
}

pub fn Screen.blocks(self, ray: Ray) -> Bool {
  @tree.is_occluded(ray, F64.infinity(), item => @hit(ray, item))
}

// It's infinite if the ray meets nothing.
pub fn Screen.distance(self, ray: Ray) -> F64 {
  @tree.cast_ray(ray, F64.infinity(), item => @hit(ray, item))?.t else F64.infinity()
}

// Where the ray meets triangles before `reach`, in no order. Those are multiples of its direction.
pub fn Screen.crossings(self, ray: Ray, reach: F64) -> List<F64> {
  var near = List<Int>()
  @tree.query_ray(ray, reach, edit near)
  near.filter_map(item => @hit(ray, item)).filter(distance => distance < reach)
}

// For a closed surface, this is how many times it wraps the ray's origin.
pub fn Screen.exits_less_entries(self, ray: Ray) -> Int {
  var near = List<Int>()
  @tree.query_ray(ray, F64.infinity(), edit near)
  near.filter(item => @hit(ray, item) is not none).sum(item => {
    if normal_of(@triangles[item]).dot(ray.direction) > 0.0 { 1 } else { -1 }
  })
}

pub fn Screen.bounds(self) -> Bounds<F64> { @tree.bounds() }

// The triangles whose own bounds meet a box.
pub fn Screen.indexes_in(self, box: Bounds<F64>) -> List<Int> {
  var found = List<Int>()
  @tree.query_box(box, edit found)
  found
}

pub fn Screen.is_within(self, distance: F64, spot: Position) -> Bool {
  nearest = @tree.nearest(spot, distance, item => {
    (a, b, c) = @triangles[item]
    closest_point_on_triangle(spot, a, b, c)
  })

  nearest is not none
}

// The sleeves, `margin` thick, of the triangles that may come that near to another.
pub fn Screen.sleeves_at(self, triangle: Triangle, margin: F64) -> List<Sleeve> {
  corners = [triangle.0, triangle.1, triangle.2]
  near = @indexes_in(Bounds.from_points(corners).expand(2.0 * margin))
  if near.is_empty() { return [] }

  // A sleeve takes longer to make than to try, and a long triangle's bounds take in many others.
  reach = Sleeve(triangle, 2.0 * margin)
  near.filter_map(item => {
    (a, b, c) = @triangles[item]
    if reach.misses([a, b, c]) { return none }
    sleeve = Sleeve((a, b, c), margin)
    if sleeve.misses(corners) { none } else { sleeve }
  })
}

// Whether every part of a triangle touches these.
pub fn Screen.covers(self, triangle: Triangle) -> Bool {
  (a, b, c) = triangle
  not any_part_outside([a, b, c], @sleeves_at(triangle, touching_distance), _ => true)
}

// The triangles whose own bounds meet an edge.
pub fn Screen.indexes_on(self, from: Position, to: Position) -> List<Int> {
  ray = Ray.new(from, to - from) else return []
  var found = List<Int>()
  @tree.query_ray(ray, 1.0, edit found)
  found
}

// Whether a side of one triangle passes through the other.
pub fn Screen.pierces(self, one: Int, other: Int) -> Bool {
  sides_of_triangle(@triangles[one]).any(((from, to)) => @is_pierced(other, from, to))
}

// Whether an edge passes through this triangle of a closed surface, by more than touching.
pub fn Screen.is_pierced(self, item: Int, from: Position, to: Position) -> Bool {
  (corner, normal) = (@triangles[item].0, normal_of(@triangles[item]))
  (front, back) = if (from - corner).dot(normal) > 0.0 { (from, to) } else { (to, from) }
  if not @lies_between(item, front, back) { return false }
  ray = Ray.new(from, to - from) else return false
  @hit(ray, item) is not none and @goes_through(item, front, back)
}

fn Screen.lies_between(self, item: Int, front: Position, back: Position) -> Bool {
  (corner, normal) = (@triangles[item].0, normal_of(@triangles[item]))
  min((front - corner).dot(normal), (corner - back).dot(normal)) > touching_distance
}

// An edge that passes near a triangle's side may only graze the surface. So it has to go from front
// to back of the triangle beyond that side too, and so on.
fn Screen.goes_through(self, first: Int, front: Position, back: Position) -> Bool {
  var patch: List<Int> = [first], done = 0
  while patch.get(done) is some(item) {
    if not @lies_between(item, front, back) { return false }
    for (from, to) in sides_of_triangle(@triangles[item]) {
      if not Sleeve((from, to, to), touching_distance).meets(front, back) { continue }
      patch.extend(@indexes_along(from, to).filter(other => not patch.has(other)))
    }

    done += 1
  }

  true
}

fn Screen.indexes_along(self, from: Position, to: Position) -> List<Int> {
  @indexes_in(Bounds.from_points([from.mix(to, 0.5)]).expand(touching_distance)).filter(item => {
    (a, b, c) = @triangles[item]
    [a, b, c].has(from) and [a, b, c].has(to)
  })
}
