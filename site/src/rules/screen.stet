// Triangles that a ray may meet, kept in a tree so that it needn't be tried against them all.
import extra/space { Bounds }
import extra/space/bvh
import extra/space/shapes { Ray, closest_point_on_triangle }
import ./mesh { Position }
import ./triangles { Triangle }

pub type Screen { pub readonly triangles: List<Triangle>, tree: bvh.Tree }

pub fn Screen.new(take triangles: List<Triangle>) -> Screen {
  Screen { tree: bvh.new(triangles.map(((a, b, c)) => Bounds.from_points([a, b, c]))), triangles }
}

fn Screen.hit(self, ray: Ray, item: Int) -> F64? {
  (a, b, c) = @triangles[item]
  ray.intersect_triangle(a, b, c)
}

pub fn Screen.blocks(self, ray: Ray) -> Bool {
  @tree.is_occluded(ray, F64.infinity(), item => @hit(ray, item))
}

// It's infinite if the ray meets nothing.
pub fn Screen.distance(self, ray: Ray) -> F64 {
  @tree.cast_ray(ray, F64.infinity(), item => @hit(ray, item))?.t else F64.infinity()
}

// Where the ray meets triangles before `reach`, in no order. Those are multiples of its direction.
pub fn Screen.crossings(self, ray: Ray, reach: F64) -> List<F64> {
  var near = List<Int>()
  @tree.query_ray(ray, reach, edit near)
  near.filter_map(item => @hit(ray, item)).filter(distance => distance < reach)
}

pub fn Screen.bounds(self) -> Bounds<F64> { @tree.bounds() }

// The triangles whose own bounds meet a box.
pub fn Screen.indexes_in(self, box: Bounds<F64>) -> List<Int> {
  var found = List<Int>()
  @tree.query_box(box, edit found)
  found
}

pub fn Screen.is_within(self, distance: F64, spot: Position) -> Bool {
  nearest = @tree.nearest(spot, distance, item => {
    (a, b, c) = @triangles[item]
    closest_point_on_triangle(spot, a, b, c)
  })

  nearest is not none
}
