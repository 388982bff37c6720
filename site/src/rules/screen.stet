// Triangles that a ray may meet, kept in a tree so that it needn't be tried against them all.
import extra/space { Bounds }
import extra/space/bvh
import extra/space/shapes { Ray }
import ./triangles { Triangle }

pub type Screen { triangles: List<Triangle>, tree: bvh.Tree }

pub fn Screen.new(take triangles: List<Triangle>) -> Screen {
  Screen { tree: bvh.new(triangles.map(((a, b, c)) => Bounds.from_points([a, b, c]))), triangles }
}

fn Screen.hit(self, ray: Ray, item: Int) -> F64? {
  (a, b, c) = @triangles[item]
  ray.intersect_triangle(a, b, c)
}

pub fn Screen.blocks(self, ray: Ray) -> Bool {
  @tree.is_occluded(ray, F64.infinity(), item => @hit(ray, item))
}

// It's infinite if the ray meets nothing.
pub fn Screen.distance(self, ray: Ray) -> F64 {
  @tree.cast_ray(ray, F64.infinity(), item => @hit(ray, item))?.t else F64.infinity()
}

pub fn Screen.crossings(self, ray: Ray, reach: F64) -> Int {
  var near = List<Int>()
  @tree.query_ray(ray, reach, edit near)
  near.count(item => @hit(ray, item) is some(distance) and distance < reach)
}
