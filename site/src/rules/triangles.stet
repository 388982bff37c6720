// Cuts a face into triangles. A fan won't do, since floors and gables are often concave.
import ./geometry { area_vector }
import ./mesh { Position }

// Cutting off ears takes quadratic time or worse, so a longer ring is cut as a fan after all.
const most_corners = 1000

pub type Triangle = (Position, Position, Position)

pub fn triangulate(polygon: [Position]) -> List<Triangle> {
  normal = area_vector(polygon)
  var rest: List<Position> = copy polygon, triangles = List<Triangle>()
  while 3 < rest.size <= most_corners {
    // A face that crosses itself may have no ear.
    ear = find_ear(rest, normal) else break
    triangles.push(corner_triangle(rest, ear))
    _ = rest.remove(ear)
  }

  for i in 2..rest.size { triangles.push((rest[0], rest[i - 1], rest[i])) }
  triangles
}

fn corner_triangle(polygon: [Position], corner: Int) -> Triangle {
  (
    polygon[(corner - 1).floor_mod(polygon.size)],
    polygon[corner],
    polygon[(corner + 1) % polygon.size],
  )
}

// An ear is a convex corner whose triangle holds no other corner.
fn find_ear(polygon: [Position], normal: Position) -> Int? {
  for corner in 0..polygon.size {
    (a, b, c) = corner_triangle(polygon, corner)
    if not turns_left(a, b, c, normal) { continue }
    is_blocked = polygon.any(other => {
      other != a
        and other != b
        and other != c
        and turns_left(a, b, other, normal)
        and turns_left(b, c, other, normal)
        and turns_left(c, a, other, normal)
    })

    if not is_blocked { return corner }
  }

  none
}

// Going straight on counts too, give or take a rounding error.
fn turns_left(a: Position, b: Position, c: Position, normal: Position) -> Bool {
  (b - a).cross(c - a).dot(normal) >= -1.0e-12 * normal.length_squared()
}
