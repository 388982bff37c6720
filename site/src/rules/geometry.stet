// Measures polygons in space. One that isn't flat counts as a fan of triangles round its middle, so
// no answer depends on which corner the file names first.
//
// Map coordinates run into the millions, so every product here is of differences between positions.
// A product of the coordinates themselves would lose a building's size in rounding.
import math { pi }
import ./mesh { Position }

pub fn middle(positions: [Position]) -> Position {
  first = positions.first() else return Position.zero()
  var total = Position.zero()
  for position in positions { total += position - first }
  first + total / F64(positions.size)
}

// Points to the side from which the corners run counterclockwise. Its length is the area.
pub fn area_vector(polygon: [Position]) -> Position {
  var total = Position.zero()
  for i in 2..polygon.size {
    total += (polygon[i - 1] - polygon[0]).cross(polygon[i] - polygon[0])
  }

  total / 2.0
}

// Whether no corner is further than `slack` from the polygon's plane.
pub fn is_flat(polygon: [Position], slack: F64) -> Bool {
  normal = area_vector(polygon).normalize() else return false
  center = middle(polygon)
  polygon.all(corner => (corner - center).dot(normal).abs() <= slack)
}

pub fn total_area(polygons: [List<Position>]) -> F64 {
  polygons.sum(polygon => area_vector(polygon).length())
}

// The cones from an apex to each polygon add up to what the polygons enclose, wherever the apex is.
// It's negative if they face inward.
pub fn signed_volume(polygons: [List<Position>]) -> F64 {
  apex = middle(polygons.map(polygon => middle(polygon)))
  polygons.sum(polygon => area_vector(polygon).dot(middle(polygon) - apex)) / 3.0
}

// How much of the view from a spot the polygons cover, where those seen from the front count
// against those seen from behind. It's 1 or -1 inside a closed shell, and 0 outside.
pub fn winding_number(polygons: [List<Position>], spot: Position) -> F64 {
  var total = 0.0
  for polygon in polygons {
    for i in 2..polygon.size {
      total += solid_angle(polygon[0] - spot, polygon[i - 1] - spot, polygon[i] - spot)
    }
  }

  total / (4.0 * pi)
}

// This is Van Oosterom and Strackee's formula. A triangle that's seen edge on covers nothing.
fn solid_angle(a: Position, b: Position, c: Position) -> F64 {
  (u, v, w) = (a.normalize_or_zero(), b.normalize_or_zero(), c.normalize_or_zero())
  height = u.dot(v.cross(w))
  if height.abs() < 1.0e-9 { return 0.0 }
  2.0 * height.atan2(1.0 + u.dot(v) + v.dot(w) + w.dot(u))
}
