// Measures polygons in space. One that isn't flat counts as a fan of triangles round its middle, so
// no answer depends on which corner the file names first.
//
// Map coordinates run into the millions, so every product here is of differences between positions.
// A product of the coordinates themselves would lose a building's size in rounding.
import extra/space/shapes { closest_point_on_segment }
import ./mesh { Position }

// Rounding to the millimeter can leave two faces that are meant to be flush up to 2 mm apart. The
// extra micron is for a distance that's written as just 2 mm, and is a hair more in binary.
pub const touching_distance = 0.002001

// Map coordinates that are in line as they're written are out by less than this in binary.
pub const hair = 1.0e-7

pub fn middle(positions: [Position]) -> Position {
  first = positions.first() else return Position.zero()
  var total = Position.zero()
  for position in positions { total += position - first }
  first + total / F64(positions.size)
}

// Points to the side from which the corners run counterclockwise. Its length is the area.
pub fn area_vector(polygon: [Position]) -> Position {
  var total = Position.zero()
  for i in 2..polygon.size {
    total += (polygon[i - 1] - polygon[0]).cross(polygon[i] - polygon[0])
  }

  total / 2.0
}

// Whether no corner is further than `slack` from the polygon's plane.
pub fn is_flat(polygon: [Position], slack: F64) -> Bool {
  normal = area_vector(polygon).normalize() else return false
  center = middle(polygon)
  polygon.all(corner => (corner - center).dot(normal).abs() <= slack)
}

// Whether the corners all touch one line. Such a polygon is flat, though it has no one plane.
pub fn is_straight(corners: [Position]) -> Bool {
  one_end = furthest_from(corners[0], corners)
  other_end = furthest_from(one_end, corners)
  corners.all(corner => {
    (closest_point_on_segment(corner, one_end, other_end) - corner).length() <= touching_distance
  })
}

fn furthest_from(start: Position, corners: [Position]) -> Position {
  corners.max_by(corner => (corner - start).length().ordered_bits()) else start
}

// Moves each place straight onto the plane through `center`.
pub fn onto_plane(places: [Position], center: Position, normal: Position) -> List<Position> {
  places.map(place => place - normal * (place - center).dot(normal))
}

pub fn total_area(polygons: [List<Position>]) -> F64 {
  polygons.sum(polygon => area_vector(polygon).length())
}

// The cones from an apex to each polygon add up to what the polygons enclose, wherever the apex is.
// It's negative if they face inward.
pub fn signed_volume(polygons: [List<Position>]) -> F64 {
  apex = middle(polygons.map(polygon => middle(polygon)))
  polygons.sum(polygon => area_vector(polygon).dot(middle(polygon) - apex)) / 3.0
}
