// Tells whether one surface goes inside or outside another, whichever way their faces point.
import math { tau }
import extra/space { Bounds }
import extra/space/shapes { Ray }
import ./geometry { middle, touching_distance }
import ./mesh { Position }
import ./screen { Screen }
import ./triangles { Triangle, triangulate }

// A spot is inside if four fifths of the rays from it cross the hull an odd number of times. That
// allows for a ray that meets an edge, and with more rays, for those that leave by a small hole.
const closed_ray_count = 5
const open_ray_count = 20

// A triangle has one spot in its middle, and one on each edge that isn't cut.
const spots_on_whole_triangle = 4

// Where a surface goes in another. It does neither if it only runs along it.
pub data Placing { goes_inside: Bool = false, goes_outside: Bool = false }

pub type Hull { screen: Screen, ray_count: Int }

pub fn Hull.new(polygons: [List<Position>], is_closed: Bool = true) -> Hull {
  Hull {
    screen: Screen(polygons.flat_map(polygon => triangulate(polygon))),
    ray_count: if is_closed { closed_ray_count } else { open_ray_count },
  }
}

// A surface can only change sides where it meets the other, so one triangle speaks for the rest.
pub fn Hull.placed_in(self, other: Hull) -> Placing {
  var found = Placing {}
  other.add_places(other.spots_on(@screen.triangles[0]), edit found)
  for index in @near(other.screen.bounds()) {
    if found.goes_inside and found.goes_outside { break }
    (a, b, c) = @screen.triangles[index]
    if other.near(Bounds.from_points([a, b, c])).is_empty() { continue }
    spots = other.spots_on((a, b, c))
    is_cut = spots.size > spots_on_whole_triangle
    if is_cut or spots.any(spot => other.touches(spot)) { other.add_places(spots, edit found) }
  }

  found
}

fn Hull.near(self, box: Bounds<F64>) -> List<Int> {
  @screen.indexes_in(box.expand(touching_distance))
}

// The triangle's middle, and that of each piece that this hull cuts its edges into.
fn Hull.spots_on(self, triangle: Triangle) -> List<Position> {
  (a, b, c) = triangle
  [(a, b), (b, c), (c, a)].flat_map(((from, to)) => @middles_of_pieces(from, to))
    + [middle([a, b, c])]
}

fn Hull.middles_of_pieces(self, from: Position, to: Position) -> List<Position> {
  ray = Ray.new(from, to - from) else return [from]
  cuts = (@screen.crossings(ray, 1.0) + [0.0, 1.0]).sorted_by(cut => cut.ordered_bits())
  List.filled_by(cuts.size - 1, i => ray.at((cuts[i] + cuts[i + 1]) / 2.0))
}

fn Hull.add_places(self, spots: [Position], edit found: Placing) {
  for spot in spots {
    if @touches(spot) { continue }
    if @holds(spot) { found.goes_inside = true } else { found.goes_outside = true }
  }
}

fn Hull.touches(self, spot: Position) -> Bool { @screen.is_within(touching_distance, spot) }

fn Hull.holds(self, spot: Position) -> Bool {
  var even_count = 0
  for i in 0..@ray_count {
    ray = Ray.new(spot, direction(i, @ray_count)) else panic("a mesh's places are finite")
    if @screen.crossings(ray, F64.infinity()).size % 2 == 0 { even_count += 1 }
    if even_count > @ray_count / 5 { return false }
  }

  true
}

// These go round by the golden angle, so they're spread evenly. They're a little off center, so
// that none is level or follows a wall.
fn direction(index: Int, count: Int) -> Position {
  z = (2.0 * F64(index) + 1.13) / F64(count) - 1.0
  (bearing, level) = ((F64(index) + 0.5) * 0.381966 * tau, (1.0 - z * z).sqrt())
  Position { x: level * bearing.cos(), y: level * bearing.sin(), z }
}
