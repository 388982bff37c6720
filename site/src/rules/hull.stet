// Tells whether one surface goes inside or outside another, whichever way their faces point.
import math { tau }
import extra/space/shapes { Ray }
import ./fence { Fence, fences_round }
import ./geometry { middle, touching_distance }
import ./mesh { Position }
import ./screen { Screen }
import ./sleeve { any_part_outside }
import ./triangles { Triangle, normal_of, sides_of_triangle, triangulate }

// A spot is inside if four fifths of the rays from it cross the hull an odd number of times. That
// allows for a ray that meets an edge, and with more rays, for those that leave by a small hole.
const closed_ray_count = 5
const open_ray_count = 20

// Nothing that's further off than this is taken to touch, even beyond a corner.
pub const touching_limit = 2.0 * touching_distance

// Where a surface goes in another. It does neither if it only touches it.
pub data Placing { goes_inside: Bool = false, goes_outside: Bool = false }

// `owners` has the polygon that each triangle is part of. `probes` lie just under the largest
// triangle and just over it.
pub type Hull {
  screen: Screen,
  fences: List<Fence>,
  owners: List<Size>,
  probes: List<Position>,
  is_closed: Bool,
}

pub fn Hull.new(polygons: [List<Position>], is_closed: Bool = true) -> Hull {
  var triangles = List<Triangle>(), owners = List<Size>()
  for owner, polygon in polygons {
    triangles.extend(triangulate(polygon))
    owners.grow_by(triangles.size - owners.size, owner)
  }

  (a, b, c) = triangles.max_by(((a, b, c)) => (b - a).cross(c - a).length_squared())
    else panic("a hull has a face")
  (center, step) = (middle([a, b, c]), normal_of((a, b, c)) * 2.0 * touching_limit)
  Hull {
    screen: Screen(triangles),
    fences: fences_round(polygons),
    owners,
    probes: [center - step, center + step],
    is_closed,
  }
}

// A surface can only change sides where it meets the other, so one triangle speaks for the rest.
// What's given as `found` isn't looked for.
pub fn Hull.placed_in(self, other: Hull, take found: Placing = Placing {}) -> Placing {
  other.add_places(@screen.triangles[0], edit found)
  for index in @near(other) {
    if found.goes_inside and found.goes_outside { break }
    other.add_places(@screen.triangles[index], edit found, only_if_near: true)
  }

  found
}

// Whether it goes inside the other, and nowhere outside. Open walls that are tangled hold nothing,
// so looking for both at once would try every scrap that they cut this surface into.
pub fn Hull.lies_in(self, other: Hull) -> Bool {
  not @placed_in(other, found: Placing { goes_inside: true }).goes_outside
    and @placed_in(other, found: Placing { goes_outside: true }).goes_inside
}

// The polygons that go inside the other hull, or just the first of them.
pub fn Hull.reaching_into(self, other: Hull, only_first: Bool) -> List<Size> {
  var reaching = List<Size>()
  for index in @near(other).sorted() {
    if only_first and not reaching.is_empty() { break }
    if reaching.last() == @owners[index] { continue }
    var found = Placing { goes_outside: true }
    other.add_places(@screen.triangles[index], edit found)
    if found.goes_inside { reaching.push(@owners[index]) }
  }

  reaching
}

// How many pairs of triangles may have to be compared, to find all that reach in.
pub fn Hull.pairs_near(self, other: Hull) -> Int { @near(other).size * other.near(self).size }

// Two surfaces that never go inside each other may still be the walls of the same space.
pub fn Hull.has_same_core(self, other: Hull) -> Bool {
  (@probes + other.probes).any(spot => other.holds_clear(spot) and @holds_clear(spot))
}

fn Hull.near(self, other: Hull) -> List<Int> {
  @screen.indexes_in(other.screen.bounds().expand(touching_limit))
}

// Once all that touches the hull is cut away, each part that's left is wholly on one side of it.
fn Hull.add_places(self, triangle: Triangle, edit found: Placing, only_if_near: Bool = false) {
  corners = [triangle.0, triangle.1, triangle.2]
  if found.goes_outside and @fences.any(fence => fence.keeps_out(corners)) { return }
  sleeves = @screen.sleeves_at(triangle, touching_distance)
  if sleeves.is_empty() and only_if_near { return }
  is_settled = any_part_outside(corners, sleeves, part => {
    if @holds(middle(part)) { found.goes_inside = true } else { found.goes_outside = true }
    found.goes_inside and found.goes_outside
  })

  // A thin plate has no inside that doesn't touch it, but an edge can still go right through.
  if is_settled or not @is_closed { return }
  for (from, to) in sides_of_triangle(triangle) {
    if not sleeves.any(sleeve => sleeve.is_crossed(from, to)) { continue }
    if @screen.indexes_on(from, to).any(item => @screen.is_pierced(item, from, to)) {
      found = Placing { goes_inside: true, goes_outside: true }
    }
  }
}

fn Hull.holds_clear(self, spot: Position) -> Bool {
  @holds(spot) and not @screen.is_within(touching_distance, spot)
}

fn Hull.holds(self, spot: Position) -> Bool {
  if not @screen.bounds().contains_point(spot) { return false }
  ray_count = if @is_closed { closed_ray_count } else { open_ray_count }
  var even_count = 0
  for i in 0..ray_count {
    ray = Ray.new(spot, direction(i, ray_count)) else panic("a mesh's places are finite")
    if @screen.crossings(ray, F64.infinity()).size % 2 == 0 { even_count += 1 }
    if even_count > ray_count / 5 { return false }
  }

  true
}

// These go round by the golden angle, so they're spread evenly. They're a little off center, so
// that none is level or follows a wall.
pub fn direction(index: Int, count: Int) -> Position {
  z = (2.0 * F64(index) + 1.13) / F64(count) - 1.0
  (bearing, level) = ((F64(index) + 0.5) * 0.381966 * tau, (1.0 - z * z).sqrt())
  Position { x: level * bearing.cos(), y: level * bearing.sin(), z }
}
