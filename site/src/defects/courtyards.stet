// Makes one hole of the rims that bound one gap, as when a block with a courtyard has no floor.
import extra/space { Bounds }
import extra/space/bvh
import ../rules/geometry { area_vector, is_flat, middle, onto_plane, touching_distance }
import ../rules/mesh { Mesh, Position }
import ../rules/model { polygon }
import ../rules/screen { Screen }
import ../rules/sleeve { any_part_outside }
import ../rules/surface { Surface }
import ../rules/triangles { Triangle, sides_of_triangle, triangulate }
import ./defect { Defect, Hole }

// A hole that has one rim. `gap` is its index among the gaps.
data Loop { gap: Size, area: F64, length: F64, corners: List<Position>, bounds: Bounds<F64> }

// `pieces` says which piece of the surface each gap is in. A hole takes the place of its outer rim.
// `can_part` says whether a face counts if it's between the rims of a piece.
pub fn join_courtyards(
  mesh: Mesh,
  surface: Surface,
  gaps: [Defect],
  pieces: [Size],
  can_part: fn(Size, Size) -> Bool,
) -> List<Defect> {
  loops = largest_first(mesh, gaps)
  inner_loops = find_inner_loops(loops, pieces)
  if inner_loops.all(inner => inner.is_empty()) { return gaps }

  var triangles = List<Triangle>(), owners = List<Size>()
  for face, outline in surface.faces {
    triangles.extend(triangulate(polygon(mesh, outline)))
    owners.grow_by(triangles.size - owners.size, face)
  }

  faces = Screen(triangles)
  var joined: List<Defect?> = gaps.map(gap => some(gap))
  for i, outer in loops {
    // A rim that's inside a courtyard bounds a gap of its own.
    if inner_loops[i].is_empty() or joined[outer.gap] is none { continue }
    yards = inner_loops[i].map(inner => loops[inner]).sorted_by(yard => yard.gap)
    area = outer.area - yards.sum(yard => yard.area)

    // Two rims may lie one on the other all the way round, but for rounding.
    if area <= outer.length * touching_distance / 2.0 { continue }
    near = faces.indexes_in(outer.bounds.expand(touching_distance))
      .filter(index => can_part(owners[index], pieces[outer.gap]))
    if has_face_between(outer, yards, near.map(index => faces.triangles[index])) { continue }

    rims = [gaps[outer.gap].sides] + yards.map(yard => gaps[yard.gap].sides)
    length = outer.length + yards.sum(yard => yard.length)
    joined[outer.gap] = Defect.along(:hole(Hole { area, length, rims }), rims.flatten())
    for yard in yards { joined[yard.gap] = none }
  }

  joined.filter_map(gap => gap)
}

fn largest_first(mesh: Mesh, gaps: [Defect]) -> List<Loop> {
  var loops = List<Loop>()
  for gap, found in gaps {
    :hole(Hole { area, length, .. }) = found.kind else continue
    corners = polygon(mesh, found.sides)
    loops.push(Loop { gap, area, length, bounds: Bounds.from_points(corners), corners })
  }

  loops.sorted_by(each => -each.area)
}

// Returns the loops of the same piece that lie inside each, with no other in between.
fn find_inner_loops(loops: [Loop], pieces: [Size]) -> List<List<Int>> {
  tree = bvh.new(loops.map(each => each.bounds))
  var outers: List<Int?> = List.filled(loops.size, none), near = List<Int>()
  for i, outer in loops {
    reach = outer.bounds.expand(touching_distance)
    tree.query_box(reach, edit near)
    near.retain(
      inner => inner > i
        and pieces[loops[inner].gap] == pieces[outer.gap]
        and reach.contains_bounds(loops[inner].bounds)
    )
    if near.is_empty() or not is_flat(outer.corners, touching_distance) { continue }
    veil = Screen(triangulate(outer.corners))
    for inner in near {
      if triangulate(loops[inner].corners).all(triangle => covers(veil, triangle)) {
        outers[inner] = i
      }
    }
  }

  var inners = List.filled(loops.size, List<Int>())
  for inner, outer in outers {
    if outer is some(i) { inners[i].push(inner) }
  }

  inners
}

// A ring's sides, as triangles that have no width.
pub fn outline_of(ring: [Position]) -> List<Triangle> {
  List.filled_by(ring.size, i => (ring[i], ring[i], ring[(i + 1) % ring.size]))
}

pub fn covers(veil: Screen, triangle: Triangle) -> Bool {
  (a, b, c) = triangle
  not any_part_outside([a, b, c], veil.sleeves_at(triangle, touching_distance), _ => true)
}

// A face is between the rims if it lies in their plane there, or goes through it.
fn has_face_between(outer: Loop, yards: [Loop], triangles: [Triangle]) -> Bool {
  (center, normal) = (middle(outer.corners), area_vector(outer.corners).normalize_or_zero())
  rim = onto_plane(outer.corners, center, normal)
  within = Screen(triangulate(rim))
  not_between = Screen(
    outline_of(rim) + yards.flat_map(yard => triangulate(onto_plane(yard.corners, center, normal)))
  )

  triangles.any(triangle => {
    places = places_in_plane(triangle, center, normal)
    spot = middle(onto_plane(places, center, normal))
    not places.is_empty()
      and within.is_within(touching_distance, spot)
      and not not_between.is_within(touching_distance, spot)
  })
}

// The corners that touch a plane, and the places where the sides go through it.
fn places_in_plane(triangle: Triangle, center: Position, normal: Position) -> List<Position> {
  sides_of_triangle(triangle).filter_map(((from, to)) => {
    (start, end) = ((from - center).dot(normal), (to - center).dot(normal))
    if start.abs() <= touching_distance { return from }
    if start * end < 0.0 and end.abs() > touching_distance {
      from.mix(to, start / (start - end))
    } else {
      none
    }
  })
}
