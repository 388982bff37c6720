// Makes one hole of the rims that bound one gap, as when a block with a courtyard has no floor.
import ../rules/geometry { area_vector, is_flat, middle, onto_plane, touching_distance }
import ../rules/mesh { Mesh, Position }
import ../rules/model { polygon }
import ../rules/screen { Screen }
import ../rules/surface { Surface }
import ../rules/triangles { Triangle, outline_of, sides_of_triangle, triangulate }
import ./defect { Defect, Hole }
import ./loops { Loop, Loops }

// Each hole among the gaps has one rim so far, and takes the place of its outer one. `piece_of` has
// each face's piece. A face between the rims keeps them apart if it's in their piece, or if this
// `heeds_other_shells`.
pub fn take_in_courtyards(
  mesh: Mesh,
  surface: Surface,
  gaps: [Defect],
  piece_of: [Size],
  heeds_other_shells: Bool,
) -> List<Defect> {
  loops = Loops(mesh, gaps, piece_of)
  inner_loops = find_inner_loops(loops)
  if inner_loops.all(inner => inner.is_empty()) { return gaps }

  var triangles = List<Triangle>(), owners = List<Size>()
  for face, outline in surface.faces {
    triangles.extend(triangulate(polygon(mesh, outline)))
    owners.grow_by(triangles.size - owners.size, face)
  }

  faces = Screen(triangles)
  var kept: List<Defect?> = gaps.map(gap => some(gap))
  for i, outer in loops.all {
    // A rim that's inside a courtyard bounds a gap of its own.
    if inner_loops[i].is_empty() or kept[outer.gap] is none { continue }
    yards = inner_loops[i].map(inner => loops.all[inner]).sorted_by(yard => yard.gap)
    area = outer.area - yards.sum(yard => yard.area)

    // Two rims may lie one on the other all the way round, but for rounding.
    if area <= outer.length * touching_distance / 2.0 { continue }
    near = faces.indexes_in(outer.bounds.expand(touching_distance))
      .filter(index => heeds_other_shells or piece_of[owners[index]] == outer.piece)
    if has_face_between(outer, yards, near.map(index => faces.triangles[index])) { continue }

    rims = [gaps[outer.gap].sides] + yards.map(yard => gaps[yard.gap].sides)
    length = outer.length + yards.sum(yard => yard.length)
    kept[outer.gap] = Defect.along(:hole(Hole { area, length, rims }), rims.flatten())
    for yard in yards { kept[yard.gap] = none }
  }

  kept.filter_map(gap => gap)
}

// Returns the loops that lie inside each, in its plane, with no other in between. That's the last
// to cover them, since the largest come first.
fn find_inner_loops(loops: Loops) -> List<List<Int>> {
  var outers: List<Int?> = List.filled(loops.all.size, none)
  for i, outer in loops.all {
    near = loops.near(outer, outer.bounds.expand(touching_distance)).filter(inner => inner > i)
    if near.is_empty() or not is_flat(outer.corners, touching_distance) { continue }
    veil = Screen(triangulate(outer.corners))
    for inner in near {
      if triangulate(loops.all[inner].corners).all(triangle => veil.covers(triangle)) {
        outers[inner] = i
      }
    }
  }

  var inners = List.filled(outers.size, List<Int>())
  for inner, outer in outers {
    if outer is some(i) { inners[i].push(inner) }
  }

  inners
}

// A face is between the rims if it lies in their plane there, or goes through it.
fn has_face_between(outer: Loop, yards: [Loop], triangles: [Triangle]) -> Bool {
  (center, normal) = (middle(outer.corners), area_vector(outer.corners).normalize_or_zero())
  rim = onto_plane(outer.corners, center, normal)
  within = Screen(triangulate(rim))
  not_between = Screen(
    outline_of(rim) + yards.flat_map(yard => triangulate(onto_plane(yard.corners, center, normal)))
  )

  triangles.any(triangle => {
    places = places_in_plane(triangle, center, normal)
    spot = middle(onto_plane(places, center, normal))
    not places.is_empty()
      and within.is_within(touching_distance, spot)
      and not not_between.is_within(touching_distance, spot)
  })
}

// The corners that touch a plane, and the places where the sides go through it.
fn places_in_plane(triangle: Triangle, center: Position, normal: Position) -> List<Position> {
  sides_of_triangle(triangle).filter_map(((from, to)) => {
    (start, end) = ((from - center).dot(normal), (to - center).dot(normal))
    if start.abs() <= touching_distance { return from }
    if start * end < 0.0 and end.abs() > touching_distance {
      from.mix(to, start / (start - end))
    } else {
      none
    }
  })
}
