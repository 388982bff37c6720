// Finds where a shell that has a volume cuts through itself.
//
// A sound shell wraps each place once or not at all. Where faces have passed through each other,
// some space is wrapped twice, or the wrong way round. That's a defect if the space is too thick
// for touching, or if an edge goes right through a face, as the edges of a sharp tip do.
import extra/space { Bounds }
import extra/space/bvh
import extra/space/shapes { Ray }
import ./allowance { Allowance }
import ./contacts { Facet, contact_distance, find_contacts }
import ./geometry { middle, touching_distance }
import ./hull { direction }
import ./hunt { Hunt }
import ./mesh { Mesh, Position }
import ./model { polygon }
import ./screen { Screen }
import ./sides { Side }
import ./slabs { Slab }
import ./sleeve { any_part_outside }
import ./triangles { cut_up, most_in_order, sides_of_triangle }

// A ray that meets an edge counts two faces for one, so a wrong count has to be seconded.
const ray_count = 2

// In a face with up to this many sides, each is compared with all the others.
const most_sides_unsorted = 16

// How many of a hunt's steps it takes to try an edge against a facet, to make a sleeve, and to tell
// how often a spot is wrapped.
const steps_to_pierce = 10
const steps_per_sleeve = 50
const steps_to_wrap = 200

// `shell` has its faces' outlines. Once one is blamed, the rest comes out of the allowance.
pub fn find_crossing_faces(
  mesh: Mesh,
  shell: [List<Side>],
  is_inward: Bool,
  allowance: Allowance,
) -> Hunt {
  var facets = List<Facet>(), slabs = Map<Size, Slab>(), hunt = Hunt(allowance)
  for outline in shell {
    (face, corners) = (outline[0].face, polygon(mesh, outline))
    if has_crossing_sides(corners) { hunt.blame([face]) }
    if corners.size > most_in_order and Slab.of(outline, corners) is some(slab) {
      slabs[face] = slab
    }

    for (a, b, c) in cut_up(corners) {
      points = [outline[a].from, outline[b].from, outline[c].from]
      facets.push(Facet(face, points, [corners[a], corners[b], corners[c]]))
    }
  }

  // Most shells have no facets that meet, and need no screen.
  var screen: Screen? = none
  is_met = find_contacts(
    facets,
    edit hunt,
    (one, other) => {
      slabs.get(one.face)?.only_borders(other) == true
        or slabs.get(other.face)?.only_borders(one) == true
    },
    (one, other) => {
      if screen is none { screen = screen_of(facets) }
      screen is some(made) and (made.pierces(one, other) or made.pierces(other, one))
    },
  )

  if hunt.is_cut_short or not is_met.has(true) { return hunt }
  tangle =
    Tangle(facets, is_met, if is_inward { -1 } else { 1 }, screen.take() else screen_of(facets))
  tangle.cut_where_they_meet(edit hunt)
  tangle.cut_further_on(edit hunt)
  hunt
}

fn screen_of(facets: [Facet]) -> Screen { Screen(facets.map(facet => facet.triangle())) }

// A shell that meets itself. `inside` is how often it should wrap what it holds.
type Tangle {
  facets: [Facet],
  is_met: [Bool],
  inside: Int,
  screen: Screen,
  facets_at: Map<Size, List<Int>>,
}

fn Tangle.new(facets: [Facet], is_met: [Bool], inside: Int, take screen: Screen) -> Tangle {
  var facets_at = Map<Size, List<Int>>()
  for i, facet in facets {
    for point in facet.points { facets_at.get_or_insert(point, []).push(i) }
  }

  Tangle { facets, is_met, inside, screen, facets_at }
}

fn Tangle.cut_where_they_meet(self, edit hunt: Hunt) {
  met = List.filled_by(@facets.size, i => i).filter(i => @is_met[i])
  var is_cut = List.filled(@facets.size, false)
  for one in met {
    for (from, to) in sides_of_triangle(@facets[one].triangle()) {
      near = @screen.indexes_on(from, to)
      if hunt.gives_up(steps_to_pierce * near.size) { return }
      for other in near {
        if not @is_met[other] or (is_cut[one] and is_cut[other]) { continue }
        if not @screen.is_pierced(other, from, to) { continue }
        (is_cut[one], is_cut[other]) = (true, true)
        hunt.blame([@facets[one].face, @facets[other].face])
      }
    }
  }

  for i in met {
    if not is_cut[i] and @borders_wrong_space(@facets[i], edit hunt) {
      hunt.blame([@facets[i].face])
    }
  }
}

// Small faces that cross at a shallow angle only get far enough apart beyond where they meet. So
// this follows each stretch that has gone through, and blames the facets at its border.
fn Tangle.cut_further_on(self, edit hunt: Hunt) {
  var is_reached: List<Bool> = copy @is_met
  for met, is_met in @is_met {
    if not is_met { continue }
    for first in @neighbors(met) {
      if is_reached[first] { continue }
      if hunt.gives_up(2 * steps_to_wrap) { return }
      if not @has_gone_through(@facets[first]) { continue }
      stretch = @spread_from(first, edit is_reached)
      if not stretch.any(i => @borders_wrong_space(@facets[i], edit hunt)) { continue }
      for point in Set.of(stretch.flat_map(i => @facets[i].points)) {
        hunt.blame(@facets_at[point].filter(i => @is_met[i]).map(i => @facets[i].face))
      }
    }
  }
}

fn Tangle.spread_from(self, first: Int, edit is_reached: List<Bool>) -> List<Int> {
  var stretch: List<Int> = [first], done = 0
  is_reached[first] = true
  while done < stretch.size {
    for next in @neighbors(stretch[done]) {
      if not replace(edit is_reached[next], true) { stretch.push(next) }
    }

    done += 1
  }

  stretch
}

// The facets that have a side of this one. Thousands may have one of its ends, as at a spire's tip.
fn Tangle.neighbors(self, facet: Int) -> List<Int> {
  [a, b, c] = @facets[facet].points
  [(a, b), (b, c), (c, a)].flat_map(((from, to)) => {
    (rare, other) = if @facets_at[from].size < @facets_at[to].size {
      (from, to)
    } else {
      (to, from)
    }

    @facets_at[rare].filter(i => @facets[i].points.has(other))
  })
}

// Nothing meets this facet, so its middle speaks for all of it.
fn Tangle.has_gone_through(self, facet: Facet) -> Bool {
  (a, b, c) = facet.triangle()
  step = facet.normal * contact_distance / 2.0
  @is_wrong(middle([a, b, c]) + step) or @is_wrong(middle([a, b, c]) - step)
}

// Whether a ball that's 2 mm across can rest on the facet in space that's wrongly wrapped. It's
// false once the hunt gives up.
fn Tangle.borders_wrong_space(self, facet: Facet, edit hunt: Hunt) -> Bool {
  (a, b, c) = facet.triangle()
  radius = touching_distance / 2.0
  [facet.normal, -facet.normal].any(side => {
    if hunt.gives_up(steps_per_sleeve) { return false }
    step = side * (radius + contact_distance)
    sleeves = @screen.sleeves_at((a + step, b + step, c + step), radius)
    if hunt.gives_up(steps_per_sleeve * sleeves.size) { return false }
    is_over = any_part_outside([a + step, b + step, c + step], sleeves, part => {
      hunt.gives_up(steps_to_wrap + sleeves.size) or @is_wrong(middle(part))
    })

    is_over and not hunt.is_cut_short
  })
}

fn Tangle.is_wrong(self, spot: Position) -> Bool {
  for i in 0..ray_count {
    ray = Ray.new(spot, direction(i, ray_count)) else panic("a mesh's places are finite")
    count = @screen.exits_less_entries(ray)
    if count == 0 or count == @inside { return false }
  }

  true
}

pub fn has_crossing_sides(corners: [Position]) -> Bool {
  count = corners.size
  var tree: bvh.Tree? = none, near = List.filled_by(count, i => i)
  if count > most_sides_unsorted {
    tree = bvh.new(near.map(i => Bounds.from_points([corners[i], corners[(i + 1) % count]])))
  }

  for i, from in corners {
    to = corners[(i + 1) % count]
    if tree is some(sides) {
      sides.query_box(Bounds.from_points([from, to]).expand(touching_distance), edit near)
    }

    if near.any(j => j > i + 1 and cross(from, to, corners[j], corners[(j + 1) % count])) {
      return true
    }
  }

  false
}

// Whether two sides meet, and each goes on past the other by more than touching.
fn cross(a: Position, b: Position, c: Position, d: Position) -> Bool {
  normal = (b - a).cross(d - c).normalize() else return false
  (c - a).dot(normal).abs() <= touching_distance
    and straddles(c - a, d - a, normal.cross(b - a))
    and straddles(a - c, b - c, normal.cross(d - c))
}

fn straddles(from: Position, to: Position, across: Position) -> Bool {
  (start, end, least) = (from.dot(across), to.dot(across), touching_distance * across.length())
  min(start, end) < -least and max(start, end) > least
}
