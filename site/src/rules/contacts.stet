// Finds the triangles of a shell that meet another anywhere but at the points that they share. Most
// shells have none, and then can't cut through themselves.
import extra/space { Bounds }
import ./hunt { Hunt }
import ./mesh { Position }
import ./sleeve { Sleeve }
import ./triangles { Triangle, normal_of }

// Triangles that are nearer than this meet.
pub const contact_distance = 1.0e-6

// In a group of up to this many, each is compared with all the others.
const most_unsplit = 48

// How many of a group are looked at, to guess how well a plane would split it.
const sample_count = 16

// How many of a hunt's steps it takes to sort one facet into a group, or to try two that are close.
const steps_to_split = 5
const steps_to_try = 10

// It's slow to tell that two facets cut, and this many are enough to show where a tangle is.
const most_blamed_at_once = 200

// One of a face's triangles. `points` are the mesh's indexes for its corners.
pub type Facet {
  pub readonly face: Size,
  pub readonly points: [Size; 3],
  pub readonly corners: [Position; 3],
  pub readonly normal: Position,
  bounds: Bounds<F64>,
}

pub fn Facet.new(face: Size, points: [Size; 3], corners: [Position; 3]) -> Facet {
  normal = normal_of((corners[0], corners[1], corners[2]))
  Facet {
    face,
    points,
    corners,
    normal,
    bounds: Bounds.from_points(corners).expand(contact_distance),
  }
}

pub fn Facet.triangle(self) -> Triangle { (@corners[0], @corners[1], @corners[2]) }

// Returns whether each facet meets another, leaving out the pairs that `is_harmless` vouches for.
// They're split into groups by their own planes and edges, since a tree of boxes couldn't part the
// long, thin triangles of a spire. Two that meet are blamed at once if they `plainly_cut`, so that
// the hunt can give up.
pub fn find_contacts(
  facets: [Facet],
  edit hunt: Hunt,
  is_harmless: fn(Facet, Facet) -> Bool,
  plainly_cut: fn(Int, Int) -> Bool,
) -> List<Bool> {
  var is_met = List.filled(facets.size, false)
  var pending: List<List<Int>> = [List.filled_by(facets.size, i => i)]
  while pending.pop() is some(group) {
    if hunt.gives_up(steps_to_split * group.size) { break }
    if split(facets, group) is some((front, back)) {
      pending.extend([front, back])
      continue
    }

    for i, one in group {
      if hunt.gives_up(i) { break }
      for other in group[..i] {
        (a, b) = (facets[one], facets[other])
        if (is_met[one] and is_met[other]) or not a.bounds.intersects(b.bounds) { continue }
        if hunt.gives_up(steps_to_try) or is_harmless(a, b) or not a.meets(b) { continue }
        (is_met[one], is_met[other]) = (true, true)
        if hunt.faces.size < most_blamed_at_once and plainly_cut(one, other) {
          hunt.blame([a.face, b.face])
        }
      }
    }
  }

  is_met
}

// A plane, which may go through one of the mesh's points. That's its `pivot`.
data Divider { pivot: Size?, origin: Position, normal: Position }

// A plane that stands upright on each of the facet's sides, and one that lies just behind it.
fn Facet.dividers(self) -> List<Divider> {
  behind = @corners[0] - @normal * 10.0 * contact_distance
  List.filled_by(3, i => Divider { pivot: @points[i], origin: @corners[i], normal: @outward(i) })
    + [Divider { pivot: none, origin: behind, normal: @normal }]
}

fn Facet.outward(self, side: Int) -> Position {
  (@corners[(side + 1) % 3] - @corners[side]).cross(@normal).normalize_or_zero()
}

// Whether a facet reaches the plane's front, and its back. The pivot doesn't count, since two
// facets that have only that in common don't meet.
fn Divider.sides_of(self, facet: Facet) -> (Bool, Bool) {
  var is_front = false, is_back = false
  for i, corner in facet.corners {
    if facet.points[i] == @pivot { continue }
    height = (corner - @origin).dot(@normal)
    if height >= -contact_distance { is_front = true }
    if height <= contact_distance { is_back = true }
  }

  (is_front, is_back)
}

// It's none if there wouldn't be fewer pairs to compare.
fn split(facets: [Facet], group: [Int]) -> (List<Int>, List<Int>)? {
  if group.size <= most_unsplit { return none }
  samples = spread_over(group, sample_count)
  tried = spread_over(group, min(2 + group.size / most_unsplit, sample_count))
  best = try tried.flat_map(i => facets[i].dividers()).min_by(divider => {
    var front = 0, back = 0
    for i in samples {
      (is_front, is_back) = divider.sides_of(facets[i])
      if is_front { front += 1 }
      if is_back { back += 1 }
    }

    front * front + back * back
  })

  var front = List<Int>(), back = List<Int>()
  for i in group {
    (is_front, is_back) = best.sides_of(facets[i])
    if is_front { front.push(i) }
    if is_back { back.push(i) }
  }

  if front.size.pow(2) + back.size.pow(2) < group.size.pow(2) { (front, back) } else { none }
}

// The steps are by the golden ratio, so that they don't keep time with a pattern in the file.
fn spread_over(group: [Int], count: Int) -> List<Int> {
  List.filled_by(
    count,
    i => group[((F64(i) + 0.8) * 0.618034 * F64(group.size)).to_int_clamped() % group.size],
  )
}

fn Facet.meets(self, other: Facet) -> Bool {
  match @points.count(point => other.points.has(point)) {
    0 | 1 =>
      not (@keeps_off(other) or other.keeps_off(self)) and (@pokes(other) or other.pokes(self))

    // Neighbors run along their edge in opposite ways, and aren't folded flat on each other.
    2 => not (@runs_against(other) and @keeps_off(other))
    else => true
  }
}

fn Facet.runs_against(self, other: Facet) -> Bool {
  [0, 1, 2].any(
    i => other.points.find(@points[i]) is some(at)
      and other.points[(at + 2) % 3] == @points[(i + 1) % 3]
  )
}

// Whether the other lies off this one's plane or beyond one of its sides, but for shared points.
fn Facet.keeps_off(self, other: Facet) -> Bool {
  if @has_beyond(other, @corners[0], @normal) or @has_beyond(other, @corners[0], -@normal) {
    return true
  }

  [0, 1, 2].any(side => {
    not other.points.has(@points[(side + 2) % 3])
      and @has_beyond(other, @corners[side], @outward(side))
  })
}

fn Facet.has_beyond(self, other: Facet, origin: Position, normal: Position) -> Bool {
  for i, corner in other.corners {
    if (corner - origin).dot(normal) <= contact_distance and not @points.has(other.points[i]) {
      return false
    }
  }

  true
}

// Whether a side that has no shared point meets the other.
fn Facet.pokes(self, other: Facet) -> Bool {
  sleeve = Sleeve(other.triangle(), contact_distance)
  [(0, 1), (1, 2), (2, 0)].any(((from, to)) => {
    not other.points.has(@points[from])
      and not other.points.has(@points[to])
      and sleeve.meets(@corners[from], @corners[to])
  })
}
