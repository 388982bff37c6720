// Looks for a direction from which a hole can be seen.
import math { pi }
import ../rules/geometry { area_vector }
import ../rules/mesh { Position }
import ../rules/triangles { Triangle }
import ./camera { Camera, Frame }
import ./scene { Panel }
import ./sightlines { Approach, Sightlines }

// A pin needs about this much hatching on each side, where the whole building is 1. On a laptop,
// that's room for a whole stripe.
const least_margin = 0.02

// A hole that's smaller than this has no hatching to be found.
const least_area = 1.0e-12

// These are shares of the margin that a hole has with nothing in its way.
const margin_shares = [1.0, 0.7, 0.5, 0.25, 0.12, 0.06, 0.03, 0.015]

// The degrees that are tried in each quarter turn. They crowd toward its ends, since an alley or a
// light well has to be looked along almost exactly.
const quarter_turn = [0, 1, 2, 4, 8, 15, 25, 35, 45, 55, 65, 75, 82, 86, 88, 89]

// A pin has this many places to stand, of which the first few are tried from every direction.
const perch_count = 256
const main_perch_count = 12

// Where a hole's pin stands is its `perch`, which is an index into these. The first is its `home`,
// and the others are for when that's covered, as by a porch. Any run of them is spread evenly.
pub fn perches(veil: Panel, home: Position) -> List<Position> {
  var total = 0.0, ends = List<F64>()
  for triangle in veil.triangles {
    total += area_of(triangle)
    ends.push(total)
  }

  var places: List<Position> = [home]
  for i in 1..perch_count {
    // These are the steps of Roberts's R3 sequence, which leaves no clumps.
    (share, u, v) = (wrapped(i, 0.8191725), wrapped(i, 0.6710436), wrapped(i, 0.5497005))
    (a, b, c) = veil.triangles[ends.partition_point(end => end < share * total)]
    places.push(a.mix(b.mix(c, v), u.sqrt()))
  }

  places
}

fn wrapped(count: Int, step: F64) -> F64 { (F64(count) * step).floor_mod(1.0) }

fn area_of(triangle: Triangle) -> F64 { area_vector([triangle.0, triangle.1, triangle.2]).length() }

// Seen from the direction of `view`, the hole has `margin` of hatching on each side of `perch`.
pub data Vantage { view: Camera, perch: Size, margin: F64 }

pub fn Vantage.least_zoom(self) -> F64 { least_margin / @margin }

// It would sooner leave the `usual` views than move the pin, and sooner do that than zoom further
// in. Going under the ground comes after those, unless it's usual, as it is for a floor.
pub fn find_vantage(
  lines: Sightlines,
  veil: Panel,
  places: [Position],
  usual: [Camera],
  current: Camera,
) -> Vantage? {
  if veil.triangles.sum(area_of) < least_area { return none }
  all_round = views_round(veil, usual) + [current]
  likely = [current, view_from(veil.normal), view_from(-veil.normal)]
  widest = full_margin(veil)
  for approach in Approach.all {
    for is_below in [false, true] {
      many = all_round.filter(view => (view.pitch < 0.0) == is_below)
      few = usual + likely.filter(view => (view.pitch < 0.0) == is_below)
      rounds: List<(Size, List<Camera>)> = [
        (1, copy usual),
        (1, many),
        (perch_count, few),
        (main_perch_count, many),
      ]

      var cramped = List<Vantage>()
      for (count, views) in rounds {
        best = clearest(lines, places[..count], views, widest, approach) else continue
        if best.least_zoom() <= usual[0].zoom { return best }
        cramped.push(best)
      }

      if not cramped.is_empty() { return cramped.max_by(found => found.margin) }
    }
  }

  none
}

// The first view and place that give the widest margin.
fn clearest(
  lines: Sightlines,
  places: [Position],
  views: [Camera],
  widest: F64,
  approach: Approach,
) -> Vantage? {
  var best: Vantage? = none, wider = margin_shares.map(share => widest * share)
  for view in views {
    lens = view.lens(Frame { width: 1, height: 1 })
    for perch, place in places {
      if not lines.shows(place, lens) { continue }
      step = wider.find_where(margin => lines.is_hatched_round(place, margin, lens, approach))
        else continue
      best = Vantage { view, perch, margin: wider[step] }
      if step == 0 { return best }
      wider.truncate(step)
    }
  }

  best
}

// It's an eighth of a square's side, or a quarter of a long strip's width.
fn full_margin(veil: Panel) -> F64 {
  veil.triangles.sum(area_of) / rim_steps(veil).sum(step => step.length()) / 2.0
}

fn rim_steps(veil: Panel) -> List<Position> {
  corners = veil.corners
  List.filled_by(corners.size, i => corners[(i + 1) % corners.size] - corners[i])
}

// The pitch is rounded, so that a wall that leans by a hair isn't taken to face the ground.
fn view_from(side: Position) -> Camera {
  Camera { yaw: side.x.atan2(-side.y), pitch: side.z.atan2(side.xy().length()).round_to(2) }
}

// Views from all round, with those that are most like the usual ones first. They're lined up with
// the rim, since the walls near it are likely to be.
fn views_round(veil: Panel, usual: [Camera]) -> List<Camera> {
  along = rim_steps(veil).max_by(step => step.xy().length()) else panic("a hole has a rim")
  var views = List<Camera>()
  for pitch in angles(-1, 1) + [pi / 2.0] {
    for yaw in angles(0, 4) {
      views.push(Camera { yaw: along.y.atan2(along.x) + yaw, pitch })
    }
  }

  views.sorted_by(view => usual.map(other => (view.back() - other.back()).length()).min() else 0.0)
}

// The angles to try between two numbers of quarter turns, in radians.
fn angles(first: Int, last: Int) -> List<F64> {
  var all = List<F64>()
  for quarter in first..last {
    for degrees in quarter_turn { all.push(F64(90 * quarter + degrees) * pi / 180.0) }
  }

  all
}
