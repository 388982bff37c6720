// Looks for a direction from which a hole can be seen.
import math { pi }
import ../rules/mesh { Position }
import ./camera { Camera, Frame }
import ./scene { Panel }
import ./sightlines { Approach, Sightlines }

// A pin needs about this much hatching on each side, where the whole building is 1.
const least_margin = 0.012

// These are shares of the margin that a hole has with nothing in its way.
const margin_shares = [1.0, 0.7, 0.5, 0.25, 0.12, 0.06, 0.03, 0.015]

// The degrees that are tried in each quarter turn. They crowd toward its ends, since an alley or a
// light well has to be looked along almost exactly.
const quarter_turn = [0, 1, 2, 4, 8, 15, 25, 35, 45, 55, 65, 75, 82, 86, 88, 89]

// Seen from the direction of `view`, the hole has `margin` of hatching on each side of its pin.
pub data Vantage { view: Camera, margin: F64 }

pub fn Vantage.least_zoom(self) -> F64 { least_margin / @margin }

// It only goes under the ground if that's one of the `usual` views, or if it has to.
pub fn find_vantage(
  lines: Sightlines,
  veil: Panel,
  pin: Position,
  usual: [Camera],
  current: Camera,
) -> Vantage? {
  others = views_round(veil, usual) + [current]
  widest = full_margin(veil)
  for approach in Approach.all {
    for is_below in [false, true] {
      rounds: List<List<Camera>> = [usual, others.filter(view => (view.pitch < 0.0) == is_below)]
      var cramped = List<Vantage>()
      for views in rounds {
        best = clearest(lines, pin, views, widest, approach) else continue
        if best.least_zoom() <= usual[0].zoom { return best }
        cramped.push(best)
      }

      if not cramped.is_empty() { return cramped.min_by(found => found.least_zoom()) }
    }
  }

  none
}

// The first of the views that give the widest margin.
fn clearest(
  lines: Sightlines,
  pin: Position,
  views: [Camera],
  widest: F64,
  approach: Approach,
) -> Vantage? {
  var best: Vantage? = none, margins = margin_shares.map(share => widest * share)
  for view in views {
    lens = view.lens(Frame { width: 1, height: 1 })
    if not lines.shows(pin, lens) { continue }
    step = margins.find_where(margin => lines.is_hatched_round(pin, margin, lens, approach)) else continue
    best = Vantage { view, margin: margins[step] }
    margins.truncate(step)
    if margins.is_empty() { break }
  }

  best
}

// It's an eighth of a square's side, or a quarter of a long strip's width.
fn full_margin(veil: Panel) -> F64 {
  area = veil.triangles.sum(((a, b, c)) => (b - a).cross(c - a).length() / 2.0)
  area / rim_steps(veil).sum(step => step.length()) / 2.0
}

fn rim_steps(veil: Panel) -> List<Position> {
  corners = veil.corners
  List.filled_by(corners.size, i => corners[(i + 1) % corners.size] - corners[i])
}

// Views from all round, with those that are most like the usual ones first. They're lined up with
// the rim, since the walls near it are likely to be.
fn views_round(veil: Panel, usual: [Camera]) -> List<Camera> {
  along = rim_steps(veil).max_by(step => step.xy().length()) else panic("a hole has a rim")
  var views = List<Camera>()
  for pitch in angles(-1, 1) + [pi / 2.0] {
    for yaw in angles(0, 4) { views.push(Camera { yaw: along.y.atan2(along.x) + yaw, pitch }) }
  }

  views.sorted_by(view => usual.map(other => (view.back() - other.back()).length()).min() else 0.0)
}

// The angles to try between two numbers of quarter turns, in radians.
fn angles(first: Int, last: Int) -> List<F64> {
  var all = List<F64>()
  for quarter in first..last {
    for degrees in quarter_turn { all.push(F64(90 * quarter + degrees) * pi / 180.0) }
  }

  all
}
