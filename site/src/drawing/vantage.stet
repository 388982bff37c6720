// Looks for a direction from which a defect can be seen.
import math { pi }
import ../rules/mesh { Position }
import ./camera { Camera, Frame }
import ./sightlines { Approach, Sightlines }
import ./subjects { Perch, Subject, area_of, perch_count }

// A pin needs about this much of its subject on each side, where the whole building is 1. On a
// laptop, that's room for a whole stripe of hatching.
const least_margin = 0.02

// A panel that's smaller than this has no pixel to be found.
const least_area = 1.0e-12

// These are shares of the widest margin that's looked for.
const margin_shares = [1.0, 0.7, 0.5, 0.25, 0.12, 0.06, 0.03, 0.015]

// The degrees that are tried in each quarter turn. They crowd toward its ends, since an alley or a
// light well has to be looked along almost exactly.
const quarter_turn = [0, 1, 2, 4, 8, 15, 25, 35, 45, 55, 65, 75, 82, 86, 88, 89]

// The first few perches are tried from every direction.
const main_perch_count = 12

// Seen from the direction of `view`, the subject shows for `margin` on each side of `perch`.
pub data Vantage { view: Camera, perch: Size, margin: F64 }

pub fn Vantage.least_zoom(self) -> F64 { least_margin / @margin }

// One round of the search, which tries this many of the first perches from each of some views.
data Round { perches: Size, views: [Camera] }

// For a hole, it would sooner leave the `usual` views than move the pin. A pin on a seam may show
// while the rest is hidden, so there it takes the fullest view first. Zooming further in comes
// next, and then going under the ground, unless that's usual, as it is for a floor.
pub fn find_vantage(
  lines: Sightlines,
  subject: Subject,
  perches: [Perch],
  usual: [Camera],
  current: Camera,
) -> Vantage? {
  if subject is :hatching(panel) | :faces(panel) and panel.triangles.sum(area_of) < least_area {
    return none
  }

  all_round = views_round(subject, usual) + [current]
  likely = [current] + likely_views(subject)
  widest = full_margin(subject, usual[0].zoom)
  for approach in lines.approaches() {
    for is_below in [false, true] {
      many = all_round.filter(view => (view.pitch < 0.0) == is_below)
      few = usual + likely.filter(view => (view.pitch < 0.0) == is_below)
      at_home = Round { perches: 1, views: usual }
      from_all_round = Round { perches: 1, views: many }
      last_resort = Round { perches: main_perch_count, views: many }
      is_hole = subject is :hatching(_)
      moving_the_pin = Round {
        perches: perch_count,
        views: if is_hole { few } else { fullest_first(lines, perches, few, widest, approach) },
      }

      rounds = if is_hole {
        [at_home, from_all_round, moving_the_pin, last_resort]
      } else {
        [at_home, moving_the_pin, from_all_round, last_resort]
      }

      var cramped = List<Vantage>()
      for round in rounds {
        best =
          clearest(lines, perches[..round.perches], round.views, widest, approach) else continue
        if best.margin >= least_margin / usual[0].zoom { return best }
        cramped.push(best)
      }

      if not cramped.is_empty() { return cramped.max_by(found => found.margin) }
    }
  }

  none
}

// The first view and perch that give the widest margin.
fn clearest(
  lines: Sightlines,
  perches: [Perch],
  views: [Camera],
  widest: F64,
  approach: Approach,
) -> Vantage? {
  var best: Vantage? = none, wider = margin_shares.map(share => widest * share)
  for view in views {
    lens = view.lens(Frame { width: 1, height: 1 })
    for index, perch in perches {
      if not lines.shows(perch.place, lens, approach) { continue }
      step = wider.find_where(margin => lines.has_room(perch, margin, lens, approach)) else continue
      best = Vantage { view, perch: index, margin: wider[step] }
      if step == 0 { return best }
      wider.truncate(step)
    }
  }

  best
}

// Perches that are seen in one place count once, so a wall that's seen edge on comes late.
fn fullest_first(
  lines: Sightlines,
  perches: [Perch],
  views: [Camera],
  margin: F64,
  approach: Approach,
) -> List<Camera> {
  counts = views.map(view => {
    lens = view.lens(Frame { width: 1, height: 1 })
    seen = perches.filter(perch => lines.shows(perch.place, lens, approach))
    Set.of(seen.map(perch => {
      [lens.right, lens.up].map(
        axis => (perch.place.dot(axis) / margin / 2.0).floor().to_int_clamped()
      )
    })).size
  })

  List
    .filled_by(views.size, i => i)
    .filter(i => counts[i] > 0)
    .sorted_by(i => -counts[i])
    .map(i => views[i])
}

// For a hole it's an eighth of a square's side, or a quarter of a long strip's width. Anything else
// only needs enough to be seen at the usual zoom.
fn full_margin(subject: Subject, zoom: F64) -> F64 {
  :hatching(veil) = subject else return least_margin / zoom
  veil.triangles.sum(area_of) / veil.outline().sum(((from, to)) => (to - from).length()) / 2.0
}

// A hole is best seen straight on. Other subjects face many ways, so they get a view every 45°.
fn likely_views(subject: Subject) -> List<Camera> {
  if subject is :hatching(veil) { return [view_from(veil.normal), view_from(-veil.normal)] }
  yaw = bearing_of(subject)
  List.filled_by(24, i => Camera { yaw: yaw + F64(i) * pi / 4.0, pitch: F64(1 - i / 8) * pi / 4.0 })
    + [Camera { yaw, pitch: pi / 2.0 }, Camera { yaw, pitch: -pi / 2.0 }]
}

// Views are lined up with the subject's longest edge, since the walls near it are likely to be.
fn bearing_of(subject: Subject) -> F64 {
  (from, to) = subject.outline().max_by(((start, end)) => (end - start).xy().length())
    else panic("a subject has an edge")
  (to.y - from.y).atan2(to.x - from.x)
}

// The pitch is rounded, so that a wall that leans by a hair isn't taken to face the ground.
fn view_from(side: Position) -> Camera {
  Camera { yaw: side.x.atan2(-side.y), pitch: side.z.atan2(side.xy().length()).round_to(2) }
}

// Views from all round, with those that are most like the usual ones first.
fn views_round(subject: Subject, usual: [Camera]) -> List<Camera> {
  bearing = bearing_of(subject)
  var views = List<Camera>()
  for pitch in angles(-1, 1) + [pi / 2.0] {
    for yaw in angles(0, 4) { views.push(Camera { yaw: bearing + yaw, pitch }) }
  }

  views.sorted_by(view => usual.map(other => (view.back() - other.back()).length()).min() else 0.0)
}

// The angles to try between two numbers of quarter turns, in radians.
fn angles(first: Int, last: Int) -> List<F64> {
  var all = List<F64>()
  for quarter in first..last {
    for degrees in quarter_turn { all.push(F64(90 * quarter + degrees) * pi / 180.0) }
  }

  all
}
