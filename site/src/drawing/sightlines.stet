// Tells what can be seen of a defect by casting rays, which is far quicker than painting each view.
import extra/space/shapes { Ray }
import ../defects/defect { Defect }
import ../rules/mesh { Position }
import ../rules/screen { Screen }
import ../rules/triangles { Triangle, triangulate }
import ./camera { Lens }
import ./scene { Scene }
import ./subjects { Perch, Subject }
import ./veils { veil_across }

// Surfaces that are closer together than this are in the same place.
const tie = 1.0e-6

// Going this far from anywhere in the scene leads out of it.
const standoff = 3.0

// A pin is faded if what's beside it comes forward more steeply than this. See
// Raster.shows.
const steepest_beside_pin = 1.4

// A look `from_outside` passes through no other gap on its way, and goes in through a hole. That
// doesn't depend on which way any face points. A look from `anywhere` only has to reach the
// subject.
pub type Approach = from_outside | anywhere

// `marked` has the subject's own triangles, and `lids` close the other gaps.
pub type Sightlines { subject: read Subject, marked: Screen, lids: Screen, faces: Screen }

pub fn Sightlines.new(shown: Scene, subject: read Subject, others: [Defect]) -> Sightlines {
  gaps = others.filter(found => found.kind is :hole(_) | :flap(_))
  Sightlines {
    subject,
    marked: Screen(if subject is :hatching(panel) | :faces(panel) { panel.triangles } else { [] }),
    lids: Screen(gaps.flat_map(gap => lid(shown, gap))),
    faces: Screen(shown.panels.flat_map(panel => panel.triangles)),
  }
}

// The two only differ where there's a gap to look through.
pub fn Sightlines.approaches(self) -> List<Approach> {
  if @subject is :hatching(_) or not @lids.triangles.is_empty() {
    Approach.all
  } else {
    [:anywhere]
  }
}

// A free edge may be most of a rim, as when a room that shares a wall has no floor.
fn lid(shown: Scene, gap: Defect) -> List<Triangle> {
  if gap.kind is :hole(hole) { return veil_across(hole, shown).triangles }
  var corners = gap.sides.map(side => shown.place(side.face, side.from))
  if gap.sides.last() is some(last) { corners.push(shown.place(last.face, last.to)) }
  triangulate(corners, meters: shown.meters)
}

// Whether nothing is in front of a place on the subject.
pub fn Sightlines.shows(self, place: Position, lens: Lens, approach: Approach) -> Bool {
  ray = ray_from(place + lens.back * tie, lens.back)
  minds_lids = approach is :from_outside and @subject is not :hatching(_)
  not @faces.blocks(ray) and not (minds_lids and @lids.blocks(ray))
}

// Whether the subject can be seen for this distance round a perch.
pub fn Sightlines.has_room(
  self,
  perch: Perch,
  distance: F64,
  lens: Lens,
  approach: Approach,
) -> Bool {
  match @subject {
    :hatching(_) =>
      @is_marked_round(perch.place, distance, lens, goes_in: approach is :from_outside)
    :faces(_) => @is_marked_round(perch.place, distance, lens)
      and @has_open_corner(perch.place, distance, lens)
    :edges(_) =>
      @shows_stretch(perch, distance, lens) and @has_open_corner(perch.place, distance, lens)
  }
}

// Whether the subject is in front at this distance above, below and to each side of a place.
fn Sightlines.is_marked_round(
  self,
  place: Position,
  distance: F64,
  lens: Lens,
  goes_in: Bool = false,
) -> Bool {
  [lens.up, -lens.up, lens.right, -lens.right].all(aside => {
    ray = ray_from(place + aside * distance + lens.back * standoff, -lens.back)
    if not goes_in { return @marked.distance(ray) < @faces.distance(ray) + tie }

    // A ray that crosses a bent veil twice has come out again.
    @marked.crossings(ray, min(@faces.distance(ray), @lids.distance(ray)) - tie).size % 2 == 1
  })
}

// A short edge may be one of a row, so it passes unless it's seen end on. The line is lifted a
// little, since that row may go round a curve.
fn Sightlines.shows_stretch(self, perch: Perch, distance: F64, lens: Lens) -> Bool {
  if perch.along == Position.zero() { return true }
  length = distance / perch.along.cross(lens.back).length()
  length <= max(perch.to_end, 2.0 * distance) and [-length, length].all(step => {
    @shows(perch.place + perch.along * step + lens.back * distance, lens, :anywhere)
  })
}

// A pin may stand in a nook, so it's enough if one of the four squares that meet at a place is
// open. It has to be open close in too, since that's where the pixels under the pin are.
fn Sightlines.has_open_corner(self, place: Position, distance: F64, lens: Lens) -> Bool {
  [(1.0, 1.0), (1.0, -1.0), (-1.0, 1.0), (-1.0, -1.0)].any(((x, y)) => {
    (across, up) = (lens.right * x, lens.up * y)
    [distance, distance / 4.0, distance / 32.0].all(reach => {
      [across, up, across + up].all(aside => {
        @shows(place + (aside + lens.back * steepest_beside_pin) * reach, lens, :anywhere)
      })
    })
  })
}

fn ray_from(origin: Position, direction: Position) -> Ray {
  Ray.new(origin, direction) else panic("a scene's places are finite")
}
