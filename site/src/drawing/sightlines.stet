// Tells what can be seen of a hole by casting rays, which is far quicker than painting each view.
import extra/space/shapes { Ray }
import ../defects/defect { Defect }
import ../rules/mesh { Position }
import ../rules/screen { Screen }
import ../rules/triangles { Triangle, triangulate }
import ./camera { Lens }
import ./scene { Scene }
import ./veils { veil_across }

// Surfaces that are closer together than this are in the same place.
const tie = 1.0e-6

// Going this far from anywhere in the scene leads out of it.
const standoff = 3.0

// A look `from_outside` goes in through the hole, and through no other gap before that. That
// doesn't depend on which way any face points. A look from `anywhere` only has to reach the
// hatching.
pub type Approach = from_outside | anywhere

// `veil` hangs across the hole, and `lids` close the other gaps.
pub type Sightlines { veil: Screen, lids: Screen, faces: Screen }

pub fn Sightlines.new(shown: Scene, hole: Defect, defects: [Defect]) -> Sightlines {
  gaps = defects.filter(found => found.kind is :hole(_, _) | :flap(_) and found != hole)
  Sightlines {
    veil: Screen(veil_across(hole, shown).triangles),
    lids: Screen(gaps.flat_map(gap => lid(shown, gap))),
    faces: Screen(shown.panels.flat_map(panel => panel.triangles)),
  }
}

// A free edge may be most of a rim, as when a room that shares a wall has no floor.
fn lid(shown: Scene, gap: Defect) -> List<Triangle> {
  if gap.kind is :hole(_, _) { return veil_across(gap, shown).triangles }
  var corners = gap.sides.map(side => shown.place(side.face, side.from))
  if gap.sides.last() is some(last) { corners.push(shown.place(last.face, last.to)) }
  triangulate(corners, meters: shown.meters)
}

// Whether no face is in front of a place.
pub fn Sightlines.shows(self, place: Position, lens: Lens) -> Bool {
  not @faces.blocks(ray_from(place + lens.back * tie, lens.back))
}

// Whether there's hatching to be seen at this distance above, below and to each side of a place.
pub fn Sightlines.is_hatched_round(
  self,
  place: Position,
  distance: F64,
  lens: Lens,
  approach: Approach,
) -> Bool {
  [lens.up, -lens.up, lens.right, -lens.right].all(aside => {
    ray = ray_from(place + aside * distance + lens.back * standoff, -lens.back)
    match approach {
      :anywhere => @veil.distance(ray) < @faces.distance(ray) + tie

      // A ray that crosses a bent veil twice has come out again.
      :from_outside => {
        @veil.crossings(ray, min(@faces.distance(ray), @lids.distance(ray)) - tie).size % 2 == 1
      }
    }
  })
}

fn ray_from(origin: Position, direction: Position) -> Ray {
  Ray.new(origin, direction) else panic("a scene's places are finite")
}
