// Works out where to put a defect's pin, and where to stand to see what has been chosen.
import extra/space { Bounds }
import ../defects/defect { Defect }
import ../defects/selection { Highlight }
import ../rules/geometry { middle }
import ../rules/mesh { Position }
import ./camera { Camera, most_zoom }
import ./scene { Panel, Scene }

// Something small is enlarged until it looks about this large, where the whole building is 1.
const least_radius = 0.22

// A wall that's seen straight on looks flat, so the camera stands this many radians to one side.
const sidestep = 0.5

// It's none for a defect that isn't drawn, such as a line that was left out.
pub fn pin_place(found: Defect, shown: Scene) -> Position? {
  if found.kind is :hole(_, _) { return spot_on(shown.panel(found.sides)) }
  if found.sides.is_empty() { return spot_on(shown.panels[try found.faces.last()]) }
  halfways = found.sides.map(side => shown.segment(side)).map(((from, to)) => from.mix(to, 0.5))

  // The first view is from the southeast.
  halfways.max_by(halfway => (halfway.x / 2.0 - halfway.y).ordered_bits())
}

// The middle of a concave panel may be outside it, but that of one of its triangles can't be.
fn spot_on(panel: Panel) -> Position? {
  (a, b, c) = try panel.triangles.first()
  if panel.corners.size <= 4 { middle(panel.corners) } else { middle([a, b, c]) }
}

// `is_reversed` says that the lit faces have their backs to the outside.
pub fn aim(from: Camera, shown: Scene, lit: Highlight, is_reversed: Bool) -> Camera {
  places = lit.sides.map(side => shown.place(side.face, side.from))
    + lit.points.map(point => shown.point(point))

  // A point that no face uses may be miles away, and going there would lose the building.
  if places.all(place => place.length() > 1.5) { return from }
  bounds = Bounds.from_points(places)
  radius = bounds.size().length() / 2.0
  zoom = if radius > 0.0 { (least_radius / radius).clamp(1.0, most_zoom) } else { 1.5 }

  // The nearer the camera goes, the more it leaves the building's middle for the thing's own.
  target = bounds.center() * (1.0 - 1.0 / (zoom * zoom))
  outward = outward_direction(shown, lit, is_reversed, bounds.center())
  Camera {
    yaw: if outward.xy().length() > 0.3 {
      outward.x.atan2(-outward.y) + sidestep
    } else {
      from.yaw
    },
    pitch: if outward.z < -0.7 { -0.6 } else { 0.6 },
    zoom,
    target,
  }
}

fn outward_direction(
  shown: Scene,
  lit: Highlight,
  is_reversed: Bool,
  center: Position,
) -> Position {
  if lit.faces is [face] {
    return shown.panels[face].normal * (if is_reversed { -1.0 } else { 1.0 })
  }

  if lit.is_rim {
    normal = shown.panel(lit.sides).normal
    return normal * normal.dot(center).sign()
  }

  Position { ..center, z: 0.0 }.normalize_or_zero()
}
