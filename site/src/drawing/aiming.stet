// Works out where to put a defect's pin, and where to stand to see what has been chosen.
import extra/space { Bounds }
import ../defects/defect { Defect }
import ../defects/selection { Highlight }
import ../rules/geometry { area_vector, middle, total_area }
import ../rules/mesh { Position }
import ./camera { Camera, Frame, Lens, most_zoom }
import ./painting { find_front_faces }
import ./scene { Panel, Scene }
import ./sightlines { Sightlines }
import ./vantage { find_vantage, perches }
import ./veils { veil_across }

// Something small is enlarged until it looks about this large, where the whole building is 1.
const least_radius = 0.22

// A wall that's seen straight on looks flat, so the camera stands this many radians to one side.
const sidestep = 0.5

// It's none for a defect that isn't drawn, such as a line that was left out. Only a hole's pin has
// more than one perch.
pub fn pin_place(found: Defect, shown: Scene, perch: Size = 0) -> Position? {
  if found.kind is :hole(_, _) {
    veil = veil_across(found, shown)
    return perches(veil, try spot_on(veil))[perch]
  }

  if found.sides.is_empty() { return spot_on(shown.panels[try found.faces.last()]) }
  halfways = found.sides.map(side => shown.segment(side)).map(((from, to)) => from.mix(to, 0.5))

  // The first view is from the southeast.
  halfways.max_by(halfway => (halfway.x / 2.0 - halfway.y).ordered_bits())
}

// The middle of a concave panel may be outside it, but that of one of its triangles can't be.
fn spot_on(panel: Panel) -> Position? {
  (a, b, c) = try panel.triangles.first()
  if panel.triangles.size <= 2 { middle(panel.corners) } else { middle([a, b, c]) }
}

// `is_reversed` says that the lit faces have their backs to the outside.
pub fn aim(from: Camera, shown: Scene, lit: Highlight, is_reversed: Bool) -> Camera {
  places = lit.sides.map(side => shown.place(side.face, side.from))
    + lit.points.map(point => shown.point(point))

  // A point that no face uses may be miles away, and going there would lose the building.
  if places.all(place => place.length() > 1.5) { return from }
  center = Bounds.from_points(places).center()
  outward = if is_reversed and shared_normal(shown, lit.faces) is some(normal) {
    -normal
  } else if lit.faces is [face] {
    shown.panels[face].normal
  } else {
    Position { ..center, z: 0.0 }.normalize_or_zero()
  }

  framing(facing(from, outward), places)
}

// The way that some faces point on the whole. It's none if they cancel out, as in a whole shell.
fn shared_normal(shown: Scene, faces: [Size]) -> Position? {
  polygons = faces.map(face => shown.panels[face].corners)
  var total = Position.zero()
  for polygon in polygons { total += area_vector(polygon) }
  if total.length() > 0.01 * total_area(polygons) { total.normalize() } else { none }
}

// Where to stand to see a hole, and which perch its pin shows on from there.
pub data Shot { camera: Camera, perch: Size = 0 }

// A rim doesn't say which of its sides is outdoors, or what stands in the way, so this looks.
pub fn aim_at_hole(
  from: Camera,
  frame: Frame,
  shown: Scene,
  hole: Defect,
  defects: [Defect],
) -> Shot {
  veil = veil_across(hole, shown)
  places = perches(veil, spot_on(veil) else panic("a rim has three corners or more"))

  // The side that's away from the building's middle is only the first to be tried. For a flat sheet
  // that's a tie, which goes to the upper side, or else the nearer.
  tie_break = Camera { yaw: from.yaw }.back() * 1.0e-6
  is_away = veil.normal.dot(Bounds.from_points(veil.corners).center() + tie_break) >= 0.0
  away = if is_away { veil.normal } else { -veil.normal }
  usual = [away, -away].map(side => framing(facing(from, side), veil.corners))

  found = find_vantage(Sightlines(shown, hole, defects), veil, places, usual, from)
    else return Shot {
      camera: if shows_any_of(veil, shown, from.lens(frame)) { from } else { usual[0] },
    }

  var camera = framing(found.view, veil.corners)
  if camera.zoom < found.least_zoom() {
    camera = closing_in(camera, places[found.perch], found.least_zoom())
  }

  Shot { camera, perch: found.perch }
}

fn shows_any_of(veil: Panel, shown: Scene, lens: Lens) -> Bool {
  front = find_front_faces(shown, lens)
  var shows = false
  for (a, b, c) in veil.triangles {
    // Each corner is drawn in by a pixel, since the rim of a covered hole may still be in view.
    inset = [a, b, c].map(corner => {
      lens.project(corner + (middle([a, b, c]) - corner).normalize_or_zero() / lens.scale)
    })

    front.each_in_front(inset[0], inset[1], inset[2], _ => { shows = true })
  }

  shows
}

fn facing(from: Camera, outward: Position) -> Camera {
  Camera {
    ..from,
    yaw: if outward.xy().length() > 0.3 {
      outward.x.atan2(-outward.y) + sidestep
    } else {
      from.yaw
    },
    pitch: if outward.z < -0.7 { -0.6 } else { 0.6 },
  }
}

fn framing(from: Camera, places: [Position]) -> Camera {
  bounds = Bounds.from_points(places)
  radius = bounds.size().length() / 2.0
  closing_in(from, bounds.center(), if radius > 0.0 { least_radius / radius } else { 1.5 })
}

// The nearer the camera goes, the more it leaves the building's middle for the thing's own.
fn closing_in(from: Camera, center: Position, wanted_zoom: F64) -> Camera {
  zoom = wanted_zoom.clamp(1.0, most_zoom)
  Camera { ..from, zoom, target: center * (1.0 - 1.0 / (zoom * zoom)) }
}
