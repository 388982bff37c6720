// Works out where to put a defect's pin, and where to stand to see what has been chosen.
import extra/space { Bounds }
import ../defects/defect { Defect }
import ../defects/selection { Highlight }
import ../rules/geometry { area_vector, middle, total_area }
import ../rules/mesh { Position }
import ../wording/defect_words { family_of }
import ./camera { Camera, Frame, Lens, most_zoom }
import ./painting { find_front_faces }
import ./raster { Raster }
import ./scene { Panel, Scene }
import ./sightlines { Sightlines }
import ./strokes { stroke }
import ./subjects { Subject, perch_count, subjects_of, subjects_of_faces }
import ./vantage { find_vantage }

// Something small is enlarged until it looks about this large, where the whole building is 1.
const least_radius = 0.22

// A wall that's seen straight on looks flat, so the camera stands this many radians to one side.
const sidestep = 0.5

// The perches are numbered through each of the defect's subjects in turn. It's none for a defect
// that isn't drawn.
pub fn pin_place(found: Defect, shown: Scene, perch: Size = 0) -> Position? {
  subjects = subjects_of(found, shown)
  (try subjects.get(perch / perch_count)).perches(count: perch % perch_count + 1).last()?.place
}

// `is_reversed` says that the lit faces have their backs to the outside.
pub fn aim(from: Camera, shown: Scene, lit: Highlight, is_reversed: Bool = false) -> Camera {
  places = places_of(lit, shown)

  // A point that no face uses may be miles away, and going there would lose the building.
  if places.all(place => place.length() > 1.5) { return from }
  center = Bounds.from_points(places).center()
  outward = if is_reversed and shared_normal(shown, lit.faces) is some(normal) {
    -normal
  } else if lit.faces is [face] {
    shown.panels[face].normal
  } else {
    Position { ..center, z: 0.0 }.normalize_or_zero()
  }

  framing(facing(from, outward), places)
}

fn places_of(lit: Highlight, shown: Scene) -> List<Position> {
  lit.sides.map(side => shown.place(side.face, side.from))
    + lit.points.map(point => shown.point(point))
}

// The way that some faces point on the whole. It's none if they cancel out, as in a whole shell.
fn shared_normal(shown: Scene, faces: [Size]) -> Position? {
  polygons = faces.map(face => shown.panels[face].corners)
  var total = Position.zero()
  for polygon in polygons { total += area_vector(polygon) }
  if total.length() > 0.01 * total_area(polygons) { total.normalize() } else { none }
}

// Where to stand to see a defect, and which perch its pin shows on from there.
pub data Shot { camera: Camera, perch: Size = 0 }

// What's to be shown, the `places` that should be in the frame, and the views to try first.
data Target { subjects: List<Subject>, places: List<Position>, usual: List<Camera> }

// `lit` is what lights up for the defect.
pub fn aim_at_defect(
  from: Camera,
  frame: Frame,
  shown: Scene,
  found: Defect,
  lit: Highlight,
  defects: [Defect],
) -> Shot {
  subjects = subjects_of(found, shown)
  (usual, places) = if subjects is [:hatching(veil)] {
    (views_of_hole(from, veil), copy veil.corners)
  } else {
    (
      List.filled(1, aim(from, shown, lit, is_reversed: family_of(found.kind) == :facing)),
      places_of(lit, shown),
    )
  }

  others = defects.filter(other => other != found)
  find_shot(from, frame, shown, Target { subjects, places, usual }, others)
}

// A change is looked for by its faces, or as a hole if it leaves one open.
pub fn aim_at_change(
  from: Camera,
  frame: Frame,
  shown: Scene,
  lit: Highlight,
  defects: [Defect],
) -> Camera {
  if not lit.faces.is_empty() {
    target = Target {
      subjects: subjects_of_faces(lit.faces, shown),
      places: places_of(lit, shown),
      usual: [aim(from, shown, lit)],
    }

    return find_shot(from, frame, shown, target, defects).camera
  }

  hole = defects.first_where(found => found.kind is :hole(_) and found.points == lit.points)
    else return aim(from, shown, lit)
  aim_at_defect(from, frame, shown, hole, lit, defects).camera
}

// A target doesn't say which of its sides is outdoors, or what stands in the way, so this looks.
// `others` are the defects besides it.
fn find_shot(from: Camera, frame: Frame, shown: Scene, target: Target, others: [Defect]) -> Shot {
  for index, subject in target.subjects {
    (lines, perches) = (Sightlines(shown, subject, others), subject.perches())
    seen = find_vantage(lines, subject, perches, target.usual, from) else continue
    var camera = framing(seen.view, target.places)
    if camera.zoom < seen.least_zoom() {
      camera = closing_in(camera, perches[seen.perch].place, seen.least_zoom())
    }

    return Shot { camera, perch: index * perch_count + seen.perch }
  }

  is_glimpsed = target.subjects.any(subject => shows_any_of(subject, shown, from.lens(frame)))
  Shot { camera: if is_glimpsed { from } else { target.usual[0] } }
}

// The side that's away from the building's middle is only the first to be tried. For a flat sheet
// that's a tie, which goes to the upper side, or else the nearer.
fn views_of_hole(from: Camera, veil: Panel) -> List<Camera> {
  tie_break = Camera { yaw: from.yaw }.back() * 1.0e-6
  is_away = veil.normal.dot(Bounds.from_points(veil.corners).center() + tie_break) >= 0.0
  away = if is_away { veil.normal } else { -veil.normal }
  [away, -away].map(side => framing(facing(from, side), veil.corners))
}

fn shows_any_of(subject: Subject, shown: Scene, lens: Lens) -> Bool {
  front = find_front_faces(shown, lens)
  match subject {
    :hatching(panel) | :faces(panel) => shows_any_pixel(panel, lens, front)
    :edges(segments) => not stroke(segments, lens, front, with_hidden: false).visible.is_empty()
  }
}

fn shows_any_pixel(panel: Panel, lens: Lens, front: Raster) -> Bool {
  var shows = false
  for (a, b, c) in panel.triangles {
    // Each corner is drawn in by a pixel, since the rim of a covered hole may still be in view.
    inset = [a, b, c].map(corner => {
      lens.project(corner + (middle([a, b, c]) - corner).normalize_or_zero() / lens.scale)
    })

    front.each_in_front(inset[0], inset[1], inset[2], _ => { shows = true })
  }

  shows
}

fn facing(from: Camera, outward: Position) -> Camera {
  Camera {
    ..from,
    yaw: if outward.xy().length() > 0.3 {
      outward.x.atan2(-outward.y) + sidestep
    } else {
      from.yaw
    },
    pitch: if outward.z < -0.7 { -0.6 } else { 0.6 },
  }
}

fn framing(from: Camera, places: [Position]) -> Camera {
  bounds = Bounds.from_points(places)
  radius = bounds.size().length() / 2.0
  closing_in(from, bounds.center(), if radius > 0.0 { least_radius / radius } else { 1.5 })
}

// The nearer the camera goes, the more it leaves the building's middle for the thing's own.
fn closing_in(from: Camera, center: Position, wanted_zoom: F64) -> Camera {
  zoom = wanted_zoom.clamp(1.0, most_zoom)
  Camera { ..from, zoom, target: center * (1.0 - 1.0 / (zoom * zoom)) }
}
