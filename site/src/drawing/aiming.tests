import ../defects/report { Report }
import ../defects/selection { highlight_of }
import ../rules/mesh { Mesh }
import ../samples/samples { Sample }
import ../testing/meshes {
  add_box, add_face, add_point, at, block, box, courtyard_block, detached, flipped, floorless_block,
  moved, without,
}
import ./camera { Frame }
import ./finishes { choose_finishes, hang_veils }
import ./painting { find_front_faces, paint }
import ./scene { UpAxis }
import ./strokes { stroke }

// It's smaller than a phone's, so anything that shows here has pixels to spare.
const frame = Frame { width: 240, height: 240 }

// What's drawn of a hole. `hatched` counts the pixels that its hatching changes.
data Picture { camera: Camera, has_clear_pin: Bool, hatched: Int }

fn Picture.shows_hole(self) -> Bool { @has_clear_pin and @hatched >= 10 }

fn pick(
  mesh: Mesh,
  index: Size = 0,
  from: Camera = Camera {},
  up: UpAxis = :z,
  reach: F64 = 0.001,
) -> Picture {
  findings = Report.as_written(mesh, reach)
  shown = Scene(mesh, findings.model, up: up)
  draw(shown, findings.defects[index], shoot(mesh, findings, shown, index, from))
}

fn shoot(mesh: Mesh, findings: Report, shown: Scene, index: Size, from: Camera) -> Shot {
  lit = highlight_of(:defect(index), mesh, findings, [])
  aim_at_defect(from, frame, shown, findings.defects[index], lit, findings.defects)
}

fn draw(shown: Scene, hole: Defect, shot: Shot) -> Picture {
  if hole.kind is not :hole(_) { panic("that defect isn't a hole") }
  lens = shot.camera.lens(frame)
  front = find_front_faces(shown, lens)
  foot = lens.project(pin_place(hole, shown, perch: shot.perch) else panic("the hole has no pin"))
  is_in_frame = 0.0 < foot.x < F64(frame.width) and 0.0 < foot.y < F64(frame.height)

  finishes = choose_finishes(shown, [])
  bare = paint(shown, lens, front, finishes, [])
  veiled = paint(shown, lens, front, finishes, hang_veils(shown, [hole]))
  var hatched = 0
  for red in 0..bare.size by 4 {
    if veiled[red] != bare[red] { hatched += 1 }
  }

  Picture { camera: shot.camera, has_clear_pin: is_in_frame and front.shows(foot), hatched }
}

// Face 2 is its floor, face 3 is the end wall of its low annex, and face 4 is the annex's roof.
fn house() -> Mesh {
  lying = block([(0, 0), (20, 0), (20, 3), (10, 3), (10, 12), (0, 12)], 8)
  moved(lying, place => at(place.x, 8.0 - place.z, place.y))
}

test "a low annex's missing roof is shown from above, even with a reversed wall on its rim" {
  seen = pick(without(each(house(), flipped(house(), [3])), [4]))
  expect seen.shows_hole() and seen.camera.pitch > 0.0
}

test "a low annex's missing roof is shown from above with Y up" {
  seen = pick(moved(without(house(), [4]), place => at(place.x, place.z, -place.y)), up: :y)
  expect seen.shows_hole() and seen.camera.pitch > 0.0
}

test "a missing floor is shown from below" {
  seen = pick(without(house(), [2]))
  expect seen.shows_hole() and seen.camera.pitch < 0.0
}

test "a courtyard block's missing floor is shown from below, with its pin on the hatching" {
  mesh = floorless_block()
  seen = pick(mesh)
  expect seen.shows_hole() and seen.camera.pitch < 0.0

  // The scene's middle is at (15, 12).
  findings = Report.as_written(mesh, 0.001)
  shown = Scene(mesh, findings.model)
  pin = (pin_place(findings.defects[0], shown) else panic("the hole has no pin")) * shown.meters
  expect not (-7.0 <= pin.x <= 5.0 and -4.0 <= pin.y <= 8.0)
}

test "each inner wall that's missing from an L-shaped block is shown" {
  mesh = block([(0, 0), (20, 0), (20, 6), (6, 6), (6, 20), (0, 20)], 6)
  expect pick(without(mesh, [each(4, 5)])).shows_hole()
}

test "each face that's missing from a U-shaped block is shown" {
  mesh = block([(0, 0), (30, 0), (30, 20), (22, 20), (22, 8), (8, 8), (8, 20), (0, 20)], 6)
  expect pick(without(mesh, [each(0..10)])).shows_hole()
}

test "each face that's left out of the chapel's nave is shown, though a porch or the tower abuts it" {
  whole = Sample.chapel.open().mesh
  mesh = without(whole, [each(0..23)])
  for index, found in Report.as_written(mesh, 0.001).defects {
    if found.kind is :hole(_) { expect pick(mesh, index: index).shows_hole() }
  }
}

// The box lacks its south wall, and a shed of this height stands against the gap.
fn box_behind_shed(height: F64) -> Mesh {
  var mesh = without(box(), [2])
  add_box(edit mesh, at(-1, -2, -1), at(4, 2, 1.0 + height))
  mesh
}

test "a hole whose middle is covered has its pin on the part that's open" {
  seen = pick(box_behind_shed(each(3.0, 4.8)), from: Camera { yaw: 3.0 })
  expect seen.shows_hole() and seen.camera.back().y < 0.0 and seen.camera.pitch >= 0.0
}

test "a slit is enlarged until its hatching shows" {
  seen = pick(without(block([(0, 0), (20, 0), (20, 9), (0, 9)], 0.02), [2]))
  expect seen.shows_hole() and seen.hatched > 1000
}

// The roof and the south wall each have their own point, 1 cm apart along their edge.
fn box_with_no_width_hole() -> Mesh {
  var mesh = box()
  for x in [1.0, 1.01] { add_point(edit mesh, at(x, 0, 5)) }
  mesh.faces[1].corners = [4, 8, 5, 6, 7]
  mesh.faces[2].corners = [0, 1, 5, 9, 4]
  mesh
}

test "a hole with no width is faced as a whole" {
  expect pick(box_with_no_width_hole()).camera.zoom < 2.0
}

test "a hole can be picked though it's a dot beside something far away" {
  var mesh = moved(box_with_no_width_hole(), place => place * 1.0e-6)
  add_box(edit mesh, at(9.0e11, 9.0e11, 9.0e11), at(1, 1, 1))
  expect pick(mesh, reach: 0.0).hatched == 0
}

test "a hole that bends round a corner is seen from the side that it opens toward" {
  inner = pick(without(block([(0, 0), (20, 0), (20, 4), (4, 4), (4, 20), (0, 20)], 6), [4, 5]))
  expect inner.shows_hole() and inner.camera.back().dot(at(1, 1, 0)) > 0.0
  outer = pick(without(house(), [3, 4]))
  expect outer.shows_hole() and outer.camera.pitch > 0.0
}

test "a hole that can only be seen through another is shown that way" {
  var mesh = without(box(), [1])
  add_box(edit mesh, at(-1, -1, -1), at(4, 5, 12))
  expect pick(without(mesh, [6])).shows_hole()
}

test "a hole that's shut in is faced from the side away from the middle, with its pin faded" {
  var mesh = without(box(), [4])
  add_box(edit mesh, at(-1, -1, -1), at(4, 5, 7))
  seen = pick(mesh)
  expect seen.hatched == 0 and not seen.has_clear_pin and seen.camera.back().y > 0.0
}

test "a party wall's hole is faced from wherever the camera was, though its rim was in view" {
  var mesh = without(box(), [4])
  add_box(edit mesh, at(0, 3, 0), at(2, 1, 5))
  expect pick(mesh, from: Camera { yaw: F64(each(1..12)) }).camera.back().y > 0.7
}

test "a glimpse that's too narrow to be found isn't lost" {
  from = Camera { yaw: 0.0, pitch: 0.0, zoom: 300.0, target: at(0, 0, 3.0 / 19.25.sqrt()) }
  seen = pick(box_behind_shed(4.999), from: from)
  expect seen.camera == from and seen.hatched > 100
}

test "a hole in a flat sheet, which has no outside, is shown from above" {
  plan = Plan {
    floors: ((1, 1, 1), (1, 0, 1), (1, 1, 1)),
    across: (:room, :room, :hall),
    along: (:room, :room, :hall),
  }

  whole = plan.mesh()
  sheet = Mesh { ..whole, faces: floors_of(whole).map(face => whole.faces[face]) }
  seen = pick(each(sheet, moved(sheet, place => at(-place.x, place.y, 0))), index: each(0, 1))
  expect seen.shows_hole() and seen.camera.pitch > 0.0
}

// A building on a plan of three plots by three, each with its own number of floors. Nothing
// overhangs, so every face is open to view, if only down an alley or a light well.
table Width | meters: F64 {
  room      | 6.0
  hall      | 15.0
  alley     | 1.0
}

type Floors = Int where 0 <= it <= 3
type Row = (Floors, Floors, Floors)
data Plan { floors: (Row, Row, Row), across: (Width, Width, Width), along: (Width, Width, Width) }

fn Plan.is_built(self, cell: Position) -> Bool {
  (x, y, z) = (cell.x.to_int_clamped(), cell.y.to_int_clamped(), cell.z.to_int_clamped())
  row = [@floors.0, @floors.1, @floors.2].get(y) else return false
  floors = [row.0, row.1, row.2].get(x) else return false

  // The first plot is never empty, so that there's always a building.
  0 <= z < floors or cell == Position.zero()
}

fn Plan.mesh(self) -> Mesh {
  var mesh = Mesh {}
  for i in 0..27 {
    cell = at(F64(i % 3), F64(i / 3 % 3), F64(i / 9))
    if not @is_built(cell) { continue }
    var cube = Mesh {}
    add_box(edit cube, cell, at(1, 1, 1))
    for face in 0..6 {
      corners = corners_of(cube, face)
      if not @is_built(cell + area_vector(corners)) { add_joined_face(edit mesh, corners) }
    }
  }

  moved(mesh, place => at(offset(@across, place.x), offset(@along, place.y), 4.0 * place.z))
}

fn offset(widths: (Width, Width, Width), plots: F64) -> F64 {
  [widths.0, widths.1, widths.2][..plots.to_int_clamped()].sum(width => width.meters)
}

fn corners_of(mesh: Mesh, face: Size) -> List<Position> {
  mesh.faces[face].corners.map(corner => mesh.position(corner))
}

fn add_joined_face(edit mesh: Mesh, corners: [Position]) {
  var ring = List<Size>()
  for corner in corners {
    known = mesh.points.find_where(point => point.position == corner)
    ring.push(known else mesh.points.size)
    if known is none { add_point(edit mesh, corner) }
  }

  add_face(edit mesh, ring)
}

fn turned(mesh: Mesh, radians: F64) -> Mesh {
  (cos, sin) = (radians.cos(), radians.sin())
  moved(mesh, place => at(place.x * cos - place.y * sin, place.x * sin + place.y * cos, place.z))
}

fn floors_of(mesh: Mesh) -> List<Size> {
  List
    .filled_by(mesh.faces.size, face => Size(face))
    .filter(face => corners_of(mesh, face).all(corner => corner.z == 0.0))
}

// The index of the hole whose rim has just these points.
fn hole_round(mesh: Mesh, points: [Size]) -> Size? {
  Report.as_written(mesh, 0.001).defects
    .find_where(found => found.kind is :hole(_) and found.points == points.sorted())
}

// A way that the drawing may have been left.
data Pose { yaw: u8, pitch: i8, is_close: Bool }

fn Pose.camera(self) -> Camera {
  Camera {
    yaw: F64(@yaw),
    pitch: 1.57 * F64(@pitch).sin(),
    zoom: if @is_close { 3.0 } else { 1.0 },
  }
}

test "a missing face is shown from outside, whatever the building and wherever the camera was" (
  plan: Plan,
  missing: u8,
  reversed: List<u8>,
  has_floor: Bool,
  bearing: u8,
  up: UpAxis,
  from: Pose,
) {
  set_time_limit(120s)
  whole = turned(plan.mesh(), F64(bearing))
  count = whole.faces.size
  face = Int(missing) % count
  corners = corners_of(whole, face)

  // With no floor, the hole can be seen from indoors too.
  floors = floors_of(whole)
  var gone: List<Size> = [face]
  if not has_floor and corners.all(corner => corner.z > 0.0) { gone.extend(floors) }
  var mesh = without(flipped(whole, reversed.map(other => Size(Int(other) % count))), gone)
  if up == :y { mesh = moved(mesh, place => at(place.x, place.z, -place.y)) }

  // Where two plots touch only at an edge, what's missing is listed as a free edge, and not a hole.
  index = hole_round(mesh, whole.faces[face].corners) else return
  seen = pick(mesh, index: index, from: from.camera(), up: up)
  expect seen.shows_hole()
  expect seen.camera.back().dot(area_vector(corners)) > 0.0
  expect (seen.camera.pitch < 0.0) == floors.has(face)
}

test "a hole in a light well is shown from above, though it's easier to see from under the ground" {
  whole = Plan {
    floors: ((2, 2, 3), (1, 0, 3), (2, 3, 1)),
    across: (:alley, :alley, :room),
    along: (:hall, :hall, :room),
  }.mesh()

  mesh = without(whole, [11])
  index = hole_round(mesh, whole.faces[11].corners) else panic("there's no hole")
  seen = pick(mesh, index: index)
  expect seen.shows_hole() and seen.camera.pitch >= 0.0
}

type Meters = Int where 0 <= it <= 24
data Neighbor { low: (Meters, Meters, Meters), size: (Meters, Meters, Meters) }

test "picking a hole that's in view never hides it, whatever stands round it or cuts through it" (
  plan: Plan,
  missing: (u8, u8),
  neighbors: List<Neighbor>,
  from: Pose,
  elsewhere: Pose,
) {
  set_time_limit(120s)
  var mesh = plan.mesh()
  for face in [missing.0, missing.1] { mesh = without(mesh, [Int(face) % mesh.faces.size]) }
  for neighbor in neighbors {
    (low, size) = (neighbor.low, neighbor.size)
    add_box(
      edit mesh,
      at(F64(low.0 - 6), F64(low.1 - 6), F64(low.2 - 6)),
      at(F64(size.0 + 1), F64(size.1 + 1), F64(size.2 + 1)),
    )
  }

  findings = Report.as_written(mesh, 0.001)
  for index, found in findings.defects {
    if found.kind is not :hole(_) { continue }
    before = draw(Scene(mesh, findings.model), found, Shot { camera: from.camera() })
    after = pick(mesh, index: index, from: from.camera())
    if before.shows_hole() { expect after.shows_hole() }
    if before.hatched >= 10 { expect after.hatched >= 10 }

    // More than a glimpse of it has to be found from any other view too.
    if before.hatched >= 100 {
      expect pick(mesh, index: index, from: elsewhere.camera()).shows_hole()
    }
  }
}

test "a narrow hole that's covered but for its tip is enlarged" {
  whole = Plan {
    floors: ((2, 3, 0), (0, 2, 3), (0, 3, 0)),
    across: (:hall, :hall, :alley),
    along: (:alley, :room, :alley),
  }.mesh()

  var mesh = without(whole, [1, 4])
  add_box(edit mesh, at(-6, -6, -6), at(1, 1, 1))
  add_box(edit mesh, at(16, -3, -6), at(16, 4, 7))
  expect pick(mesh, index: 1, from: Camera { yaw: 68.0, pitch: -1.3 }).shows_hole()
}

// Whether any of a defect's faces is in view once it has been picked.
fn shows_reversed(mesh: Mesh, index: Size, from: Camera) -> Bool {
  findings = Report.as_written(mesh, 0.001)
  shown = Scene(mesh, findings.model)
  lit = highlight_of(:defect(index), mesh, findings, [])
  front = find_front_faces(shown, shoot(mesh, findings, shown, index, from).camera.lens(frame))
  front.owners.count(owner => lit.faces.any(face => face == Int(owner))) >= 10
}

test "a reversed floor of two triangles is shown" {
  var mesh = without(box(), [0])
  add_face(edit mesh, [0, 1, 2])
  add_face(edit mesh, [0, 2, 3])
  expect shows_reversed(mesh, 0, Camera {})
}

test "reversed faces are shown on a building with no nooks, however its walls are cut up" (
  is_reversed: List<Bool>,
  bearing: u8,
  from: Pose,
) {
  whole = turned(block([(0, 0), (20, 0), (24, 5), (20, 9), (0, 9)], 6), F64(bearing))
  var mesh = Mesh { ..whole, faces: [] }
  for face in whole.faces {
    for i in 2..face.corners.size {
      var corners: List<Size> = [face.corners[0], face.corners[i - 1], face.corners[i]]
      if is_reversed.get(mesh.faces.size) == true { corners.reverse() }
      add_face(edit mesh, corners)
    }
  }

  for index in 0..Report.as_written(mesh, 0.001).defects.size {
    expect shows_reversed(mesh, index, from.camera())
  }
}

// Whether a defect that isn't a hole is in plain view once it's picked, with its pin unfaded.
fn shows_when_picked(mesh: Mesh, findings: Report, index: Size, from: Camera) -> Bool {
  (shown, found) = (Scene(mesh, findings.model), findings.defects[index])
  shot = shoot(mesh, findings, shown, index, from)
  lens = shot.camera.lens(frame)
  front = find_front_faces(shown, lens)
  foot = lens.project(pin_place(found, shown, perch: shot.perch) else panic("there's no pin"))
  is_in_frame = 0.0 < foot.x < F64(frame.width) and 0.0 < foot.y < F64(frame.height)
  is_in_view = if found.sides.is_empty() {
    front.owners.count(owner => found.faces.any(face => face == Int(owner))) >= 10
  } else {
    path_length(stroke(found.sides.map(side => shown.segment(side)), lens, front).visible) >= 4.0
  }

  is_in_frame and front.shows(foot) and is_in_view
}

// How many pixels long an SVG path of straight lines is.
fn path_length(path: Str) -> F64 {
  numbers =
    path.replace("M", " ").replace("L", " ").words().list().filter_map(word => word.to_float())
  numbers.chunks(4).list().sum(ends => at(ends[2] - ends[0], ends[3] - ends[1], 0).length())
}

type Fault = seam | crack | reversal | repeat | canopy | dent | sunk_box

fn with_fault(whole: Mesh, face: Size, fault: Fault) -> Mesh {
  var mesh = copy whole
  (ring, corners) = (whole.faces[face].corners, corners_of(whole, face))
  (outward, first) = (area_vector(corners).normalize_or_zero(), whole.points.size)
  match fault {
    :seam => mesh = detached(mesh, [face])
    :reversal => mesh = flipped(mesh, [face])
    :repeat => add_face(edit mesh, ring)
    :crack => {
      add_point(edit mesh, corners[0].mix(corners[1], 0.4))
      mesh.faces[face].corners.insert(1, first)
    }
    :canopy => {
      add_point(edit mesh, middle(corners[..2]).mix(middle(corners), 0.01) + outward * 0.4)
      add_face(edit mesh, [ring[0], ring[1], first])
    }

    // The face's middle is pushed in, and right through the building.
    :dent => {
      add_point(edit mesh, middle(corners) - outward * 50.0)
      mesh = without(mesh, [face])
      for i in 0..4 { add_face(edit mesh, [ring[i], ring[(i + 1) % 4], first]) }
    }
    :sunk_box => add_box(edit mesh, middle(corners) - at(0.3, 0.3, 0.3), at(0.6, 0.6, 0.6))
  }

  mesh
}

test "any defect is shown when it's picked, whatever the building and wherever the camera was" (
  plan: Plan,
  face: u8,
  fault: Fault,
  bearing: u8,
  from: Pose,
) {
  set_time_limit(120s)
  whole = turned(plan.mesh(), F64(bearing))
  mesh = with_fault(whole, Int(face) % whole.faces.size, fault)
  findings = Report.as_written(mesh, 0.001)
  for index, found in findings.defects {
    if found.kind is :hole(_) { continue }
    expect shows_when_picked(mesh, findings, index, from.camera())
  }
}

fn shows_all_when_picked(mesh: Mesh) -> Bool {
  findings = Report.as_written(mesh, 0.001)
  from = Camera { yaw: 0.0, pitch: 0.0 }
  List
    .filled_by(findings.defects.size, i => Size(i))
    .all(i => shows_when_picked(mesh, findings, i, from))
}

fn with_steep_canopy(take mesh: Mesh, face: Size) -> Mesh {
  (ring, corners) = (copy mesh.faces[face].corners, corners_of(mesh, face))
  add_point(edit mesh, middle(corners) + area_vector(corners).normalize_or_zero() * 0.4)
  add_face(edit mesh, [ring[0], ring[1], mesh.points.size - 1])
  mesh
}

test "the edge under a steep canopy isn't looked at end on" {
  whole = Plan {
    floors: ((0, 1, 0), (1, 0, 0), (0, 0, 0)),
    across: (:alley, :alley, :alley),
    along: (:alley, :room, :room),
  }.mesh()

  expect shows_all_when_picked(with_steep_canopy(whole, 4))
}

test "the edge under a steep canopy isn't looked at down the slit behind it" {
  whole = Plan {
    floors: ((0, 0, 1), (1, 0, 1), (0, 1, 1)),
    across: (:room, :hall, :hall),
    along: (:room, :alley, :room),
  }.mesh()

  expect shows_all_when_picked(with_steep_canopy(turned(whole, 1.0), 121 % whole.faces.size))
}

test "a loose sheet whose edges are all inside the walls has its pin on its face" {
  var mesh = courtyard_block()
  for (x, y) in [(6, 6), (22, 6), (22, 22), (6, 22)] { add_point(edit mesh, at(F64(x), F64(y), 5)) }
  add_face(edit mesh, [16, 17, 18, 19])
  findings = Report.as_written(mesh, 0.001)
  shown = Scene(mesh, findings.model)
  shot = shoot(mesh, findings, shown, 0, Camera {})
  lens = shot.camera.lens(frame)
  foot = lens.project(
    pin_place(findings.defects[0], shown, perch: shot.perch) else panic("there's no pin")
  )
  expect find_front_faces(shown, lens).owner_at(foot.x, foot.y) == 16
}

test "a seam round a courtyard's wall is seen from in front of that wall, and not edge on" {
  wall = each(4..8)
  mesh = detached(courtyard_block(), [wall])
  findings = Report.as_written(mesh, 0.001)
  shown = Scene(mesh, findings.model)
  expect shoot(mesh, findings, shown, 0, Camera {}).camera.back().dot(shown.panels[wall].normal)
    > 0.4
}

test "a seam that's shut in is turned to, with its pin faded" {
  var mesh = detached(box(), [4])
  add_box(edit mesh, at(-1, -1, -1), at(4, 5, 7))
  findings = Report.as_written(mesh, 0.001)
  expect not shows_when_picked(mesh, findings, 0, Camera {})
  expect shoot(mesh, findings, Scene(mesh, findings.model), 0, Camera {}).camera.back().y > 0.0
}
