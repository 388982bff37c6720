// Carves buildings out of a block of equal rooms, and takes each from a file's text to its verdict.
// The right answers come from counting rooms, so they owe nothing to the code that's tested.
import ../rules/mesh { Mesh, Position }
import ../testing/files { source_of }
import ../testing/meshes {
  Turn, add_box, add_face, add_point, at, detached, flipped, surveyed, without,
}
import ../wording/defect_words { advice, family_of, title }
import ./report { Report }

type Spot = (Int, Int, Int)
pub type Column = Int where 0 <= it < 4
pub type Row = Int where 0 <= it < 3

// The block is 4 by 3 by 3 rooms. Only two of them are inside it, so a hollow has to be asked for.
pub data Plan { carved: List<(Column, Row, Row)>, has_hollow: Bool, is_off: Bool }

// A room is 2 m by 3 m by 5 m.
const room_volume = 30.0

// `corners` run counterclockwise when they're seen from the room that the wall is `toward`.
data Wall { toward: Spot, corners: List<Spot>, area: F64 }

const room_walls: List<Wall> = [
  Wall { toward: (0, 0, -1), corners: [(0, 0, 0), (0, 1, 0), (1, 1, 0), (1, 0, 0)], area: 6.0 },
  Wall { toward: (0, 0, 1), corners: [(0, 0, 1), (1, 0, 1), (1, 1, 1), (0, 1, 1)], area: 6.0 },
  Wall { toward: (0, -1, 0), corners: [(0, 0, 0), (1, 0, 0), (1, 0, 1), (0, 0, 1)], area: 10.0 },
  Wall { toward: (0, 1, 0), corners: [(1, 1, 0), (0, 1, 0), (0, 1, 1), (1, 1, 1)], area: 10.0 },
  Wall { toward: (-1, 0, 0), corners: [(0, 1, 0), (0, 0, 0), (0, 0, 1), (0, 1, 1)], area: 15.0 },
  Wall { toward: (1, 0, 0), corners: [(1, 0, 0), (1, 1, 0), (1, 1, 1), (1, 0, 1)], area: 15.0 },
]

fn Wall.meets(self, other: Wall) -> Bool { @corners.count(spot => other.corners.has(spot)) == 2 }

fn plus(a: Spot, b: Spot) -> Spot { (a.0 + b.0, a.1 + b.1, a.2 + b.2) }

// Every corner of every room, in the order of the mesh's points.
const spots: List<Spot> = List.filled_by(80, i => (i % 5, i / 5 % 4, i / 20))

fn point_at(spot: Spot) -> Size { spots.find(spot) else panic("that's outside the block") }

// The first room is never carved out, so that there's always a building.
fn Plan.has_room(self, room: Spot) -> Bool {
  (x, y, z) = room
  is_carved = @carved.any(gone => gone.0 == x and gone.1 == y and gone.2 == z)
    or (@has_hollow and room == (1, 1, 1))
  room == (0, 0, 0) or (0 <= x < 4 and 0 <= y < 3 and 0 <= z < 3 and not is_carved)
}

pub fn Plan.volume(self) -> F64 { F64(spots.count(room => @has_room(room))) * room_volume }

// How many edges have a room on two opposite sides and none on the others, and so have four faces.
fn Plan.pinch_count(self) -> Int {
  west = (-1, 0, 0)
  south = (0, -1, 0)
  down = (0, 0, -1)
  [(west, south), (south, down), (down, west)].sum(((one, other)) => {
    spots.count(room => {
      around = [room, plus(room, one), plus(plus(room, one), other), plus(room, other)]
      [0, 1, 2].all(i => @has_room(around[i]) != @has_room(around[i + 1]))
    })
  })
}

// Leaves out each carving that would pinch an edge.
pub fn Plan.made_sound(self) -> Plan {
  var sound = Plan { ..self, carved: [] }
  for room in @carved {
    sound.carved.push(room)
    if sound.pinch_count() > 0 { _ = sound.carved.pop() }
  }

  sound
}

// The walls between a room and the air, in the order of the mesh's faces.
fn Plan.walls(self) -> List<Wall> {
  spots.filter(room => @has_room(room)).flat_map(room => {
    room_walls
      .filter(wall => not @has_room(plus(room, wall.toward)))
      .map(wall => Wall { ..wall, corners: wall.corners.map(corner => plus(room, corner)) })
  })
}

// The faces round the rooms that are carved out of the block's inside, and are open to no other
// air.
pub fn Plan.hollow_faces(self) -> List<Size> {
  inner: List<Spot> = [(1, 1, 1), (2, 1, 1)].filter(room => not @has_room(room))
  beside = inner.flat_map(room => room_walls.map(wall => plus(room, wall.toward)))
  if not beside.all(room => @has_room(room) or inner.has(room)) { return [] }
  corners =
    inner.flat_map(room => room_walls.flat_map(wall => wall.corners.map(spot => plus(room, spot))))
  walls = @walls()
  List
    .filled_by(walls.size, face => Size(face))
    .filter(face => walls[face].corners.all(spot => corners.has(spot)))
}

// Whether more than half of the hollow's area points outward, once these faces are turned over.
pub fn Plan.has_solid_for_hollow(self, turned: [Size]) -> Bool {
  walls = @walls()
  @hollow_faces().sum(face => walls[face].area * if turned.has(face) { 1.0 } else { -1.0 }) > 0.0
}

// How much of a face's outline borders these faces, less the rest of it, in meters.
pub fn Plan.lead_round(self, face: Size, turned: [Size]) -> Int {
  walls = @walls()
  var lead = 0
  for other, wall in walls {
    [a, b] = wall.corners.filter(spot => walls[face].corners.has(spot)) else continue
    length = 2 * (a.0 - b.0).abs() + 3 * (a.1 - b.1).abs() + 5 * (a.2 - b.2).abs()
    lead += if turned.has(other) { length } else { -length }
  }

  lead
}

// The block stands askew, in map coordinates. `place` is measured in rooms.
fn on_the_map(place: Position) -> Position {
  offset = at(1.6, 1.2, 0) * place.x + at(-1.8, 2.4, 0) * place.y + at(0, 0, 5) * place.z
  at(691_234.567, 5_334_987.123, 519.3) + offset
}

pub fn Plan.mesh(self) -> Mesh {
  var built = Mesh {}
  for (x, y, z) in spots {
    add_point(edit built, on_the_map(at(F64(x), F64(y), F64(z))))
  }

  for wall in @walls() { add_face(edit built, wall.corners.map(point_at)) }
  built
}

// In either format, there's one line before the points, and the faces come straight after them.
fn Plan.through_a_file(self, built: Mesh) -> Mesh {
  var text: Text = if @is_off { "OFF {built.points.size} {built.faces.size} 0\r\n" } else { "o\n" }
  for point in built.points {
    place = [point.position.x, point.position.y, point.position.z].map(part => part.to_fixed(4))
    text.add("{if @is_off { "" } else { "v " }}{place.join(" ")}\n")
  }

  for face in built.faces {
    numbers = face.corners.map(corner => "{if @is_off { corner } else { corner + 1 }}").join(" ")
    text.add(if @is_off { "4 {numbers}\r\n" } else { "f {numbers}\n" })
  }

  opened = source_of(text)
  opened.mesh
}

fn point_line(point: Size) -> Int { 2 + point }
fn face_line(face: Size) -> Int { 2 + spots.size + face }

pub fn picked_faces(built: Mesh, picks: [u8]) -> List<Size> {
  List
    .filled_by(built.faces.size, face => Size(face))
    .filter(face => picks.any(pick => Int(pick) % built.faces.size == face))
}

test "a building holds what its rooms hold, unless two touch only along an edge" (plan: Plan) {
  findings = Report.as_written(plan.through_a_file(plan.mesh()), 0.001)
  expect findings.defects.count(found => found.kind is :crowded_edge) == plan.pinch_count()
  if plan.pinch_count() > 0 {
    expect findings.verdict is :leaky
  } else {
    expect findings.verdict is :watertight(volume) and (volume - plan.volume()).abs() < 1.0e-5
  }
}

test "faces that are given their own points leave only seams, and joining closes them all" (
  drawn: Plan,
  first: u8,
  others: List<u8>,
) {
  plan = drawn.made_sound()
  loose = picked_faces(plan.mesh(), others + [first])
  opened = plan.through_a_file(detached(plan.mesh(), loose, shift: at(0, 0, 0.0005)))
  written = Report.as_written(opened, 0.001)
  expect written.verdict is :leaky and written.defects.all(found => found.kind is :seam(_, _, _))

  // No more than 24 floors and roofs of 6 m² face one way, and none has moved over 0.5 mm.
  joined = Report.joined(opened, 0.001, written)
  expect joined.verdict is :watertight(volume) and (volume - plan.volume()).abs() < 0.073
  expect joined.defects.map(found => found.lines(opened))
    == written.defects.map(found => found.lines(opened))
  expect joined.joined_count
    == Set.of(opened.faces.flat_map(face => face.corners)).size
      - Set.of(plan.walls().flat_map(wall => wall.corners)).size

  // Within 0.4 mm, there's a gap wherever a face that was raised meets one that wasn't.
  walls = plan.walls()
  kept = walls.filter(wall => not loose.any(face => walls[face] == wall))
  has_gap = loose.any(face => kept.any(wall => wall.meets(walls[face])))
  too_short = Report.joined(opened, 0.0004, Report.as_written(opened, 0.0004))
  expect (too_short.verdict is :leaky) == has_gap
}

test "the lines that are blamed are those that were turned over, unless that's most of a hollow" (
  drawn: Plan,
  first: u8,
  others: List<u8>,
) {
  plan = drawn.made_sound()
  turned = picked_faces(plan.mesh(), others + [first])
  opened = plan.through_a_file(flipped(plan.mesh(), turned))
  findings = Report.as_written(opened, 0.001)
  expect findings.verdict is :flawed

  // It's then a solid, whose other faces are the wrong ones. If there are none, it's listed whole.
  hollow = plan.hollow_faces()
  rest = hollow.filter(face => not turned.has(face))
  blamed = if plan.has_solid_for_hollow(turned) and not rest.is_empty() {
    (turned.filter(face => not hollow.has(face)) + rest).sorted()
  } else {
    turned
  }

  expect findings.defects.flat_map(found => found.lines(opened)).sorted() == blamed.map(face_line)
}

test "a missing face is one hole, on the lines round it, and joining doesn't close it" (
  drawn: Plan,
  pick: u8,
) {
  plan = drawn.made_sound()
  var walls = plan.walls()
  face = Int(pick) % walls.size
  missing = walls.remove(face)
  var lines = missing.corners.map(corner => point_line(point_at(corner))).sorted()
  for other, wall in walls {
    if wall.meets(missing) { lines.push(face_line(other)) }
  }

  opened = plan.through_a_file(without(plan.mesh(), [face]))
  written = Report.as_written(opened, 0.001)
  for findings in [written, Report.joined(opened, 0.001, written)] {
    expect findings.verdict is :leaky
    expect findings.defects.map(found => found.lines(opened)) == [lines]
    expect findings.defects[0].kind is :hole(hole) and (hole.area - missing.area).abs() < 1.0e-6
  }
}

test "the gap that a missing face leaves is said to be one, even beside an overused edge" (
  plan: Plan,
  pick: u8,
) {
  built = plan.mesh()
  for found in Report.as_written(without(built, picked_faces(built, [pick])), 0.001).defects {
    if family_of(found.kind) == :gap { expect advice(found.kind).contains("is missing") }
  }
}

test "a hollow isn't blamed for the seams near it" {
  plan = Plan { carved: [(2, 0, 0)], has_hollow: true, is_off: false }
  findings = Report.as_written(detached(plan.mesh(), [0, 2, 4]), 0.001)
  expect findings.defects is [found] and found.kind is :seam(_, _, 12)
}

test "a hollow isn't blamed for a seam that gapes at its corner" {
  plan = Plan { carved: [(2, 0, 0)], has_hollow: true, is_off: false }
  for face, wall in plan.walls() {
    if not wall.corners.has((2, 1, 1)) { continue }
    findings = Report.as_written(detached(plan.mesh(), [face], shift: at(0, 0, 0.0005)), 0.001)
    expect findings.defects is [found] and found.kind is :seam(_, _, 4)
  }
}

// A box's reach along one axis. Each end is on a wall, or is sunk a little way past it.
data Span { ends: (u8, u8), is_sunk: (Bool, Bool) }

fn Span.in_rooms(self, count: Int) -> (F64, F64) {
  first = Int(@ends.0) % count
  end = first + 1 + Int(@ends.1) % (count - first)
  (F64(first) + if @is_sunk.0 { 0.93 } else { 0.0 }, F64(end) - if @is_sunk.1 { 0.03 } else { 0.0 })
}

test "a box is inside a building just when every room that it reaches into is there" (
  drawn: Plan,
  spans: (Span, Span, Span),
) {
  plan = Plan { ..drawn, has_hollow: false }.made_sound()
  (x, y, z) = (spans.0.in_rooms(4), spans.1.in_rooms(3), spans.2.in_rooms(3))
  (low, high) = (at(x.0, y.0, z.0), at(x.1, y.1, z.1))
  var built = plan.mesh()

  // Counting rooms tells what's inside one shell, and not which of several it's in.
  if Report.as_written(built, 0.001).model.shells.size > 1 { return }
  reached = spots.filter(room => {
    [(room.0, x), (room.1, y), (room.2, z)].all(
      ((start, span)) => span.0 - 1.0 < F64(start) < span.1
    )
  })

  // A box round the whole building would turn the question round.
  if spots.all(room => reached.has(room) or not plan.has_room(room)) { return }
  is_inside = reached.all(room => plan.has_room(room))
  first = built.faces.size
  add_box(edit built, low, high - low)
  for edit point in built.points[spots.size..] { point.position = on_the_map(point.position) }
  faces = List.filled_by(6, face => Size(first + face))

  solid = Report.as_written(plan.through_a_file(built), 0.001)
  expect solid.defects.any(found => found.kind is :buried) == is_inside
  inward = Report.as_written(plan.through_a_file(flipped(built, faces)), 0.001)
  expect inward.defects.any(found => found.kind is :inside_out) != is_inside
}

test "a hollow is never blamed for walls that are loose, whichever way they face" (
  drawn: Plan,
  turned: List<u8>,
) {
  plan = Plan { ..drawn, has_hollow: true }.made_sound()
  walls_without_hollow = Plan { ..plan, has_hollow: false }.walls()
  var loose = List<Size>()
  for face, wall in plan.walls() {
    if walls_without_hollow.has(wall) { loose.push(face) }
  }

  built = plan.mesh()
  reversed = picked_faces(built, turned).filter(face => loose.has(face))
  findings =
    Report.as_written(plan.through_a_file(flipped(detached(built, loose), reversed)), 0.001)
  expect findings.defects.all(found => found.kind is :seam(_, _, _))
}

// Adds a building with points of its own, whose first room is at `corner`.
fn add_building(edit built: Mesh, plan: Plan, corner: Spot, turn: Turn) {
  first = built.points.size
  for spot in spots {
    (x, y, z) = plus(corner, spot)
    add_point(edit built, surveyed(at(2.0 * F64(x), 3.0 * F64(y), 5.0 * F64(z)), turn))
  }

  for wall in plan.walls() {
    add_face(edit built, wall.corners.map(spot => first + point_at(spot)))
  }
}

test "two buildings overlap just when they share some rooms, however they interlock and are turned" (
  drawn: (Plan, Plan),
  back: (Column, Row, Row),
  gives_way: Bool,
  turn: Turn,
) {
  one = Plan { ..drawn.0, has_hollow: false }.made_sound()
  corner = (-back.0, -back.1, -back.2)
  var carved = copy drawn.1.carved
  for (x, y, z) in spots {
    if gives_way and x < 4 and y < 3 and z < 3 and one.has_room(plus(corner, (x, y, z))) {
      carved.push((x, y, z))
    }
  }

  other = Plan { ..one, carved }.made_sound()
  var built = Mesh {}
  add_building(edit built, one, (0, 0, 0), turn)
  add_building(edit built, other, corner, turn)
  findings = Report.as_written(built, 0.001)

  // Counting rooms doesn't tell which of several shells they're in.
  if findings.model.shells.size > 2 { return }
  shared = room_volume
    * F64(spots.count(room => other.has_room(room) and one.has_room(plus(corner, room))))
  overlap = 0.0 < shared < min(one.volume(), other.volume())
  expect findings.defects.count(found => title(found) == "Shells overlap")
    == if overlap { 1 } else { 0 }
  expect (findings.verdict is :watertight(_)) == (shared == 0.0)
}
