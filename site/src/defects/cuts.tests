// Shells that may cut through themselves, and may only touch themselves. Where whole families are
// drawn, the right answers come from counting cells and comparing heights.
import ../rules/geometry { area_vector, middle }
import ../rules/mesh { Mesh, Position }
import ../testing/files { file_of, hall }
import ../testing/findings { outcome }
import ../testing/meshes {
  Turn, add_box, add_face, add_point, at, block, detached, flipped, placed, touching_outlines,
}
import ./report { Report }

const cut_through = "Faces cut through each other"

test "a box with two roof corners swapped has no total, but one with a warped roof has" {
  swapped = hall.replace("v 10 8 6\nv 0 8 6", "v 0 8 6\nv 10 8 6")
  expect outcome(swapped) == ["Closed, but faulty", "{cut_through}: 11 12 13 14"]
  expect outcome(hall.replace("v 10 8 6", "v 10 8 8")) == ["Watertight", "520 m³"]
}

// The roof's four faces are on lines 15 to 18, and meet at this height.
fn hall_with_funnel(tip: F64) -> List<Text> {
  outcome(hall.replace("f 5 6 7 8", "v 5 4 {tip}\nf 5 6 9\nf 6 7 9\nf 7 8 9\nf 8 5 9"))
}

test "a roof may dip to the floor, and 2 mm through it, but no further" {
  expect hall_with_funnel(each(-3.0, -0.0021))
    == ["Closed, but faulty", "{cut_through}: 9 15 16 17 18"]
  expect hall_with_funnel(0.0) == ["Watertight", "320 m³"]
  expect hall_with_funnel(-0.001) == ["Watertight", "319.97 m³"]
  expect hall_with_funnel(-0.002) == ["Watertight", "319.95 m³"]
}

fn judged(mesh: Mesh, turn: Turn?) -> List<Text> { outcome(file_of(placed(mesh, turn))) }

fn crossing_count(said: [Text]) -> Int { said.count(line => line.starts_with(cut_through)) }

type Pushes = List<u8> where it.size <= 12

test "a building that's grown a room at a time has a total just while no room is there twice" (
  pushed: Pushes,
  turn: Turn?,
) {
  var mesh = Mesh {}, rooms = List.filled(1, at(0.5, 0.5, 0.5)), is_twice = false
  add_box(edit mesh, at(0, 0, 0), at(1, 1, 1))
  for pick in pushed {
    // One face is pushed out by a meter, and four new ones join it to where it was.
    face = Int(pick) % mesh.faces.size
    (rim, first) = (copy mesh.faces[face].corners, mesh.points.size)
    places = rim.map(corner => mesh.position(corner))
    for i, place in places {
      add_point(edit mesh, place + area_vector(places))
      add_face(edit mesh, [rim[i], rim[(i + 1) % 4], first + (i + 1) % 4, first + i])
      mesh.faces[face].corners[i] = first + i
    }

    room = middle(places) + area_vector(places) / 2.0
    if rooms.has(room) { is_twice = true }
    rooms.push(room)
  }

  said = judged(mesh, turn)
  expect crossing_count(said) == if is_twice { 1 } else { 0 }
  expect (said[0] == "Watertight") != is_twice
}

// Rounding blurs the limit, so on the map a depth has to be well clear of it.
table Height | exact: F64 | on_the_map: F64 {
  low        | 0.5        | 0.5
  high       | 6.0        | 6.0
  touching   | 0.0        | 0.0
  grazing    | -0.002     | 0.0
  just_under | -0.003     | -0.006
  far_under  | -0.1       | -0.1
}

type Row = (Height, Height, Height)

// A hall of 4 by 4 cells, whose roof has these heights away from its eaves.
fn hall_with_roof(heights: [F64], has_tiled_floor: Bool) -> Mesh {
  var mesh = Mesh {}
  for i in 0..50 {
    (x, y) = (i % 5, i / 5 % 5)
    roof = if 0 < x < 4 and 0 < y < 4 { heights[x + 3 * y - 4] } else { 6.0 }
    add_point(edit mesh, at(2.0 * F64(x), 3.0 * F64(y), if i < 25 { 0.0 } else { roof }))
  }

  rim: List<Size> = [0, 1, 2, 3, 4, 9, 14, 19, 24, 23, 22, 21, 20, 15, 10, 5]
  for i, from in rim {
    add_face(edit mesh, [from, rim[(i + 1) % 16], rim[(i + 1) % 16] + 25, from + 25])
  }

  if not has_tiled_floor { add_face(edit mesh, rim.reversed()) }
  for cell in 0..16 {
    first = Size(cell + cell / 4)
    if has_tiled_floor {
      add_face(edit mesh, [first, first + 5, first + 6, first + 1])
    }

    add_face(edit mesh, [first + 25, first + 26, first + 31])
    add_face(edit mesh, [first + 25, first + 31, first + 30])
  }

  mesh
}

test "a roof cuts through the floor just when it dips over 2 mm, even by way of corners on it" (
  rows: (Row, Row, Row),
  has_tiled_floor: Bool,
  turn: Turn?,
) {
  heights = [rows.0, rows.1, rows.2]
    .flat_map(row => [row.0, row.1, row.2])
    .map(height => if turn is none { height.exact } else { height.on_the_map })
  is_through = heights.any(height => height < -0.002)
  said = judged(hall_with_roof(heights, has_tiled_floor), turn)
  expect crossing_count(said) == if is_through { 1 } else { 0 }
  expect (said[0] == "Watertight") != is_through
}

type Meters = Int where 0 <= it <= 6
type Corners = List<(Meters, Meters)> where it.size <= 6
type Spot = (Int, Int)

fn turn_at(a: Spot, b: Spot, c: Spot) -> Int {
  (b.0 - a.0) * (c.1 - a.1) - (b.1 - a.1) * (c.0 - a.0)
}

fn is_on(spot: Spot, a: Spot, b: Spot) -> Bool {
  turn_at(a, b, spot) == 0 and min(a, b) <= spot <= max(a, b)
}

fn times(spot: Spot, factor: Int) -> Spot { (spot.0 * factor, spot.1 * factor) }

// How many of an outline's sides go through the spot where two of them cross.
fn sides_at_crossing(outline: [Spot], a: Spot, b: Spot, c: Spot, d: Spot) -> Int {
  (before, after) = (turn_at(c, d, a).abs(), turn_at(c, d, b).abs())
  spot = (a.0 * after + b.0 * before, a.1 * after + b.1 * before)
  scaled = outline.map(corner => times(corner, before + after))
  List
    .filled_by(scaled.size, i => i)
    .count(i => is_on(spot, scaled[i], scaled[(i + 1) % scaled.size]))
}

test "a block cuts through itself if its outline crosses itself, and not if that keeps clear" (
  first: ((Meters, Meters), (Meters, Meters), (Meters, Meters), (Meters, Meters)),
  more: Corners,
  is_inward: Bool,
  turn: Turn?,
) {
  outline: List<Spot> =
    ([first.0, first.1, first.2, first.3] + more).map(((x, y)) => (Int(x), Int(y)))
  var crosses = false, touches = false
  for i, a in outline {
    b = outline[(i + 1) % outline.size]
    for j, c in outline {
      d = outline[(j + 1) % outline.size]
      if turn_at(a, b, c) * turn_at(a, b, d) < 0 and turn_at(c, d, a) * turn_at(c, d, b) < 0 {
        crosses = true
        if sides_at_crossing(outline, a, b, c, d) > 2 { touches = true }
      }

      if j != i and j != (i + 1) % outline.size and is_on(c, a, b) { touches = true }
    }
  }

  // Faces with many corners are cut up and searched in another way. Adding corners where three
  // sides cross would only make wedges that touch, as in the next test.
  pieces = if touches { 1 } else { each(1, 9) }
  corners = List.filled_by(outline.size * pieces, i => {
    (from, to) = (outline[i / pieces], outline[(i / pieces + 1) % outline.size])
    share = F64(i % pieces) / F64(pieces)
    (F64(from.0) + F64(to.0 - from.0) * share, F64(from.1) + F64(to.1 - from.1) * share)
  })

  mesh = block(corners, 4)
  all = List.filled_by(mesh.faces.size, face => Size(face))
  count = crossing_count(judged(if is_inward { flipped(mesh, all) } else { mesh }, turn))
  if crosses { expect count == 1 } else if not touches { expect count == 0 }
}

test "three wedges that meet along one line only touch, however their walls are joined" {
  pinwheel = block([(6, 6), (2, 2), (0, 0), (3, 0), (2, 2), (0, 6), (0, 3), (2, 2), (6, 0)], 4)
  expect outcome(file_of(pinwheel)) == ["Watertight", "72 m³"]
}

test "a block whose walls touch each other keeps its total, however it's turned" (turn: Turn?) {
  (outline, _) = each(touching_outlines)
  expect judged(block(outline, 4), turn)[0] == "Watertight"
}

test "a triangle with no area that fills a crack cuts nothing, however it's turned" (
  turn: Turn?,
  share: u8,
) {
  var mesh = block([(0, 0), (10, 0), (10, 8), (0, 8)], 6)
  add_point(edit mesh, at((F64(share) + 1.0) / 26.0, 0, 6))
  mesh.faces[1].corners.insert(1, 8)
  add_face(edit mesh, [4, 5, 8])
  expect judged(mesh, turn)[0] == "Watertight"
}

test "a box whose corners are each moved by up to a meter is only warped" (
  shifts: List<(i8, i8, i8)>,
  turn: Turn?,
) {
  var mesh = block([(0, 0), (10, 0), (10, 8), (0, 8)], 6)
  for i, (x, y, z) in shifts[..min(shifts.size, 8)] {
    mesh.points[i].position += at(F64(x), F64(y), F64(z)) / 128.0
  }

  expect judged(mesh, turn)[0] == "Watertight"
}

test "a face whose own edges cross is linked, however it's turned" (turn: Turn?) {
  var mesh = block([(0, 0), (10, 0), (10, 8), (0, 8)], 6)
  mesh.points.swap(6, 7)
  expect judged(mesh, turn) == ["Closed, but faulty", "{cut_through}: 10 12 13 14"]
}

// A hall whose roof is a bowl of 5 cm tiles, with its middle this high.
fn hall_with_bowl(lowest: F64) -> Mesh {
  var mesh = Mesh {}
  for i in 0..441 {
    place = at(F64(i % 21 - 10), F64(i / 21 - 10), 0) * 0.05
    add_point(edit mesh, place + at(0, 0, lowest + 0.02 * place.length_squared()))
  }

  for cell in 0..400 {
    first = Size(cell + cell / 20)
    add_face(edit mesh, [first, first + 1, first + 22, first + 21])
  }

  var floor = List<Size>()
  for (start, step) in [(0, 1), (20, 21), (440, -1), (420, -21)] {
    eaves = List.filled_by(21, i => Size(start + i * step))
    add_point(edit mesh, Position { ..mesh.position(start), z: 0.0 })
    floor.push(mesh.points.size - 1)
    add_face(edit mesh, eaves.reversed() + [floor[floor.size - 1], Size(441 + floor.size % 4)])
  }

  add_face(edit mesh, floor.reversed())
  mesh
}

test "small faces that cross at a shallow angle are blamed where they cross, and only there" {
  expect outcome(file_of(hall_with_bowl(-0.0019)))[0] == "Watertight"
  mesh = hall_with_bowl(-0.003)
  [found] = Report.as_written(mesh, 0.001).defects else panic("there should be one defect")
  tiles = List.filled_by(400, face => Size(face)).filter(face => {
    heights = mesh.faces[face].corners.map(corner => mesh.position(corner).z)
    heights.any(z => z < 0.0) and heights.any(z => z > 0.0)
  })

  expect found.kind == :crossing(0) and found.faces == tiles + [404]
}

test "a shell is searched once its seams are joined, and not before" {
  mesh = detached(block([(0, 0), (9, 0), (0, 4), (6, 4)], 3), [1])
  written = Report.as_written(mesh, 0.001)
  expect written.crossed_shells().is_empty()
  expect Report.joined(mesh, 0.001, written).crossed_shells().has(0)
}
