// Draws whole families of shells that may cut through themselves, and may only touch themselves.
// The right answers come from counting cells and comparing heights.
import ../rules/boxes { Turn, add_box, add_face, add_point, at, block, flipped, moved, surveyed }
import ../rules/geometry { area_vector, middle }
import ../rules/mesh { Mesh }
import ../samples/files { file_of, outcome }

fn judged(mesh: Mesh, turn: Turn?) -> List<Text> {
  outcome(
    file_of(if turn is some(how) { moved(mesh, place => surveyed(place, how)) } else { mesh })
  )
}

fn crossing_count(said: [Text]) -> Int {
  said.count(line => line.starts_with("Faces cut through each other"))
}

test "a building that's grown a room at a time has a total just while no room is there twice" (
  pushed: List<u8>,
  turn: Turn?,
) {
  var mesh = Mesh {}, rooms = List.filled(1, at(0.5, 0.5, 0.5)), is_twice = false
  add_box(edit mesh, at(0, 0, 0), at(1, 1, 1))
  for pick in pushed {
    // One face is pushed out by a meter, and four new ones join it to where it was.
    face = Int(pick) % mesh.faces.size
    (rim, first) = (copy mesh.faces[face].corners, mesh.points.size)
    places = rim.map(corner => mesh.position(corner))
    for i, place in places {
      add_point(edit mesh, place + area_vector(places))
      add_face(edit mesh, [rim[i], rim[(i + 1) % 4], first + (i + 1) % 4, first + i])
      mesh.faces[face].corners[i] = first + i
    }

    room = middle(places) + area_vector(places) / 2.0
    if rooms.has(room) { is_twice = true }
    rooms.push(room)
  }

  said = judged(mesh, turn)
  expect crossing_count(said) == if is_twice { 1 } else { 0 }
  expect (said[0] == "Watertight") != is_twice
}

// Rounding blurs the limit, so on the map a depth has to be well clear of it.
table Height | exact: F64 | on_the_map: F64 {
  low        | 0.5        | 0.5
  high       | 6.0        | 6.0
  touching   | 0.0        | 0.0
  grazing    | -0.002     | 0.0
  just_under | -0.003     | -0.006
  far_under  | -0.1       | -0.1
}

type Row = (Height, Height, Height)

// A hall of 4 by 4 cells, whose roof has these heights away from its eaves.
fn hall_with_roof(heights: [F64], has_tiled_floor: Bool) -> Mesh {
  var mesh = Mesh {}
  for i in 0..50 {
    (x, y) = (i % 5, i / 5 % 5)
    roof = if 0 < x < 4 and 0 < y < 4 { heights[x + 3 * y - 4] } else { 6.0 }
    add_point(edit mesh, at(2.0 * F64(x), 3.0 * F64(y), if i < 25 { 0.0 } else { roof }))
  }

  rim: List<Size> = [0, 1, 2, 3, 4, 9, 14, 19, 24, 23, 22, 21, 20, 15, 10, 5]
  for i, from in rim {
    add_face(edit mesh, [from, rim[(i + 1) % 16], rim[(i + 1) % 16] + 25, from + 25])
  }

  if not has_tiled_floor { add_face(edit mesh, rim.reversed()) }
  for cell in 0..16 {
    first = Size(cell + cell / 4)
    if has_tiled_floor {
      add_face(edit mesh, [first, first + 5, first + 6, first + 1])
    }

    add_face(edit mesh, [first + 25, first + 26, first + 31])
    add_face(edit mesh, [first + 25, first + 31, first + 30])
  }

  mesh
}

test "a roof cuts through the floor just when it dips over 2 mm, even by way of corners on it" (
  rows: (Row, Row, Row),
  has_tiled_floor: Bool,
  turn: Turn?,
) {
  heights = [rows.0, rows.1, rows.2]
    .flat_map(row => [row.0, row.1, row.2])
    .map(height => if turn is none { height.exact } else { height.on_the_map })
  is_through = heights.any(height => height < -0.002)
  said = judged(hall_with_roof(heights, has_tiled_floor), turn)
  expect crossing_count(said) == if is_through { 1 } else { 0 }
  expect (said[0] == "Watertight") != is_through
}

type Meters = Int where 0 <= it <= 6
type Spot = (Int, Int)

fn turn_at(a: Spot, b: Spot, c: Spot) -> Int {
  (b.0 - a.0) * (c.1 - a.1) - (b.1 - a.1) * (c.0 - a.0)
}

fn is_on(spot: Spot, a: Spot, b: Spot) -> Bool {
  turn_at(a, b, spot) == 0 and min(a, b) <= spot <= max(a, b)
}

test "a block cuts through itself if its outline crosses itself, and not if that keeps clear" (
  first: ((Meters, Meters), (Meters, Meters), (Meters, Meters), (Meters, Meters)),
  more: List<(Meters, Meters)>,
  is_inward: Bool,
  turn: Turn?,
) {
  outline: List<Spot> =
    ([first.0, first.1, first.2, first.3] + more).map(((x, y)) => (Int(x), Int(y)))
  var crosses = false, touches = false
  for i, a in outline {
    b = outline[(i + 1) % outline.size]
    for j, c in outline {
      d = outline[(j + 1) % outline.size]
      if turn_at(a, b, c) * turn_at(a, b, d) < 0 and turn_at(c, d, a) * turn_at(c, d, b) < 0 {
        crosses = true
      }

      if j != i and j != (i + 1) % outline.size and is_on(c, a, b) { touches = true }
    }
  }

  mesh = block(outline.map(((x, y)) => (F64(x), F64(y))), 4)
  all = List.filled_by(mesh.faces.size, face => Size(face))
  count = crossing_count(judged(if is_inward { flipped(mesh, all) } else { mesh }, turn))
  if crosses { expect count == 1 } else if not touches { expect count == 0 }
}
