// Builds small meshes for tests.
import extra/space { Quat }
import ../rules/mesh { Face, Mesh, Point, Position }

// The floor, the top, and then the south, east, north and west walls, all facing outward.
const box_faces: List<List<Size>> = [
  [0, 3, 2, 1],
  [4, 5, 6, 7],
  [0, 1, 5, 4],
  [1, 2, 6, 5],
  [2, 3, 7, 6],
  [3, 0, 4, 7],
]

pub fn at(x: F64, y: F64, z: F64) -> Position { Position { x, y, z } }

// Points are on the lines from 1.
pub fn add_point(edit mesh: Mesh, position: Position) {
  number = mesh.points.size + 1
  mesh.points.push(Point { position, number, line: number })
}

// Faces are on the lines from 1001.
pub fn add_face(edit mesh: Mesh, corners: [Size]) {
  mesh.faces.push(Face { corners, line: mesh.faces.size + 1001 })
}

pub fn add_box(edit mesh: Mesh, low: Position, size: Position) {
  first = mesh.points.size
  for z in [0.0, size.z] {
    for (x, y) in [(0.0, 0.0), (size.x, 0.0), (size.x, size.y), (0.0, size.y)] {
      add_point(edit mesh, low + at(x, y, z))
    }
  }

  for corners in box_faces { add_face(edit mesh, corners.map(corner => first + corner)) }
}

// It's 2 m from west to east, 3 m from south to north and 5 m tall, so it holds 30 m³.
pub fn box() -> Mesh {
  var mesh = Mesh {}
  add_box(edit mesh, at(0, 0, 0), at(2, 3, 5))
  mesh
}

// The floor, the flat roof, and then a wall from each corner. They face outward if the corners run
// counterclockwise.
pub fn block(corners: [(F64, F64)], height: F64) -> Mesh {
  var mesh = Mesh {}
  for z in [0.0, height] {
    for (x, y) in corners { add_point(edit mesh, at(x, y, z)) }
  }

  count = corners.size
  floor = List.filled_by(count, i => Size(i))
  add_face(edit mesh, floor.reversed())
  add_face(edit mesh, floor.map(i => count + i))
  for i in floor {
    next = (i + 1) % count
    add_face(edit mesh, [i, next, count + next, count + i])
  }

  mesh
}

// It's 30 m by 24 m and 10 m tall, with a courtyard of 12 m by 12 m. Its faces are four outer
// walls, four inner walls from the south one onward, four of the roof and four of the floor.
pub fn courtyard_block() -> Mesh {
  var mesh = Mesh {}
  for z in [0.0, 10.0] {
    for (x, y) in [(0, 0), (30, 0), (30, 24), (0, 24), (8, 8), (20, 8), (20, 20), (8, 20)] {
      add_point(edit mesh, at(F64(x), F64(y), z))
    }
  }

  for (low, high) in [(0, 8), (12, 4), (8, 12), (4, 0)] {
    for i in 0..4 {
      add_face(edit mesh, [low + i, low + (i + 1) % 4, high + (i + 1) % 4, high + i])
    }
  }

  mesh
}

// That block with no floor. Its courtyard's walls begin at the height of `lift`.
pub fn floorless_block(lift: F64 = 0.0) -> Mesh {
  var mesh = without(courtyard_block(), [12, 13, 14, 15])
  for edit point in mesh.points[4..8] { point.position.z = lift }
  mesh
}

// The plots that are `built` on, of a block of 7 by 7. Each is 2 m by 3 m and has a roof of its
// own, 4 m up, but no floor. Yards that touch at a corner share a point on the ground.
pub fn floorless_plots(built: [(Int, Int)]) -> Mesh {
  var mesh = Mesh {}
  for i in 0..128 {
    add_point(edit mesh, at(2.0 * F64(i % 8), 3.0 * F64(i / 8 % 8), 4.0 * F64(i / 64)))
  }

  for (x, y) in built {
    ring = [0, 1, 9, 8].map(step => Size(x + 8 * y + step))
    add_face(edit mesh, ring.map(corner => Size(corner + 64)))
    for i, (dx, dy) in [(0, -1), (1, 0), (0, 1), (-1, 0)] {
      (from, to) = (ring[i], ring[(i + 1) % 4])
      if not built.has((x + dx, y + dy)) { add_face(edit mesh, [from, to, to + 64, from + 64]) }
    }
  }

  mesh
}

// Adds a cube whose sides are cut into 1 m squares, each as two triangles.
pub fn add_tiled_cube(edit mesh: Mesh, low: Position, size: Int) {
  var points = Map<(Int, Int, Int), Size>()
  for side in 0..6 {
    level = side % 2 * size
    for cell in 0..size * size {
      var ring = List<Size>()
      for (across, up) in [(0, 0), (1, 0), (1, 1), (0, 1)] {
        (u, v) = (cell % size + across, cell / size + up)
        (x, y, z) = [(level, u, v), (v, level, u), (u, v, level)][side / 2]
        point = points.get_or_insert((x, y, z), mesh.points.size)
        if point == mesh.points.size { add_point(edit mesh, low + at(F64(x), F64(y), F64(z))) }
        ring.push(point)
      }

      if level == 0 { ring.reverse() }
      add_face(edit mesh, ring[..3])
      add_face(edit mesh, [ring[0], ring[2], ring[3]])
    }
  }
}

pub fn tiled_cube(size: Int) -> Mesh {
  var mesh = Mesh {}
  add_tiled_cube(edit mesh, at(0, 0, 0), size)
  mesh
}

pub fn moved(take mesh: Mesh, move: fn(Position) -> Position) -> Mesh {
  for edit point in mesh.points { point.position = move(point.position) }
  mesh
}

pub fn flipped(take mesh: Mesh, faces: [Size]) -> Mesh {
  for face in faces { mesh.faces[face].corners.reverse() }
  mesh
}

pub fn without(take mesh: Mesh, faces: [Size]) -> Mesh {
  for face in reverse faces.sorted() { _ = mesh.faces.remove(face) }
  mesh
}

// Gives each of these faces its own copies of its points, moved by `shift`.
pub fn detached(take mesh: Mesh, faces: [Size], shift: Position = at(0, 0, 0)) -> Mesh {
  for face in faces {
    for i in 0..mesh.faces[face].corners.size {
      position = mesh.points[mesh.faces[face].corners[i]].position + shift
      mesh.faces[face].corners[i] = mesh.points.size
      add_point(edit mesh, position)
    }
  }

  mesh
}

// A way to stand on the map. Each angle is in radians.
pub data Turn { bearing: u8, tilt: u8?, shift: u8 }

// Turns a place, moves it to map coordinates, and rounds those to the millimeter.
pub fn surveyed(place: Position, turn: Turn) -> Position {
  tilted = Quat.from_rotation_vector(at(0.6, 0.8, 0) * F64(turn.tilt else 0)).rotate(place)
  turned = Quat.from_rotation_vector(at(0, 0, F64(turn.bearing))).rotate(tilted)
  origin = at(691_234.567, 5_334_987.123, 519.3) + at(0.31, 0.57, 0.83) * F64(turn.shift) / 1000.0
  (origin + turned).map(part => part.round_to(3))
}

// The mesh as it's surveyed, or just as it is if there's no turn.
pub fn placed(take mesh: Mesh, turn: Turn?) -> Mesh {
  if turn is some(how) { moved(mesh, place => surveyed(place, how)) } else { mesh }
}

// Outlines that touch themselves, with the area of each.
pub const touching_outlines: List<(List<(F64, F64)>, F64)> = [
  // A slit leads to a courtyard, and its two sides have different corners.
  (
    [
      (0, 0), (4, 0), (4, 1), (4, 3), (2, 3), (2, 6), (7, 6), (7, 3), (4, 3), (4, 2), (4, 0),
      (9, 0), (9, 9), (0, 9),
    ],
    66.0,
  ),
  // A wing comes round and ends against the middle of a wall.
  ([(0, 0), (9, 0), (9, 9), (2, 9), (2, 7), (7, 7), (7, 2), (2, 2), (2, 11), (0, 11)], 60.0),
  // A notch reaches the far side.
  ([(0, 0), (9, 0), (9, 4), (7, 4), (5, 0), (3, 4), (0, 4)], 28.0),
]
