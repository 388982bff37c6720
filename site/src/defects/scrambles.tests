// Files whose points are in no order, and whose numbers are then put out by one. It's the time
// limits that these test, as well as the answers.
import random
import ../mending/trials { mend_of }
import ../rules/boxes { add_face, add_point, at }
import ../rules/mesh { Mesh, Position }
import ../samples/files { outcome }

// Adds a cube whose sides are cut into 1 m squares, each as two triangles.
pub fn add_tiled_cube(edit mesh: Mesh, low: Position, size: Int) {
  var points = Map<(Int, Int, Int), Size>()
  for side in 0..6 {
    level = side % 2 * size
    for cell in 0..size * size {
      var ring = List<Size>()
      for (across, up) in [(0, 0), (1, 0), (1, 1), (0, 1)] {
        (u, v) = (cell % size + across, cell / size + up)
        (x, y, z) = [(level, u, v), (v, level, u), (u, v, level)][side / 2]
        point = points.get_or_insert((x, y, z), mesh.points.size)
        if point == mesh.points.size { add_point(edit mesh, low + at(F64(x), F64(y), F64(z))) }
        ring.push(point)
      }

      if level == 0 { ring.reverse() }
      add_face(edit mesh, ring[..3])
      add_face(edit mesh, [ring[0], ring[2], ring[3]])
    }
  }
}

pub fn tiled_cube(size: Int) -> Mesh {
  var mesh = Mesh {}
  add_tiled_cube(edit mesh, at(0, 0, 0), size)
  mesh
}

// The points are in random order, with the faces numbered to match. The line of the point that's
// `doubled` is written twice, so that all the later ones' numbers are out by one.
pub fn scrambled_file(mesh: Mesh, doubled: Int? = none, seed: u64 = 1) -> Text {
  var places = List.filled_by(mesh.points.size, i => i), rng = random.new(seed)
  rng.shuffle(edit places)
  var points = List.filled(places.size, Text(""))
  for i, point in mesh.points {
    points[places[i]] = "v {point.position.x} {point.position.y} {point.position.z}"
  }

  if doubled is some(place) { points.insert(place, copy points[place]) }
  faces = mesh.faces.map(face => "f {face.corners.map(corner => "{places[corner] + 1}").join(" ")}")
  (points + faces).join("\n")
}

test "a large cube with one extra point line is found to be tangled, and is mended, in seconds" {
  set_time_limit(60s)
  (size, total) = each((20, "8,000 m³"), (40, "64,000 m³"))
  expect outcome(scrambled_file(tiled_cube(size))) == ["Watertight", total]
  text = scrambled_file(tiled_cube(size), doubled: 0)
  said = outcome(text)
  expect said[0] == "Closed, but faulty"
  expect said.count(line => line.starts_with("Faces cut through each other")) == 1
  expect mend_of(text).mended()?.findings.verdict == :flawed
}

// Each has about 9,600 triangles.
table Layout | count: Int | size: Int {
  one_shell  | 1          | 28
  two_shells | 2          | 20
  a_street   | 32         | 5
  a_town     | 800        | 1
}

type Damage = whole | face_missing | face_reversed | only_late_points

test "however a tangled file is built or damaged, it's judged and mended quickly, and has no total" {
  set_time_limit(60s)
  layout = each(Layout.all)
  var mesh = Mesh {}
  for i in 0..layout.count {
    add_tiled_cube(edit mesh, at(F64(i % 30), F64(i / 30), 0) * F64(layout.size + 2), layout.size)
  }

  damage = each(Damage.all)
  if damage == :face_missing { _ = mesh.faces.pop() }
  if damage == :face_reversed { mesh.faces[0].corners.reverse() }
  doubled = if damage == :only_late_points { mesh.points.size * 9 / 10 } else { 0 }
  :ready(mended) =
    mend_of(scrambled_file(mesh, doubled: doubled)).proposal else panic("there's no copy")
  expect mended.findings.verdict == :flawed
  expect mended.findings.defects.any(found => found.kind is :crossing(_))
}
