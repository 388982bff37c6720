// Writes the files of small buildings for tests.
import random
import ../rules/mesh { Mesh, Position }
import ./meshes { add_box, at, flipped }

// A box of 10 m by 8 m by 6 m. Its points are on lines 1 to 8, and its floor, its south, east,
// north and west walls and its roof on lines 9 to 14.
pub const hall = """
  v 0 0 0
  v 10 0 0
  v 10 8 0
  v 0 8 0
  v 0 0 6
  v 10 0 6
  v 10 8 6
  v 0 8 6
  f 1 4 3 2
  f 1 2 6 5
  f 2 3 7 6
  f 3 4 8 7
  f 4 1 5 8
  f 5 6 7 8
  """

// Another box, in 14 lines: its points, its floor, its roof, and then its walls.
pub fn box_from(low: Position, high: Position, is_hollow: Bool = false) -> Text {
  var mesh = Mesh {}
  add_box(edit mesh, low, high - low)
  file_of(if is_hollow { flipped(mesh, [0, 1, 2, 3, 4, 5]) } else { mesh })
}

// The points, and then the faces. Those count back from the last point, so files can be strung
// together.
pub fn file_of(mesh: Mesh) -> Text {
  points = mesh.points.map(point => "v {point.position.x} {point.position.y} {point.position.z}")
  faces = mesh.faces.map(face => {
    "f {face.corners.map(corner => "{Int(corner) - mesh.points.size}").join(" ")}"
  })

  (points + faces).join("\n")
}

// The hall with a line replaced, or deleted if there's no text.
pub fn hall_with(edits: [(Int, Str)]) -> Text {
  var lines = hall.lines().map(line => Text(line))
  for (line, text) in edits { lines[line - 1] = text }
  lines.filter(line => not line.is_empty()).join("\n")
}

// A box that's written as the hall is, after this many points.
pub fn box_after(point_count: Int, low: Position, high: Position, is_hollow: Bool = false) -> Text {
  points = [low.z, high.z].flat_map(z => {
    [(low.x, low.y), (high.x, low.y), (high.x, high.y), (low.x, high.y)].map(
      ((x, y)) => "v {x} {y} {z}"
    )
  })

  faces = hall.lines()[8..].map(line => {
    var numbers = line.words().list()[1..].map(word => "{(word.to_int() else 0) + point_count}")
    if is_hollow { numbers.reverse() }
    "f {numbers.join(" ")}"
  })

  (points + faces).join("\n")
}

// A box that's written as the hall is, less its floor.
pub fn floorless_after(point_count: Int, low: Position, high: Position) -> Text {
  lines = box_after(point_count, low, high).lines()
  (lines[..8] + lines[9..]).join("\n")
}

// A plot has a house and a garage. The house's faces are on lines 10 to 15, and the garage's on
// lines 25 to 30.
pub const house: Text = "o House\n{hall}"
pub const garage: Text = box_after(8, at(12, 0, 0), at(18, 5, 3))
pub const plot: Text = "{house}\no Garage\n{garage}"

// The points are in random order, with the faces numbered to match. The line of the point that's
// `doubled` is written twice, so that all the later ones' numbers are out by one.
pub fn scrambled_file(mesh: Mesh, doubled: Int? = none, seed: u64 = 1) -> Text {
  var places = List.filled_by(mesh.points.size, i => i), rng = random.new(seed)
  rng.shuffle(edit places)
  var points = List.filled(places.size, Text(""))
  for i, point in mesh.points {
    points[places[i]] = "v {point.position.x} {point.position.y} {point.position.z}"
  }

  if doubled is some(place) { points.insert(place, copy points[place]) }
  faces = mesh.faces.map(face => "f {face.corners.map(corner => "{places[corner] + 1}").join(" ")}")
  (points + faces).join("\n")
}
