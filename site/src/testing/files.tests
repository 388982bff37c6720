// Writes the files of small buildings for tests.
import random
import ../reading/source { Source }
import ../rules/mesh { Mesh, Position }
import ./meshes { add_box, at, flipped }

pub fn source_of(bytes: [u8]) -> Source {
  Source.read("test", bytes) catch _ { panic("the file was refused") }
}

// A box of 10 m by 8 m by 6 m. Its points are on lines 1 to 8, and its floor, its south, east,
// north and west walls and its roof on lines 9 to 14.
pub const hall = """
  v 0 0 0
  v 10 0 0
  v 10 8 0
  v 0 8 0
  v 0 0 6
  v 10 0 6
  v 10 8 6
  v 0 8 6
  f 1 4 3 2
  f 1 2 6 5
  f 2 3 7 6
  f 3 4 8 7
  f 4 1 5 8
  f 5 6 7 8
  """

// Another box, in 14 lines that are in the hall's order. It's numbered as in file_of.
pub fn box_from(
  low: Position,
  high: Position,
  is_hollow: Bool = false,
  after: Int? = none,
) -> Text {
  var mesh = Mesh {}
  add_box(edit mesh, low, high - low)
  roof = mesh.faces.remove(1)
  mesh.faces.push(roof)
  file_of(if is_hollow { flipped(mesh, [0, 1, 2, 3, 4, 5]) } else { mesh }, after: after)
}

// `box` is the hall, or is written as it is.
pub fn without_floor(box: Str) -> Text {
  lines = box.lines()
  (lines[..8] + lines[9..]).join("\n")
}

// The points, and then the faces. Those count back from the last point, so files can be strung
// together, unless it's given how many points these come `after`.
pub fn file_of(mesh: Mesh, after: Int? = none) -> Text {
  first = if after is some(count) { count + 1 } else { -mesh.points.size }
  points = mesh.points.map(point => "v {point.position.x} {point.position.y} {point.position.z}")
  faces = mesh.faces.map(face => "f {face.corners.map(corner => "{first + corner}").join(" ")}")
  (points + faces).join("\n")
}

// The hall with a line replaced, or deleted if there's no text.
pub fn hall_with(edits: [(Int, Str)]) -> Text {
  var lines = hall.lines().map(line => Text(line))
  for (line, text) in edits { lines[line - 1] = text }
  lines.filter(line => not line.is_empty()).join("\n")
}

// A plot has a house and a garage. The house's faces are on lines 10 to 15, and the garage's on
// lines 25 to 30.
pub const house: Text = "o House\n{hall}"
pub const garage: Text = box_from(at(12, 0, 0), at(18, 5, 3), after: 8)
pub const plot: Text = "{house}\no Garage\n{garage}"

// The points are in random order, with the faces numbered to match. The line of the point that's
// `doubled` is written twice, so that all the later ones' numbers are out by one.
pub fn scrambled_file(mesh: Mesh, doubled: Int? = none, seed: u64 = 1) -> Text {
  var places = List.filled_by(mesh.points.size, i => i), rng = random.new(seed)
  rng.shuffle(edit places)
  var points = List.filled(places.size, Text(""))
  for i, point in mesh.points {
    points[places[i]] = "v {point.position.x} {point.position.y} {point.position.z}"
  }

  if doubled is some(place) { points.insert(place, copy points[place]) }
  faces = mesh.faces.map(face => "f {face.corners.map(corner => "{places[corner] + 1}").join(" ")}")
  (points + faces).join("\n")
}
