// What the readers of every format share: points and faces as written, and turning them into a
// mesh.
import ../rules/mesh { Face, Mesh, Point, Position, Reason, Skipped }
import ../rules/sides { tidy_ring }

// No map has coordinates this large, and below it an area or a volume can't overflow.
const largest_coordinate = 1.0e12

// The points seem to carry their own numbers, which would be read as their first coordinates.
pub data NumberedPoints {}

data WrittenFace { numbers: List<Int>, line: Int, label: Text }

// `indexes` gives each point's place in the mesh by its number. It's none for a point that was
// skipped, which still uses up its number. `serials` has the first number of each point's line, if
// that has just four.
pub type Draft {
  pub readonly next_number: Int,
  indexes: Map<Int, Size?> = Map(),
  serials: List<F64?> = [],
  faces: List<WrittenFace> = [],
  mesh: Mesh = Mesh {},
}

pub fn Draft.new(first_number: Int) -> Draft { Draft { next_number: first_number } }

pub fn Draft.skip(edit self, line: Int, reason: Reason) {
  @mesh.skipped.push(Skipped { line, reason })
}

pub fn Draft.add_point(edit self, line: Int, words: [Text]) {
  number = @next_number
  @next_number += 1
  @serials.push(first_of_four_numbers(words))
  if parse_position(words) is some(position) {
    @indexes[number] = @mesh.points.size
    @mesh.points.push(Point { position, number, line })
  } else {
    @indexes[number] = none
    @skip(line, :bad_coordinates)
  }
}

pub fn Draft.add_face(edit self, line: Int, take numbers: List<Int>, label: Str = "") {
  @faces.push(WrittenFace { numbers, line, label })
}

// Faces are looked up last, since one may come before its points.
pub fn Draft.finish(self) -> Mesh {
  if @serials.size >= 3 and (@counts_up_from(0) or @counts_up_from(1)) { fail NumberedPoints {} }
  var finished = @mesh
  for face in @faces {
    corners = @look_up(face.numbers) catch reason {
      finished.skipped.push(Skipped { line: face.line, reason })
      continue
    }

    finished.faces.push(Face { corners, line: face.line, label: face.label })
  }

  finished.skipped.sort_by(skipped => skipped.line)
  finished
}

fn Draft.counts_up_from(self, first: Int) -> Bool {
  for i, serial in @serials {
    if serial != F64(first + i) { return false }
  }

  true
}

fn Draft.look_up(self, numbers: [Int]) -> List<Size> {
  var corners = List<Size>()
  for number in numbers {
    index = @indexes.get(number) else fail Reason.no_such_point(number)
    corners.push(index else fail Reason.skipped_point(number))
  }

  tidy_ring(corners) else fail Reason.too_few_corners
}

fn first_of_four_numbers(words: [Text]) -> F64? {
  if words.size != 4 or words.any(word => word.to_float()?.is_finite() != true) { return none }
  words[0].to_float()
}

// Words after the third are a weight or a color.
fn parse_position(words: [Text]) -> Position? {
  [x, y, z, ..] = words else return none
  Position { x: try parse_coordinate(x), y: try parse_coordinate(y), z: try parse_coordinate(z) }
}

fn parse_coordinate(word: Str) -> F64? {
  value = try word.to_float()
  if value.abs() <= largest_coordinate { value } else { none }
}
