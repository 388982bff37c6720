// A mesh as its file gives it. Each point and face remembers the line that it came from.
import vectors { Vec3 }

pub type Position = Vec3<F64>

// `number` is what the file's faces call this point.
pub data Point { position: Position, number: Int, line: Int }

// `corners` are indexes into the mesh's points. `label` is the name of the face's group, if any.
pub data Face { corners: List<Size>, line: Int, label: Text = "" }

pub type Reason =
  | bad_coordinates
  | bad_corner(word: Text)
  | no_such_point(number: Int)
  | skipped_point(number: Int)
  | too_few_corners
  | unknown_statement

pub fn Reason.is_about_a_face(self) -> Bool { self is not :bad_coordinates | :unknown_statement }

// A line that couldn't be used. It's reported, since it may have been part of the building.
pub data Skipped { line: Int, reason: Reason }

// Where a line goes on in the next, `last_lines` has the line that it ends on, by its first.
pub data Mesh {
  points: List<Point> = [],
  faces: List<Face> = [],
  skipped: List<Skipped> = [],
  last_lines: Map<Int, Int> = Map(),
}

pub fn Mesh.position(self, point: Size) -> Position { @points[point].position }
pub fn Mesh.distance(self, a: Size, b: Size) -> F64 { (@position(a) - @position(b)).length() }

pub fn Mesh.lines_of(self, points: [Size], faces: [Size]) -> List<Int> {
  firsts = points.map(point => @points[point].line) + faces.map(face => @faces[face].line)
  firsts.sorted().flat_map(first => @lines_from(first))
}

// A line, and any that it goes on in.
pub fn Mesh.lines_from(self, first: Int) -> List<Int> {
  List.filled_by(@last_line(first) - first + 1, i => first + i)
}

pub fn Mesh.last_line(self, first: Int) -> Int { @last_lines.get(first) else first }

// The first line of each face, whether or not it could be read, in order.
pub fn Mesh.face_lines(self) -> List<Int> {
  unread = @skipped.filter(skipped => skipped.reason.is_about_a_face())
  (@faces.map(face => face.line) + unread.map(skipped => skipped.line)).sorted()
}
