// Reads OFF, which counts its points and faces first, and numbers the points from 0.
import ../rules/mesh { Mesh, Reason }
import ./draft { Draft }
import ./statements { Statement }

// The file doesn't have as many points and faces as it says, so there's no telling which is which.
pub data WrongCounts {}

pub fn is_off(statements: [Statement]) -> Bool {
  first = statements.first() else return false
  first.words[0] is "OFF" | "COFF" | "NOFF" | "CNOFF"
}

pub fn read_off(statements: [Statement]) -> Mesh {
  // The counts are either on the first line or on the one after it.
  (counts, body) = match statements {
    [first, ..] if first.words.size > 1 => (first.words[1..], statements[1..])
    [_, second, ..] => (second.words[..], statements[2..])
    else => fail WrongCounts {}
  }

  point_count = counts[0].parse_digits(10) else fail WrongCounts {}
  face_count = counts.get(1)?.parse_digits(10) else fail WrongCounts {}
  if body.size - point_count != face_count { fail WrongCounts {} }

  var draft = Draft(0)
  for point in body[..point_count] { draft.add_point(point.line, point.words) }
  for face in body[point_count..] {
    draft.add_face(face.line, parse_corners(face)) catch reason { draft.skip(face.line, reason) }
  }

  draft.finish()
}

// A face says how many corners it has. Whatever follows those is a color.
fn parse_corners(face: Statement) -> List<Int> {
  count = parse_number(face.words[0])
  if not (0 <= count < face.words.size) { fail Reason.too_few_corners }
  face.words[1..=count].map(word => parse_number(word))
}

fn parse_number(word: Str) -> Int { word.to_int() else fail Reason.bad_corner(word) }
