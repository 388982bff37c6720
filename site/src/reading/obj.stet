// Reads Wavefront OBJ, where "v x y z" is a point and "f 1 2 3" is a face.
import ../rules/mesh { Mesh, Reason }
import ./draft { Draft }
import ./statements { Statement }

pub fn read_obj(statements: [Statement]) -> Mesh {
  var draft = Draft(1), label = ""
  for statement in statements {
    (line, rest) = (statement.line, statement.words[1..])
    match statement.words[0] {
      "v" => draft.add_point(line, rest)
      "f" => {
        numbers = parse_corners(rest, draft.next_number) catch reason {
          draft.skip(line, reason)
          continue
        }

        draft.add_face(line, numbers, label: label)
      }
      "g" | "o" => label = rest.join(" ")

      // Textures, normals, materials, loose lines and loose points don't bound a solid.
      "vt" | "vn" | "vp" | "s" | "mg" | "usemtl" | "mtllib" | "l" | "p" => continue

      // Nor do hints on how to render it.
      "lod" | "usemap" | "maplib" | "bevel" => continue
      "c_interp" | "d_interp" | "shadow_obj" | "trace_obj" => continue
      else => draft.skip(line, :unknown_statement)
    }
  }

  draft.finish()
}

// A corner such as "7/2/5" names its point first. A negative number counts back from the last
// point.
pub fn parse_corners(words: [Text], next_number: Int) -> List<Int> {
  var numbers = List<Int>()
  for word in words {
    number = word.cut('/').0.to_int() else fail Reason.bad_corner(word)
    numbers.push(if -next_number < number < 0 { next_number + number } else { number })
  }

  numbers
}
