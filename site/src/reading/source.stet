// A file that has been opened.
import ../rules/mesh { Mesh, Skipped }
import ./draft { NumberedPoints }
import ./naming { Naming }
import ./obj { read_obj }
import ./off { WrongCounts, is_off, read_off }
import ./statements { Statement, are_the_lines_of, split_lines, split_statements }

// Other files can't write these fields, and nothing here does, so a source is never altered.
pub type Source {
  pub readonly name: Text,
  pub readonly bytes: List<u8>,
  pub readonly lines: List<Text>,
  pub readonly mesh: Mesh,
  pub readonly naming: Naming,
}

pub type Refusal = not_a_mesh | wrong_counts | numbered_points | no_faces(first_skipped: Skipped?)

pub fn Source.read(name: Str, bytes: [u8]) -> Source {
  claim if succeeds {
    are_the_lines_of(bytes.utf8_lossy(), result.lines) and result.mesh.faces.size > 0
  }

  claim if succeeds { result.name == name and result.bytes == bytes }

  // Older exporters write names and comments in other encodings, which does the mesh no harm.
  lines = split_lines(bytes.utf8_lossy())
  statements = split_statements(lines)
  var mesh = read_mesh(statements) catch e {
    match e {
      WrongCounts(_) => fail Refusal.wrong_counts
      NumberedPoints(_) => fail Refusal.numbered_points
    }
  }

  if mesh.points.is_empty() { fail Refusal.not_a_mesh }
  if mesh.faces.is_empty() { fail Refusal.no_faces(mesh.skipped.first()) }
  for statement in statements {
    if statement.last_line > statement.line {
      mesh.last_lines[statement.line] = statement.last_line
    }
  }

  naming = if is_off(statements) { Naming {} } else { Naming.read(bytes, statements) }
  Source { name, bytes, lines, mesh, naming }
}

pub fn Source.blank() -> Source {
  Source { name: "", bytes: [], lines: [], mesh: Mesh {}, naming: Naming {} }
}

fn read_mesh(statements: [Statement]) -> Mesh {
  if is_off(statements) { read_off(statements) } else { read_obj(statements) }
}
