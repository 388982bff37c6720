// The parts that a file names in its `o` lines. This is kept apart from the mesh, so that nothing
// that judges a mesh can depend on it.
import ../writing/splice { RawFile }
import ./statements { Statement, comment_start }

// The part that a file begins in.
pub const unnamed: Size = 0

// An `o` line. `part` is an index into the names.
pub data Heading { line: Int, part: Size }

// The headings are in the file's order. A name may have no faces.
pub data Naming { names: List<Text> = ["Unnamed"], headings: List<Heading> = [] }

// Names are told apart by their bytes, since those that aren't UTF-8 can decode to the same text.
pub fn Naming.read(bytes: [u8], statements: [Statement]) -> Naming {
  var naming = Naming {}, parts = Map<List<u8>, Size>()
  parts[""] = unnamed
  parts[naming.names[unnamed]] = unnamed
  file = RawFile(bytes)
  for statement in statements {
    if statement.words[0] != "o" { continue }
    name = name_in(statement, file)
    part = parts.get_or_insert(name, naming.names.size)
    if part == naming.names.size { naming.names.push(name.utf8_lossy()) }
    naming.headings.push(Heading { line: statement.line, part })
  }

  naming
}

// The statement's words won't do, since the spaces within a name are part of it.
fn name_in(statement: Statement, file: RawFile) -> List<u8> {
  var rest = List<u8>()
  for line in file.lines[statement.line - 1..statement.last_line] {
    code = line.text[..comment_start(line.text)].trim()
    piece = (code.strip_suffix("\\") else code).trim()
    if not piece.is_empty() { rest.extend(concat([piece, " "])) }
  }

  rest["o".size..].trim()
}

// The part that a line of the file comes under.
pub fn Naming.part_at(self, line: Int) -> Size { @heading_over(line)?.part else unnamed }

pub fn Naming.heading_over(self, line: Int) -> Heading? { @headings[..@count_up_to(line)].last() }
pub fn Naming.heading_after(self, line: Int) -> Heading? { @headings.get(@count_up_to(line)) }

fn Naming.count_up_to(self, line: Int) -> Size {
  @headings.partition_point(heading => heading.line <= line)
}
