// Writes a file again with other faces, so that it differs as little as it can.
import ../reading/naming { Naming, unnamed }
import ../reading/obj { parse_corners }
import ../reading/off { is_off }
import ../reading/source { Source }
import ../reading/statements { Statement, split_statements }
import ../rules/mesh { Mesh }
import ../rules/sides { Ring }
import ./passage { Passage }
import ./splice { Edits, RawFile, Spliced }

// The mesh has the source's points. Its faces are the source's, one for one, and then any new ones.
// A face that's removed has no corners, and a line that's struck out is no longer skipped. A new
// face has the line of a face whose part it joins.
//
// A changed face has the stand-ins for its corners in the same order, and any that it gains come
// after its first. If it's one of the `turned`, it's then written backward.
pub data Revision { mesh: Mesh, stand_ins: List<Size>, turned: Set<Size> = Set() }

pub fn Revision.new(mesh: Mesh) -> Revision {
  Revision { mesh, stand_ins: List.filled_by(mesh.points.size, point => Size(point)) }
}

pub fn Revision.ring(self, face: Size) -> Ring {
  corners = @mesh.faces[face].corners
  if @turned.has(face) { corners.reversed() } else { corners }
}

// `faces` has the revision's index for each face that was written, in the new file's order.
pub data Written { spliced: Spliced, faces: List<Size> }

// `unread_points` has the lines of points that couldn't be read, which still use up a number.
type Writer {
  before: read Mesh,
  after: read Revision,
  file: read RawFile,
  naming: read Naming,
  is_off: Bool,
  unread_points: List<Int>,
}

pub fn write_revision(opened: Source, revision: Revision) -> Written {
  (before, file) = (opened.mesh, RawFile(opened.bytes))
  header = split_statements(opened.lines[..before.points[0].line - 1])
  unread_points =
    before.skipped.filter(each => each.reason is :bad_coordinates).map(each => each.line)
  writer = Writer {
    before,
    after: revision,
    file,
    naming: opened.naming,
    is_off: is_off(header),
    unread_points,
  }

  var edits = Edits {}, placed = List<(Int, Size)>()
  still_skipped = Set.of(revision.mesh.skipped.map(each => each.line))
  struck = before.skipped.filter(each => not still_skipped.has(each.line))
  for each in struck { writer.delete(each.line, edit edits) }
  for index, face in before.faces {
    if revision.mesh.faces[index].corners.is_empty() {
      writer.delete(face.line, edit edits)
    } else {
      if revision.ring(index) != face.corners { writer.rewrite(index, edit edits) }
      placed.push((face.line, index))
    }
  }

  placed.extend(writer.add_new_faces(edit edits))
  faces = placed.sorted_by(((line, _)) => line).map(((_, face)) => face)
  if writer.is_off {
    writer.recount(header, faces.size - before.faces.size - struck.size, edit edits)
  }

  Written { spliced: file.splice(edits), faces }
}

fn Writer.delete(self, first_line: Int, edit edits: Edits) {
  for line in @before.lines_from(first_line) { edits.deleted.add(line) }
}

// OFF's counts follow its first word, on the same line or the next, and that of faces is the
// second.
fn Writer.recount(self, header: [Statement], more_faces: Int, edit edits: Edits) {
  if more_faces == 0 { return }
  (statement, place) = if header[0].words.size > 1 { (0, 2) } else { (1, 1) }
  passage = Passage(@file, @before.lines_from(header[statement].line))
  var words = passage.words()
  words[place] = "{@before.face_lines().size + more_faces}".bytes
  passage.rewrite(words, edit edits)
}

fn Writer.number_of(self, point: Size) -> Text { "{@before.points[point].number}" }

// Returns the line that each follows and its index, in the order that they're written.
fn Writer.add_new_faces(self, edit edits: Edits) -> List<(Int, Size)> {
  placed = @place_new_faces()
  var current = unnamed
  for (line, face) in placed {
    if not edits.added.has(line) {
      current = @naming.part_at(line)

      // A file's last line may end in a backslash, and would run on into the new face.
      if not edits.deleted.has(line) and @is_unfinished(line) { edits.added[line] = [""] }
    }

    edit added = edits.added.get_or_insert(line, [])
    if @part_of(face) != current { added.extend(@heading_for(face)) }
    current = @part_of(face)
    ring = @after.ring(face)
    first_word = if @is_off { "{ring.size}" } else { "f" }
    numbers = ring.map(point => @number_of(point))
    added.push("{first_word} {numbers.join(" ")}".bytes)
  }

  placed
}

// A new face follows the last face of its part, and its own last point.
fn Writer.place_new_faces(self) -> List<(Int, Size)> {
  var last_faces = Map<Size, Int>(), placed = List<(Int, Size)>()
  for line in @before.face_lines() { last_faces[@naming.part_at(line)] = line }
  for face in @before.faces.size..@after.mesh.faces.size {
    last_point = @after.ring(face).max() else continue
    part = @part_of(face)
    var line = @before.last_line(max(last_faces[part], @before.points[last_point].line))

    // It needs an `o` line of its own there, so it waits until no other line would come under that.
    if @naming.part_at(line) != part {
      line = if @naming.heading_after(line) is some(next) {
        next.line - 1
      } else {
        @file.lines.size
      }
    }

    placed.push((line, face))
  }

  placed.sorted_by(((line, face)) => (line, @part_of(face) != @naming.part_at(line)))
}

fn Writer.part_of(self, face: Size) -> Size { @naming.part_at(@after.mesh.faces[face].line) }

// The source's own lines are repeated, so the name is the same in any encoding.
fn Writer.heading_for(self, face: Size) -> List<List<u8>> {
  heading = @naming.heading_over(@after.mesh.faces[face].line) else return ["o"]
  @before.lines_from(heading.line).map(line => concat([@file.lines[line - 1].text]))
}

fn Writer.is_unfinished(self, line: Int) -> Bool { Passage(@file, [line]).is_unfinished() }

fn Writer.rewrite(self, face: Size, edit edits: Edits) {
  passage = Passage(@file, @before.lines_from(@before.faces[face].line))
  var words = passage.words()
  count = if @is_off { words[0].to_int() else panic("it was read") } else { words.size - 1 }
  var corners = @revise_corners(face, words[1..=count])
  if @after.turned.has(face) {
    corners = corners.reversed().map(some_words => some_words.reversed())
  }

  for i, some_words in corners { words[i + 1] = some_words.join(" ") }
  size = @after.mesh.faces[face].corners.size
  if @is_off and size != count { words[0] = "{size}".bytes }
  passage.rewrite(words, edit edits)
}

// What each corner's word becomes. That's nothing if the corner has gone, and more words if the
// face has gained corners after it.
fn Writer.revise_corners(self, face: Size, words: [List<u8>]) -> List<List<List<u8>>> {
  ring = @after.mesh.faces[face].corners
  points = @points_named(face, words)
  own = Set.of(points.map(point => @after.stand_ins[point]))
  has_gained = ring.any(corner => not own.has(corner))
  var revised = List<List<List<u8>>>(), next = 0
  for i, point in points {
    var some_words = List<List<u8>>()
    if ring.get(next) == @after.stand_ins[point] {
      number = words[i].cut('/').0
      texture = if has_gained { words[i][..0] } else { words[i][number.size..] }
      some_words.push(
        if ring[next] == point {
          concat([number, texture])
        } else {
          concat([@number_of(ring[next]), texture])
        }
      )
      next += 1
      while ring.get(next) is some(gained) and not own.has(gained) {
        some_words.push(@number_of(gained).bytes)
        next += 1
      }
    }

    revised.push(some_words)
  }

  revised
}

// A face may name a point twice running, so its words aren't always one for one with its corners.
fn Writer.points_named(self, face: Size, words: [List<u8>]) -> List<Size> {
  line = @before.faces[face].line
  next_number = 1
    + @before.points.partition_point(point => point.line < line)
    + @unread_points.partition_point(unread => unread < line)
  numbers = parse_corners(words.map(word => word.utf8_lossy()), next_number) catch _ {
    panic("it was read")
  }

  numbers.map(number => @before.points.partition_point(point => point.number < number))
}
