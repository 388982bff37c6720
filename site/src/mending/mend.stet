// Proposes a mended copy of a file. What's said of the copy comes from reading its bytes afresh.
import ../defects/report { Report }
import ../reading/source { Source }
import ../rules/mesh { Mesh }
import ../writing/revision { Revision, Written, write_revision }
import ./change { Change, Choices, Mark }
import ./cracks { close_cracks }
import ./filling { Gaps, fill_holes }
import ./joining { join_points }
import ./repeats { remove_repeats }
import ./striking { strike_out }
import ./turning { turn_faces }

// `origins` has the source's number for each of the copy's lines that isn't new. `marks` are by the
// copy's faces, and `places` has the copy's index for each of the revision's.
pub type MendedCopy {
  pub readonly file: Frozen<Source>,
  pub readonly findings: Report,
  pub readonly origins: List<Int?>,
  pub readonly marks: List<Mark>,
  pub readonly places: List<Size?>,
}

// A copy is `misread` if a stray mark or backslash in the source would change what it means.
pub type Proposal = ready(MendedCopy) | no_face_left | misread

// `differs` says whether the copy's bytes do, since a fill can put back just what was struck out.
pub type Mend {
  pub readonly changes: List<Change>,
  pub readonly proposal: Proposal,
  pub readonly differs: Bool,
}

// `reach` is how near two points have to be to count as duplicates.
pub fn Mend.new(opened: Source, reach: F64, is_joining: Bool, choices: Choices) -> Mend {
  var revision = Revision(opened.mesh)
  changes = take_steps(edit revision, reach, is_joining, choices)
  written = write_revision(opened, revision)
  differs = written.spliced.bytes != opened.bytes
  Mend { changes, proposal: read_back(opened, revision, written, reach), differs }
}

pub fn Mend.mended(self) -> read MendedCopy? {
  if @proposal is :ready(mended) { mended } else { none }
}

pub fn Mend.file_to_save(self) -> read Source? {
  if @differs and @proposal is :ready(mended) { mended.file.value } else { none }
}

fn take_steps(
  edit revision: Revision,
  reach: F64,
  is_joining: Bool,
  choices: Choices,
) -> List<Change> {
  var changes = strike_out(edit revision, choices.struck)
  if is_joining { changes.extend(join_points(edit revision, reach)) }
  changes.extend(remove_repeats(edit revision.mesh))
  var gaps = Gaps(revision.mesh, reach)
  cracks = close_cracks(edit revision.mesh, gaps.found)
  if not cracks.is_empty() { gaps = Gaps(revision.mesh, reach) }
  first_new = revision.mesh.faces.size
  fills = fill_holes(edit revision.mesh, gaps, choices.unticked)
  changes + cracks + fills + turn_faces(edit revision, first_new)
}

fn read_back(opened: Source, revision: Revision, written: Written, reach: F64) -> Proposal {
  if written.faces.is_empty() { return :no_face_left }
  file = Source.read(name_of_copy(opened.name), written.spliced.bytes) catch _ { return :misread }
  is_as_meant = has_same_points(file.mesh, opened.mesh)
    and file.mesh.faces.map(face => face.corners) == written.faces.map(face => revision.ring(face))
    and file.mesh.skipped.size == revision.mesh.skipped.size
  if not is_as_meant { return :misread }

  var places: List<Size?> = List.filled(revision.mesh.faces.size, none), marks = List<Mark>()
  for place, face in written.faces {
    places[face] = place
    marks.push(match opened.mesh.faces.get(face) {
      some(before) => if before.corners == file.mesh.faces[place].corners {
        :kept
      } else {
        :changed
      }
      none => :new
    })
  }

  findings = Report.as_written(file.mesh, reach)
  :ready(MendedCopy {
    file: Frozen.of(file),
    findings,
    origins: written.spliced.origins,
    marks,
    places,
  })
}

fn has_same_points(one: Mesh, other: Mesh) -> Bool {
  one.points.size == other.points.size and every i, point in one.points {
    point.number == other.points[i].number and point.position == other.points[i].position
  }
}

pub fn name_of_copy(name: Str) -> Text {
  (stem, some(extension)) = name.cut_last('.') else return "{name}-mended"
  "{stem}-mended.{extension}"
}

expect ["chapel.obj", "no. 5.OFF", "chapel"].map(name => name_of_copy(name))
  == ["chapel-mended.obj", "no. 5-mended.OFF", "chapel-mended"]
