// Proposes a mended copy of a file. What's said of the copy comes from reading its bytes afresh.
import ../defects/report { Report }
import ../reading/source { Source }
import ../rules/mesh { Mesh }
import ../writing/revision { Revision, Written, write_revision }
import ./change { Change, Choices, Mark }
import ./cracks { close_cracks }
import ./filling { Gaps, fill_holes }
import ./joining { join_points }
import ./repeats { remove_repeats }
import ./striking { strike_out }
import ./turning { turn_faces }

// `origins` has the source's number for each of the copy's lines that isn't new. `marks` are by the
// copy's faces, and `places` has the copy's index for each of the revision's.
pub type MendedCopy {
  pub readonly file: Frozen<Source>,
  pub readonly findings: Report,
  pub readonly origins: List<Int?>,
  pub readonly marks: List<Mark>,
  pub readonly places: List<Size?>,
}

// A copy is `misread` if a stray mark or backslash in the source would change what it means.
pub type Proposal = ready(MendedCopy) | no_face_left | misread

// `differs` says whether the copy's bytes do, since a fill can put back just what was struck out.
pub type Mend {
  pub readonly changes: List<Change>,
  pub readonly proposal: Proposal,
  pub readonly differs: Bool,
}

// `reach` is how near two points have to be to count as duplicates, and `as_written` is the
// source's own report.
pub fn Mend.new(
  opened: Source,
  as_written: Report,
  reach: F64,
  is_joining: Bool,
  choices: Choices,
) -> Mend {
  claim if result.proposal is :ready(mended) {
    is_as_opened(mended, reach) and keeps_every_point(opened.mesh, mended.file.mesh)
  }

  // A watertight file has nothing to mend, unless the person asks for something.
  claim if as_written.verdict is :watertight(_) and not is_joining and choices.struck.size == 0 {
    result.changes.is_empty() and not result.differs
  }

  // What's offered for saving is never just the source again.
  claim if result.differs and result.proposal is :ready(mended) {
    mended.file.bytes != opened.bytes
  }

  var revision = Revision(opened.mesh), changes = List<Change>()
  if as_written.verdict is not :watertight(_) or is_joining or not choices.struck.is_empty() {
    changes = take_steps(edit revision, reach, is_joining, choices)
  }

  written = write_revision(opened, revision)
  differs = not changes.is_empty() and written.spliced.bytes != opened.bytes
  Mend { changes, proposal: read_back(opened, revision, written, reach), differs }
}

// The copy and its findings are just what opening its bytes gives, with joining off.
spec fn is_as_opened(mended: MendedCopy, reach: F64) -> Bool {
  reopened = Source.read(mended.file.name, mended.file.bytes) catch _ { return false }
  identical(reopened, mended.file.value)
    and identical(mended.findings, Report.as_written(reopened.mesh, reach))
}

spec fn keeps_every_point(before: Mesh, after: Mesh) -> Bool {
  after.points.size == before.points.size and every i in 0..before.points.size {
    (was, now) = (before.points[i], after.points[i])
    now.number == was.number
      and now.position.x == was.position.x
      and now.position.y == was.position.y
      and now.position.z == was.position.z
  }
}

pub fn Mend.mended(self) -> read MendedCopy? {
  if @proposal is :ready(mended) { mended } else { none }
}

pub fn Mend.file_to_save(self) -> read Source? {
  claim (result is not none) == (@differs and @proposal is :ready(_))
  claim if result is some(file) {
    @proposal is :ready(mended) and identical(file, mended.file.value)
  }

  if @differs and @proposal is :ready(mended) { mended.file.value } else { none }
}

fn take_steps(
  edit revision: Revision,
  reach: F64,
  is_joining: Bool,
  choices: Choices,
) -> List<Change> {
  var changes = strike_out(edit revision, choices.struck)
  if is_joining { changes.extend(join_points(edit revision, reach)) }
  changes.extend(remove_repeats(edit revision.mesh))
  var gaps = Gaps(revision.mesh, reach)

  // Closing the tip of a crack that opens into a hole can bring the rest of it to light.
  loop {
    cracks = close_cracks(edit revision.mesh, gaps.found)
    if cracks.is_empty() { break }
    changes.extend(cracks)
    gaps = Gaps(revision.mesh, reach)
  }

  first_new = revision.mesh.faces.size
  fills = fill_holes(edit revision.mesh, gaps, choices.unticked)
  changes + fills + turn_faces(edit revision, first_new)
}

fn read_back(opened: Source, revision: Revision, written: Written, reach: F64) -> Proposal {
  claim if result is :ready(mended) {
    mended.file.bytes == written.spliced.bytes
      and is_as_opened(mended, reach)
      and keeps_every_point(opened.mesh, mended.file.mesh)
  }

  if written.faces.is_empty() { return :no_face_left }
  file = Source.read(name_of_copy(opened.name), written.spliced.bytes) catch _ { return :misread }
  is_as_meant = has_same_points(file.mesh, opened.mesh)
    and file.mesh.faces.map(face => face.corners) == written.faces.map(face => revision.ring(face))
    and file.mesh.skipped.size == revision.mesh.skipped.size
  if not is_as_meant { return :misread }

  places = places_of(written.faces, revision.mesh.faces.size)
  marks = marks_of(opened.mesh, file.mesh, written.faces)
  findings = Report.as_written(file.mesh, reach)
  :ready(MendedCopy {
    file: Frozen.of(file),
    findings,
    origins: written.spliced.origins,
    marks,
    places,
  })
}

fn places_of(faces: [Size], count: Size) -> List<Size?> {
  var places: List<Size?> = List.filled(count, none)
  for place, face in faces { places[face] = place }
  places
}

fn marks_of(before: Mesh, after: Mesh, faces: [Size]) -> List<Mark> {
  List.filled_by(faces.size, place => {
    was = before.faces.get(faces[place]) else return Mark.new
    if was.corners == after.faces[place].corners { :kept } else { :changed }
  })
}

fn has_same_points(one: Mesh, other: Mesh) -> Bool {
  claim result == keeps_every_point(other, one)

  one.points.size == other.points.size and every i, point in one.points {
    point.number == other.points[i].number and point.position == other.points[i].position
  }
}

pub fn name_of_copy(name: Str) -> Text {
  (stem, some(extension)) = name.cut_last('.') else return "{name}-mended"
  "{stem}-mended.{extension}"
}

expect ["chapel.obj", "no. 5.OFF", "chapel"].map(name => name_of_copy(name))
  == ["chapel-mended.obj", "no. 5-mended.OFF", "chapel-mended"]
