// Writes the files of small buildings for tests, and says what the page makes of them.
import ../defects/defect { Hole, Kind }
import ../defects/report { Report }
import ../reading/source { Source }
import ../rules/boxes { add_box, flipped }
import ../rules/mesh { Mesh, Position }
import ../wording/defect_words { title }
import ../wording/measures { volume_text }
import ../wording/verdict_words { headline }

// A box of 10 m by 8 m by 6 m. Its points are on lines 1 to 8, and its floor, its south, east,
// north and west walls and its roof on lines 9 to 14.
pub const hall = """
  v 0 0 0
  v 10 0 0
  v 10 8 0
  v 0 8 0
  v 0 0 6
  v 10 0 6
  v 10 8 6
  v 0 8 6
  f 1 4 3 2
  f 1 2 6 5
  f 2 3 7 6
  f 3 4 8 7
  f 4 1 5 8
  f 5 6 7 8
  """

// Another box, in 14 lines: its points, its floor, its roof, and then its walls.
pub fn box_from(low: Position, high: Position, is_hollow: Bool = false) -> Text {
  var mesh = Mesh {}
  add_box(edit mesh, low, high - low)
  file_of(if is_hollow { flipped(mesh, [0, 1, 2, 3, 4, 5]) } else { mesh })
}

// The points, and then the faces. Those count back from the last point, so files can be strung
// together.
pub fn file_of(mesh: Mesh) -> Text {
  points = mesh.points.map(point => "v {point.position.x} {point.position.y} {point.position.z}")
  faces = mesh.faces.map(face => {
    "f {face.corners.map(corner => "{Int(corner) - mesh.points.size}").join(" ")}"
  })

  (points + faces).join("\n")
}

// The headline, the total if there is one, and then each defect's title and lines.
pub fn outcome(text: Str) -> List<Text> {
  opened = Source.read("test", text) catch _ { panic("the file was refused") }
  findings = Report.as_written(opened.mesh, 0.001)
  var said: List<Text> = [headline(findings)]
  if findings.verdict is :watertight(volume) { said.push(volume_text(volume)) }
  for found in findings.defects {
    said.push("{title(found)}: {found.lines(opened.mesh).map(line => "{line}").join(" ")}")
  }

  said
}

// These are for comparing a hole by its figures alone.
pub fn hole_of(area: F64, length: F64) -> Kind { :hole(Hole { area, length, rims: [] }) }

pub fn without_rims(kind: Kind) -> Kind {
  if kind is :hole(hole) { hole_of(hole.area, hole.length) } else { kind }
}
