import ../defects/rooms { Plan, picked_faces }
import ../samples/samples { Sample }
import ../testing/files { hall, hall_with }
import ../testing/findings { outcome }
import ../testing/meshes { add_face, add_point, at, box, detached, flipped, without }
import ../testing/trials { copy_of, mend_of, trial }

test "a box with no floor and a reversed wall gets a fill and a turned face" {
  text = hall_with([(9, ""), (11, "f 6 7 3 2")])
  mended = trial(text)
  expect mended.deeds == ["fill of 80 m²: 1 2 3 4 9 10 11 12", "turned: 10"]
  expect mended.text == "{hall_with([(9, "")])}\nf 1 4 3 2"
}

test "a box of loose faces is mended only with joining on, and keeps all 24 points" {
  points = hall.lines()[8..]
    .flat_map(face => {
      face.words().list()[1..].map(word => Text(hall.lines()[(word.to_int() else 0) - 1]))
    })
    .join("\n")
  text = "{points}\nf 1 2 3 4\nf 8 7 6 5\nf 9 10 11 12\nf 13 14 15 16\nf 17 18 19 20\nf 21 22 23 24"
  expect trial(text).deeds.is_empty()
  mended = trial(text, is_joining: true)
  expect mended.text.starts_with("{points}\nf") and mended.text.lines().size == 30
  expect outcome(mended.text) == ["Watertight", "480 m³"]
}

test "the chapel is watertight once it's joined and its canopy is struck out" {
  mended = trial(Sample.chapel.text, is_joining: true)
  expect mended.deeds == [
    "joined: 73 74 75 76 92 93 96 98 101 102 103 104",
    "fill of 46.86 m²: 17 19 30 32 37 49 50 52",
    "turned: 38",
  ]

  expect outcome(mended.text).map(said => Text(said.cut(':').0))
    == ["Not watertight", "Free edge", "Edge shared by 3 faces"]
  expect outcome(trial(Sample.chapel.text, struck: [147], is_joining: true).text)
    == ["Watertight", "3,057.33 m³"]
}

test "the mill is watertight once its unreadable line is struck out" {
  mended = trial(Sample.mill.text)
  expect mended.deeds
    == ["repeat: 87", "crack: 24 31", "turned_shell: 57 58 59 60 61 62 63 64 65 66"]
  expect mended.text.lines()[30] == "f 18 17 4 3 21"
  expect outcome(mended.text) == ["Closed, but faulty", "Line left out: 87"]
  expect outcome(trial(Sample.mill.text, struck: [88]).text) == ["Watertight", "2,393.76 m³"]
}

table Ending | text: Str {
  unix       | "\n"
  windows    | "\r\n"
  old_mac    | "\r"
}

// How a file is written. Each line gets the next of the `endings`.
data Style {
  is_off: Bool,
  endings: List<Ending>,
  has_mark: Bool,
  ends_open: Bool,
  counts_back: Bool,
}

// Each line has its ending, and a comment that isn't UTF-8 and names the line.
fn lines_of_file(mesh: Mesh, style: Style) -> List<List<u8>> {
  var codes: List<Text> = [
    if style.is_off { "OFF {mesh.points.size} {mesh.faces.size} 0" } else { "o" },
  ]
  for point in mesh.points {
    place = [point.position.x, point.position.y, point.position.z].map(part => part.to_fixed(4))
    codes.push("{if style.is_off { "" } else { "v " }}{place.join(" ")}")
  }

  first = if style.counts_back { -mesh.points.size } else { 1 }
  for face in mesh.faces {
    codes.push(
      if style.is_off {
        "{face.corners.size} {face.corners.map(corner => "{corner}").join(" ")} 9 9 9"
      } else {
        "f  {face.corners.map(corner => "{first + corner}/7").join("\t")}"
      }
    )
  }

  List.filled_by(codes.size, i => {
    ending = style.endings.get(i % (style.endings.size + 1)) else Ending.unix
    concat([
      if i == 0 and style.has_mark { "\u{feff}" } else { "" },
      "{codes[i]} # ",
      [0xdf],
      "{i + 1};",
      if i + 1 == codes.size and style.ends_open { "" } else { ending.text },
    ])
  })
}

// Whether the lines that no change names are all in the copy, in order and byte for byte. The first
// line may have OFF's counts.
fn keeps_other_lines(made: Mend, mended: MendedCopy, lines: [List<u8>], point_count: Int) -> Bool {
  named = Set.of(
    made.changes
      .filter(change => change.deed is not :fill(_, _) | :left_open(_) | :spared | :folded)
      .flat_map(change => change.lines)
  )
  var rest = mended.file.bytes[..]
  for index, line in lines {
    if index == 0 or (index > point_count and named.has(index + 1)) { continue }
    (_, some(after)) = rest.cut_bytes(line) else return false
    rest = after
  }

  true
}

data Damage { reversed: List<u8>, loose: List<u8>, repeated: List<u8>, missing: u8? }

test "a damaged building is mended to hold what its rooms hold, and its other lines are kept" (
  drawn: Plan,
  damage: Damage,
  style: Style,
) {
  plan = drawn.made_sound()
  sound = plan.mesh()

  // Faces that are picked at random are seldom most of a hollow, so it's also tried turned over.
  (picked, hollow) = (picked_faces(sound, damage.reversed), each([], plan.hollow_faces()))
  reversed =
    picked.filter(face => not hollow.has(face)) + hollow.filter(face => not picked.has(face))
  missing = picked_faces(sound, if damage.missing is some(pick) { [pick] } else { [] })
  var built = without(flipped(copy sound, reversed), missing)
  for face in picked_faces(built, damage.repeated) {
    add_face(edit built, built.faces[face].corners.reversed())
  }

  built = detached(built, picked_faces(built, damage.loose))
  lines = lines_of_file(built, style)
  made = mend_of(lines.flatten(), is_joining: true)
  mended = copy_of(made)
  expect keeps_other_lines(made, mended, lines, built.points.size)

  // A hollow that mostly points outward is a solid inside another, and that defect stays. A fill
  // points the way that most of its rim does, and either way if that's evenly split.
  outward = reversed.filter(face => not missing.has(face))
  lead = missing.sum(face => plan.lead_round(face, outward))
  is_buried = mended.findings.verdict is :flawed
  expect (lead <= 0 and is_buried == plan.has_solid_for_hollow(outward))
    or (lead >= 0 and is_buried == plan.has_solid_for_hollow(outward + missing))
  if is_buried {
    expect mended.findings.defects.map(found => found.kind) == [:buried]
  } else {
    expect mended.findings.verdict is :watertight(volume)
      and (volume - plan.volume()).abs() < 1.0e-5
  }
}

test "none of the steps changes a sound building" (drawn: Plan) {
  var revision = Revision(drawn.made_sound().mesh())
  expect take_steps(edit revision, 0.001, false, Choices {}).is_empty()
}

type Corner = Size where it < 14
type Corners = List<Corner> where it.size <= 6

test "any faces at all, with any choices, make a copy that has the same points and opens as it's shown" (
  faces: List<Corners>,
  missing: List<u8>,
  struck: List<u8>,
  is_joining: Bool,
  style: Style,
) {
  // The last points lie along the box's edges or on its corners, and one more isn't in the file.
  var built = without(box(), picked_faces(box(), missing).filter(face => face > 0))
  for place in [at(1, 0, 0), at(0.5, 0, 5), at(1, 0, 5), at(0, 0, 5), at(2, 3, 0.0005)] {
    add_point(edit built, place)
  }

  for corners in faces { add_face(edit built, corners.map(corner => Size(corner))) }
  lines = lines_of_file(built, style)
  made =
    mend_of(lines.flatten(), struck: struck.map(line => Int(line) % 32), is_joining: is_joining)
  if made.proposal is :no_face_left { return }
  :ready(mended) = made.proposal else panic("the copy was misread")
  expect keeps_other_lines(made, mended, lines, built.points.size)
  reopened = Source.read("copy", mended.file.bytes).mesh
  expect reopened.points.map(point => point.position) == built.points.map(point => point.position)
  expect Report.as_written(reopened, 0.001) == mended.findings
  expect made.differs == (mended.file.bytes != lines.flatten())
}
