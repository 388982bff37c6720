// Closed shells inside a house, whose faces disagree.
import ../defects/report { Report }
import ../parts/parts { find_parts }
import ../rules/mesh { Mesh, Position }
import ../testing/files { box_from, file_of, hall, house }
import ../testing/findings { described, listed, outcome }
import ../testing/meshes { Turn, add_box, at, detached, flipped, placed }
import ../testing/trials { copy_of, mend_of, trial }

fn room(after: Int) -> Text { box_from(at(1, 1, 1), at(5, 5, 5), after: after) }

fn hollow() -> Text {
  box_from(at(2, 2, 2), at(4, 4, 4), is_hollow: true, after: 8)
}

// The text with the faces on these lines reversed.
fn reversing(text: Str, numbers: [Int]) -> Text {
  var lines = text.lines().map(line => Text(line))
  for number in numbers {
    lines[number - 1] = "f {lines[number - 1].words().list()[1..].reversed().join(" ")}"
  }

  lines.join("\n")
}

test "a room with only its roof reversed stays a solid" {
  meant = "o House\n{hall}\no Room\n{room(8)}"
  text = reversing(meant, [30])
  expect described(text) == ["Reversed face: 16 m²"]
  expect outcome(text) == ["Closed, but faulty", "Reversed face: 30"]
  expect trial(text).deeds == ["turned: 30"] and trial(text).text == meant
  expect outcome(meant) == ["Closed, but faulty", "Solid inside another: 25 26 27 28 29 30"]
  mended = copy_of(mend_of(text))
  expect find_parts(mended.file.value, mended.findings).map(part => part.figure)
    == [:given(480.0, true), :given(64.0, true)]
}

test "a sound hollow within that room stays a hollow" {
  meant = "o House\n{hall}\n{hollow()}\no Room\n{room(16)}"
  expect trial(reversing(meant, [44])).text == meant
  expect outcome(meant)[0] == "Closed, but faulty"
}

test "a hollow stays one while no more than half of it points outward" {
  meant = "{hall}\n{hollow()}"
  expect trial(reversing(meant, each([28], [26, 27, 28]))).text == meant
  expect outcome(meant) == ["Watertight", "472 m³"]
}

test "among shells that lie four deep, just a solid's reversed roof is blamed and turned" {
  meant = [
    hall,
    box_from(at(1, 1, 1), at(9, 7, 5), is_hollow: true, after: 8),
    box_from(at(2, 2, 2), at(6, 6, 4), after: 16),
    box_from(at(3, 3, 2.5), at(4, 4, 3.5), is_hollow: true, after: 24),
  ].join("\n")
  text = reversing(meant, [42])
  expect described(text) == ["Reversed face: 16 m²"]
  expect outcome(text) == ["Closed, but faulty", "Reversed face: 42"]
  expect trial(text).deeds == ["turned: 42"] and trial(text).text == meant
  expect outcome(meant) == ["Watertight", "319 m³"]
}

test "a hollow that lacks a wall takes nothing off the house until it's filled, and isn't turned" {
  text = "{house}\no Void\n{hollow().replace("f 13 14 10 9\n", "")}"
  expect described(text) == ["Hole: 4 m² open, with a rim of 4 edges and 8 m"]
  expect listed(text) == ["House: 6, 480 m³", "Void: 5, not_closed"]
  mended = trial(text)
  expect mended.deeds.size == 1 and mended.text == "{text}\nf 9 13 14 10"
  expect outcome(mended.text) == ["Watertight", "472 m³"]
}

type Meters = Int where 1 <= it <= 4
type Mixed = Int where 0 < it < 63
type Setting = house | loose_walls | in_a_hollow | in_a_solid | round_a_hollow

// The room's faces come first. Each of the other shells is sound.
fn room_in(setting: Setting, size: Position) -> Mesh {
  var mesh = Mesh {}
  add_box(edit mesh, at(2, 2, 2), size)
  add_box(edit mesh, at(0, 0, 0), at(9, 9, 9))
  match setting {
    :house => return mesh
    :loose_walls => return detached(mesh, [6, 7, 8, 9, 10, 11])
    :in_a_hollow | :in_a_solid => add_box(edit mesh, at(1, 1, 1), at(7, 7, 7))
    :round_a_hollow => add_box(edit mesh, at(2.2, 2.2, 2.2), at(0.5, 0.5, 0.5))
  }

  if setting == :in_a_solid { mesh } else { flipped(mesh, [12, 13, 14, 15, 16, 17]) }
}

test "in any inner shell, just the faces that go against most of its area are blamed and turned" (
  size: (Meters, Meters, Meters),
  mixed: Mixed,
  turn: Turn?,
) {
  (x, y, z) = size
  areas: List<Int> = [x * y, x * y, x * z, y * z, x * z, y * z]
  faces: List<Size> = [0, 1, 2, 3, 4, 5]
  inward = faces.filter(face => (mixed >> face) & 1 == 1)
  is_solid = 2 * inward.sum(face => areas[face]) < areas.sum()
  wrong = faces.filter(face => inward.has(face) == is_solid)

  setting = each(Setting.all)
  var mesh = flipped(room_in(setting, at(F64(x), F64(y), F64(z))), inward)
  mesh = placed(mesh, turn)
  blamed = Report.as_written(mesh, 0.001).defects.filter(found => found.kind is :reversed(_))
  expect blamed.flat_map(found => found.faces).sorted() == wrong

  // What faces inward in a hollow is a solid that's inside out.
  island: List<Size> = if setting == :round_a_hollow and not is_solid {
    [12, 13, 14, 15, 16, 17]
  } else {
    []
  }

  mended = copy_of(mend_of(file_of(mesh)))
  expect mended.file.mesh.faces.map(face => face.corners)
    == flipped(mesh, wrong + island).faces.map(face => face.corners)
}
