// Closed shells inside a house, whose faces disagree.
import ../parts/parts { find_parts }
import ../rules/boxes { at }
import ../samples/files { hall, outcome }
import ./trials { box_after, described, mend_of, trial }

fn room(after: Int) -> Text { box_after(after, at(1, 1, 1), at(5, 5, 5)) }
fn hollow() -> Text { box_after(8, at(2, 2, 2), at(4, 4, 4), is_hollow: true) }

// The text with the faces on these lines reversed.
fn reversing(text: Str, numbers: [Int]) -> Text {
  var lines = text.lines().map(line => Text(line))
  for number in numbers {
    lines[number - 1] = "f {lines[number - 1].words().list()[1..].reversed().join(" ")}"
  }

  lines.join("\n")
}

test "a room with only its roof reversed stays a solid" {
  meant = "o House\n{hall}\no Room\n{room(8)}"
  text = reversing(meant, [30])
  expect described(text) == ["Reversed face: 16 m²"]
  expect outcome(text) == ["Closed, but faulty", "Reversed face: 30"]
  expect trial(text).deeds == ["turned: 30"] and trial(text).text == meant
  expect outcome(meant) == ["Closed, but faulty", "Solid inside another: 25 26 27 28 29 30"]
  :ready(mended) = mend_of(text).proposal else panic("there's no copy")
  expect find_parts(mended.file.value, mended.findings).map(part => part.figure)
    == [:given(480.0, true), :given(64.0, true)]
}

test "a sound hollow within that room stays a hollow" {
  meant = "o House\n{hall}\n{hollow()}\no Room\n{room(16)}"
  expect trial(reversing(meant, [44])).text == meant
  expect outcome(meant)[0] == "Closed, but faulty"
}

test "a hollow stays one while no more than half of it points outward" {
  meant = "{hall}\n{hollow()}"
  expect trial(reversing(meant, each([28], [26, 27, 28]))).text == meant
  expect outcome(meant) == ["Watertight", "472 m³"]
}
