import ../testing/files { box_from, file_of, hall, hall_with, without_floor }
import ../testing/findings { described, outcome }
import ../testing/meshes { Turn, add_point, at, block, box, placed, touching_outlines, without }
import ../testing/trials { copy_of, mend_of, trial }

test "any one missing face is put back, the right way round" {
  line = each(9..=14)
  text = hall_with([(line, "")])
  mended = trial(text)
  expect mended.deeds.size == 1 and mended.text.starts_with("{text}\nf ")
  expect outcome(mended.text) == ["Watertight", "480 m³"]
}

test "a fill has its area and its rim's lines, and can be unticked" {
  text = hall_with([(14, "")])
  expect trial(text).deeds == ["fill of 80 m²: 5 6 7 8 10 11 12 13"]
  expect trial(text).text == hall
  made = mend_of(text, unticked: [mend_of(text).changes[0].points])
  expect made.changes.map(change => change.deed) == [:unticked(80.0)] and not made.differs
}

test "a fill that puts back just what was struck out changes nothing" {
  mended = trial(hall, struck: [14])
  expect mended.deeds.size == 2 and not mended.differs
}

// The names of the changes that are proposed for a file that's then left as it is.
fn reasons(text: Str) -> List<Text> {
  mended = trial(text)
  if mended.differs { ["it was changed"] } else { mended.deeds.map(deed => Text(deed.cut(':').0)) }
}

expect reasons(hall_with([(10, ""), (14, "")])) == ["left for bend"]
expect reasons(hall_with([(14, "f 5 6 7 99")])) == ["left for line_left_out"]
expect reasons(hall_with([(14, each("v 1 2", "curv 1 2"))])) == ["left for line_left_out"]
expect reasons(hall_with([(14, "f 5 7 6 8")])) == ["left for crossing"]
expect reasons(hall_with([(13, "v 0 0 6\nf 4 1 9 8"), (14, "")])) == ["left for seam"]

test "a roof that's unreadable or twisted is filled once it's struck out" {
  mended = trial(hall_with([(14, each("f 5 6 7 99", "f 5 7 6 8"))]), struck: [14])
  expect mended.text == hall
}

test "a rim is flat if no corner is over 2 mm from its plane" {
  // Raising one corner of a rectangle leaves each a quarter of that from the plane.
  expect trial(hall_with([(7, "v 10 8 6.008"), (14, "")])).differs
  expect reasons(hall_with([(7, "v 10 8 6.009"), (14, "")])) == ["left for bend"]
}

test "a rim that crosses itself just at a corner is left" {
  figure_eight = block([(0, 0), (4, 0), (4, 3), (4, 6), (6, 6), (6, 3), (0, 3)], 5.0)
  expect reasons(file_of(without(figure_eight, [1]))) == ["left for crossing"]
}

test "a gap with no width, between corners that are too far apart to join, is filled" {
  text = hall_with([(10, "v 5 0 6\nv 5.05 0 6\nf 1 2 6 9 5"), (14, "f 5 10 6 7 8")])
  expect outcome(text)[1].starts_with("Hole")
  expect outcome(trial(text).text) == ["Watertight", "480 m³"]
}

test "a thin slab with no floor is a loose sheet, and one that's a little taller is filled" {
  thin = without_floor(box_from(at(0, 0, 0), at(100, 80, 0.2), after: 0))
  expect described(thin) == ["Loose sheet: 8,000 m²"] and not trial(thin).differs
  taller = without_floor(box_from(at(0, 0, 0), at(100, 80, 0.25), after: 0))
  expect described(taller) == ["Hole: 8,000 m² open, with a rim of 4 edges and 360 m"]
  expect outcome(trial(taller).text) == ["Watertight", "2,000 m³"]
}

test "an OFF file's bytes are kept, though they aren't UTF-8" {
  body = hall.lines()[..8].map(line => line.replace("v ", "")).join("\r\n")
    + "\r\n4 0 3 2 1\r\n4 0 1 5 4\r\n4 1 2 6 5\r\n4 2 3 7 6\r\n4 3 0 4 7"
  start = concat(["OFF\r\n# Stra", [0xdf], "e\r\n"])
  mended = copy_of(mend_of(concat([start, "8 5 0\r\n", body])))
  expect mended.file.bytes == concat([start, "8 6 0\r\n", body, "\r\n4 4 5 6 7"])
  expect mended.findings.verdict == :watertight(480.0)
}

test "cracks that open into a hole are closed, and then just what's missing is filled" (
  turn: Turn,
) {
  var mesh = box()
  for y in [0.0, 3.0] { add_point(edit mesh, at(0.8, y, 5)) }
  mesh.faces[1].corners = [4, 8, 9, 7]
  if each(false, true) {
    add_point(edit mesh, at(0.3, 0, 5))
    mesh.faces[2].corners = [0, 1, 5, 10, 4]
  }

  mended = trial(file_of(placed(mesh, turn)))
  expect mended.deeds[..mended.deeds.size - 1].all(deed => deed.starts_with("crack"))
  expect mended.text.ends_with("\nf 6 7 10 9") and outcome(mended.text)[0] == "Watertight"
}

test "a rim that only touches itself gets one face, however it's turned" (turn: Turn) {
  // The first outline has duplicate points, which break its rim.
  (outline, _) = touching_outlines[each(1, 2)]
  mesh = placed(without(block(outline, 5.0), [1]), turn)
  expect mend_of(file_of(mesh)).changes.map(change => change.deed) is [:fill(_, 1)]
}
