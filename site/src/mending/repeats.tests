import ../testing/files { box_from, hall }
import ../testing/findings { outcome }
import ../testing/meshes { add_face, add_point, at }
import ../testing/trials { trial }

test "of faces with the same ring, the first is kept" {
  mended = trial("{hall}\nf 7 8 5 6\nf 8 7 6 5 # again\n")
  expect mended.deeds == ["repeat: 15 16"] and mended.text == "{hall}\n"
}

expect trial("{hall}\nf 5 7 6 8").deeds.count(deed => deed.starts_with("repeat")) == 0

test "both sides of a party wall go, once its points are joined" {
  text = "{hall}\n{box_from(at(10, 0, 0), at(16, 8, 6), after: 8)}"
  expect not trial(text).differs
  mended = trial(text, is_joining: true)
  expect mended.deeds[1..] == ["party_wall: 11 27"]
  expect mended.text.lines().count(line => line.starts_with("f")) == 10
  expect outcome(mended.text) == ["Watertight", "768 m³"]
}

test "a building that's given twice keeps its first faces" {
  text = "{hall}\n{box_from(at(0, 0, 0), at(10, 8, 6), after: 8)}"
  mended = trial(text, is_joining: true)
  expect mended.deeds[1..] == List.filled_by(6, i => "repeat: {23 + i}")
  expect mended.text == "{text.lines()[..22].join("\n")}\n"
  expect outcome(mended.text) == ["Watertight", "480 m³"]
}

test "party walls that meet at an edge all go" {
  boxes = [(10.0, 0.0), (0.0, 8.0), (10.0, 8.0)]
  var text: Text = hall
  for i, (x, y) in boxes {
    text.add("\n{box_from(at(x, y, 0), at(x + 10.0, y + 8.0, 6), after: 8 * i + 8)}")
  }

  expect outcome(trial(text, is_joining: true).text) == ["Watertight", "1,920 m³"]
}

test "a floor that a house shares with a story inside it stays" {
  story = "v 0 0 3\nv 10 0 3\nv 10 8 3\nv 0 8 3\n"
  walls = "f 1 2 10 9\nf 2 3 11 10\nf 3 4 12 11\nf 4 1 9 12\nf 9 10 11 12"
  mended = trial("{hall}\n{story}f 1 4 3 2\n{walls}")
  expect mended.deeds == ["repeat: 19"] and mended.text == "{hall}\n{story}{walls}"
  expect outcome(mended.text).map(said => Text(said.cut(':').0))
    == List.filled(1, Text("Not watertight")) + List.filled(4, Text("Edge shared by 3 faces"))
}

test "so does one that it shares with a lower copy, once that's joined" {
  mended = trial("{hall}\n{box_from(at(0, 0, 0), at(10, 8, 5), after: 8)}", is_joining: true)
  expect mended.deeds[1..] == ["repeat: 23"] and outcome(mended.text)[0] == "Not watertight"
}

test "so does one that it shares with a pyramid, whose faces fold on nothing" {
  mended = trial("{hall}\nv 5 4 3\nf 1 4 3 2\nf 1 2 9\nf 2 3 9\nf 3 4 9\nf 4 1 9")
  expect outcome(mended.text)[0] == "Not watertight" and mended.deeds == ["repeat: 16"]
}

test "the party wall of two whole houses goes, though one side of it is given twice" {
  text = "{hall}\n{box_from(at(10, 0, 0), at(20, 8, 6), after: 8)}{each("", "\nf 3 7 6 2")}"
  expect outcome(trial(text, is_joining: true).text) == ["Watertight", "960 m³"]
}

test "a party wall with one side reversed is only a repeat, and stays until it's struck out" {
  neighbor = box_from(at(10, 0, 0), at(20, 8, 6), after: 8).replace("f 12 9 13 16", "f 16 13 9 12")
  text = "{hall}\n{neighbor}"
  mended = trial(text, is_joining: true)
  expect mended.deeds[1..] == ["repeat: 27"] and mended.text.lines()[10] == "f 2 3 7 6"
  expect outcome(mended.text)[1..].map(said => Text(said.cut(':').0))
    == List.filled(4, Text("Edge shared by 3 faces"))
  expect outcome(trial(text, struck: [11, 27], is_joining: true).text) == ["Watertight", "960 m³"]
}

type Corner = Size where it < 5

// Which way a triangle runs round its corners.
fn is_rising(ring: [Size]) -> Bool { [0, 1, 2].count(i => ring[i] < ring[(i + 1) % 3]) == 2 }

test "among any faces, the first of its ring stays unless another has that ring the other way round" (
  drawn: List<(Corner, Corner, Corner)>,
) {
  var mesh = Mesh {}
  for corner in 0..5 { add_point(edit mesh, at(F64(corner), 0, 0)) }
  for (a, b, c) in drawn {
    if a != b and b != c and a != c { add_face(edit mesh, [a, b, c]) }
  }

  rings = mesh.faces.map(face => face.corners)
  _ = remove_repeats(edit mesh)
  for face, ring in rings {
    is_first = not rings[..face].any(other => other.sorted() == ring.sorted())
    has_back =
      rings.any(other => other.sorted() == ring.sorted() and is_rising(other) != is_rising(ring))
    if not is_first { expect mesh.faces[face].corners.is_empty() }
    if is_first and not has_back { expect mesh.faces[face].corners == ring }
  }
}
