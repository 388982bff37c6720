import ../rules/boxes { at }
import ../samples/files { hall, outcome }
import ./trials { box_after, trial }

test "of faces with the same ring, the first is kept" {
  mended = trial("{hall}\nf 7 8 5 6\nf 8 7 6 5 # again\n")
  expect mended.deeds == ["repeat: 15 16"] and mended.text == "{hall}\n"
}

expect trial("{hall}\nf 5 7 6 8").deeds.count(deed => deed.starts_with("repeat")) == 0

test "both sides of a party wall go, once its points are joined" {
  text = "{hall}\n{box_after(8, at(10, 0, 0), at(16, 8, 6))}"
  expect not trial(text).differs
  mended = trial(text, is_joining: true)
  expect mended.deeds[1..] == ["party_wall: 11 27"]
  expect mended.text.lines().count(line => line.starts_with("f")) == 10
  expect outcome(mended.text) == ["Watertight", "768 m³"]
}

test "a building that's given twice keeps its first faces" {
  text = "{hall}\n{box_after(8, at(0, 0, 0), at(10, 8, 6))}"
  mended = trial(text, is_joining: true)
  expect mended.deeds[1..] == List.filled_by(6, i => "repeat: {23 + i}")
  expect mended.text == "{text.lines()[..22].join("\n")}\n"
  expect outcome(mended.text) == ["Watertight", "480 m³"]
}

test "party walls that meet at an edge all go" {
  boxes = [(10.0, 0.0), (0.0, 8.0), (10.0, 8.0)]
  var text: Text = hall
  for i, (x, y) in boxes {
    text.add("\n{box_after(8 * i + 8, at(x, y, 0), at(x + 10.0, y + 8.0, 6))}")
  }

  expect outcome(trial(text, is_joining: true).text) == ["Watertight", "1,920 m³"]
}
