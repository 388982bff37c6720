import ../defects/report { Report }
import ../testing/findings { described }

// The missing piece of roof is 6 m by √61 m, and the reversed wall is 6 m by 7 m.
expect described(Sample.chapel.text) == [
  "Hole: 46.86 m² open, with a rim of 4 edges and 27.62 m",
  "Free edge: 8 m along 3 edges",
  "Seam of duplicate points: 28 m long, with 4 extra points in the same place",
  "Reversed face: 42 m²",
  "Edge shared by 3 faces: Between points 66 and 67",
]

expect described(Sample.town_house.text) == [
  "Seam of duplicate points: 42 m long, with 4 extra points in the same place",
  "Seam of duplicate points: 42 m long, with 4 extra points in the same place",
  "Seam of duplicate points: 34 m long, with 4 extra points up to 0.4 mm off",
]

expect described(Sample.mill.text) == [
  "Line left out: Line 88 names point 99, which isn't in the file",
  "Crack: 14 m long, between 3 edges",
  "Shell inside out: 10 faces",
  "Repeated face: Given 2 times",
  "Edge shared by 3 faces: Between points 42 and 43",
  "Edge shared by 3 faces: Between points 42 and 46",
  "Edge shared by 3 faces: Between points 43 and 46",
]

expect described(Sample.courtyard.text).is_empty()

// The words on each defect's lines.
fn blamed_words(text: Str) -> List<List<Text>> {
  opened = Source.read("sample", text)
  Report.as_written(opened.mesh, 0.001).defects.map(found => {
    blamed = found.lines(opened.mesh).map(line => opened.lines[line - 1]).join(" ")
    blamed.replace("\\", "").words().list().map(word => Text(word))
  })
}

test "a defect's lines hold the same words, wherever the file's lines are broken" (
  sample: Sample,
  is_broken: List<Bool>,
) {
  var text = "", count = 0
  for line in sample.text.lines() {
    if line.starts_with("#") { continue }
    for word in line.words() {
      if is_broken.get(count % (is_broken.size + 1)) == true { text.add("\\\n") }
      text.add("{word} ")
      count += 1
    }

    text.add("\n")
  }

  expect blamed_words(text) == blamed_words(sample.text)
}
