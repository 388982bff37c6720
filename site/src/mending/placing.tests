// Which part a fill goes in, and where it's written.
import ../parts/estates { Building, Estate, file_of_estate }
import ../samples/samples { Sample }
import ../testing/files { file_of, garage, hall, plot }
import ../testing/findings { listed, parts_in }
import ../testing/meshes { floorless_block }
import ../testing/trials { copy_of, mend_of, trial }

const floor = "f 1 4 3 2"
const plot_parts: List<Text> = ["House: 6, 480 m³", "Garage: 6, 90 m³"]
const house_points: Text = hall.lines()[..8].join("\n")
const house_walls: Text = hall.lines()[9..].join("\n")

test "the house's new floor follows its last face, and is the face that's marked as new" {
  text = plot.replace("{floor}\n", "")
  lines = trial(text).text.lines().map(line => Text(line))
  expect lines[14..16] == [floor, "o Garage"] and listed(trial(text).text) == plot_parts

  made = mend_of(text)
  mended = copy_of(made)
  expect mended.marks.find(:new) == 5 and mended.places[made.changes[0].faces[0]] == 5
}

test "the chapel's new roof face goes just after the nave's last face" {
  mended = trial(Sample.chapel.text).text
  expect mended.lines()[57..61] == ["f 20 21 27", "f 13 15 28 26", "", "o tower"]

  // Its three bays hold 18 m by 100 m², and its apse 38 m² by 7 m, with a roof of 76 m³.
  expect listed(mended)[0] == "nave: 24, 2,142 m³"
}

test "a fill follows its part's last face, though that's further on, unread or struck out" {
  text = "{plot.replace("{floor}\n", "")}\no House\nf 1 2 x\no Empty"
  expect trial(text, struck: [31]).text == text.replace("f 1 2 x", floor)
}

test "a rim that several parts share is filled in the part of its last face" {
  text = "o Walls\n{house_points}\nf 1 2 6 5\nf 2 3 7 6\nf 3 4 8 7\no West\nf 4 1 5 8\n"
    + "o Walls\nf 5 6 7 8"
  expect trial(text).text == text.replace("f 4 1 5 8", "f 4 1 5 8\n{floor}")
}

test "a courtyard's rim counts too, and every face of the fill goes in one part" {
  text = file_of(floorless_block()).lines()
  named = "o Outer\n{text[..20].join("\n")}\no Inner\n{text[20..24].join("\n")}\n"
    + "o Roof\n{text[24..].join("\n")}"
  expect parts_in(trial(named).text).map(part => part.faces.size) == [4, 6, 4]
}

test "a fill whose points come under another name gets its part's o line again" {
  (heading, again) = each(
    ("o House # old\n", "o House # old\n"),
    ("o Old \\\n house\n", "o Old \\\n house\n"),
    ("", "o\n"),
  )

  start = "{heading}{house_walls}\no Garage\n{house_points}\ng walls\n{garage}\nl 9 10\n"
  end = each("", "o Empty\n")
  mended = trial(start + end).text
  expect mended == "{start}{again}{floor}\n{end}"
  expect listed(mended).map(row => Text(row.cut(':').1 else "")) == [" 6, 480 m³", " 6, 90 m³"]
}

test "a fill whose points come later under its own name just follows them" {
  text = "o House\n{house_walls}\no Empty\no House\n{house_points}\no Garage\n{garage}"
  expect trial(text).text == text.replace("v 0 8 0", "v 0 8 0\n{floor}")
}

test "a repeated o line keeps its bytes, and a part's own fill comes before it" {
  heading = concat(["o Stra", [0xdf], "e\r\n"])
  rest = "{house_walls}\no Garage\n{house_points}\n{garage.replace("\nf 13 14 15 16", "")} \\"
  start = concat([heading, rest.replace("\n", "\r\n")])
  mended = copy_of(mend_of(start))
  expect mended.file.bytes == concat([start, "\r\n\r\nf 13 14 15 16\r\n", heading, floor])
}

test "each part of an estate is mended to hold what its rooms hold" (drawn: Estate) {
  // Each building has lost a face.
  estate =
    drawn.map(building => Building { ..building, damage: some(:missing(building.split *% 7)) })

  by_name = estate.group_by(building => building.name)
  if by_name.size < 2 { return }
  mended = copy_of(mend_of(file_of_estate(estate)))
  parts = parts_in(mended.file.bytes)
  expect parts.size == by_name.size and mended.marks.count(mark => mark == :new) == estate.size
  for name, buildings in by_name {
    part = parts.first_where(part => part.name == name.shown) else panic("a part has gone")
    rooms = buildings.sum(building => building.plan.made_sound().volume())
    expect part.figure is :given(volume, false) and (volume - rooms).abs() < 1.0e-5
    expect part.faces.count(face => mended.marks[face] == :new) == buildings.size
  }
}
