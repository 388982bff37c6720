import ../rules/mesh { Mesh }
import ../samples/samples { Sample }
import ../testing/files { box_from, file_of, garage, hall, house, plot }
import ../testing/findings { listed, outcome }
import ../testing/meshes { add_box, at, detached, flipped }

const sound_house = "House: 6, 480 m³"
const sound_garage = "Garage: 6, 90 m³"
const hollow: Text = box_from(at(2, 2, 2), at(4, 4, 4), is_hollow: true)

fn garage_mesh() -> Mesh {
  var mesh = Mesh {}
  add_box(edit mesh, at(12, 0, 0), at(6, 5, 3))
  mesh
}

test "the plot has a house and a garage" {
  expect plot.lines().size == 30 and outcome(plot) == ["Watertight", "570 m³"]
  expect listed(plot) == [sound_house, sound_garage]
}

test "a name that comes again adds to its part" {
  text = "{plot}\no House\n{box_from(at(20, 0, 0), at(22, 2, 2))}"
  expect outcome(text) == ["Watertight", "578 m³"]
  expect listed(text) == ["House: 12, 488 m³", sound_garage]
}

test "faces before any name are unnamed, and a part with no faces isn't listed" {
  expect listed("{hall}\no East wing # new\ng walls\n{garage}\no Empty")
    == ["Unnamed: 6, 480 m³", "East wing: 6, 90 m³"]
}

test "parts are in the order of their first faces, and not of their names' first lines" {
  expect listed("o Garage\n{plot}") == [sound_house, sound_garage]
}

test "a file with one part has no list" {
  expect listed(each(hall, house, Sample.town_house.text, Sample.courtyard.text)).is_empty()
  expect listed("o Empty\n{house}\ng garage\n{garage}\no Unread\nf 1 2 99").is_empty()
}

test "a hollow is taken off its part" {
  text = "{house}\n{hollow}\no Garage\n{file_of(garage_mesh())}"
  expect outcome(text) == ["Watertight", "562 m³"]
  expect listed(text) == ["House: 12, 472 m³", sound_garage]
}

test "a hollow under another name is taken off the part that it lies in" {
  expect listed("{plot}\n{hollow}") == ["House: 6, 472 m³", "Garage: 12, 90 m³"]
  expect listed("{plot}\no Void\n{hollow}")
    == ["House: 6, 472 m³", sound_garage, "Void: 6, only_hollows"]
}

test "a part that stands in a hollow keeps its own volume, less its own hollow" {
  tank = box_from(at(2.5, 2.5, 2.5), at(3.5, 3.5, 3.5))
  inside = box_from(at(2.75, 2.75, 2.75), at(3.25, 3.25, 3.15), is_hollow: true)
  expect listed("{house}\n{hollow}\n{inside}\no Tank\n{tank}")
    == ["House: 18, 472 m³", "Tank: 6, 0.9 m³"]
}

test "a hollow in walls that aren't closed takes nothing off the part that has its faces" {
  seamed = plot.replace("f 1 4 3 2", "f 17 4 3 2") + "\nv 0 0 0\n{hollow}"
  expect listed(seamed) == ["House: 6, not_closed", "Garage: 12, 90 m³"]

  // With so large a gap, it's listed as a shell that's inside out.
  floorless = "{plot.replace("f 1 4 3 2\n", "")}\n{hollow}"
  expect outcome(floorless).last() == "Shell inside out: 38 39 40 41 42 43"
  expect listed(floorless) == ["House: 5, not_closed", "Garage: 12, defect"]
}

test "a part of loose faces has a volume once they're joined" {
  text = "{house}\no Garage\n{file_of(detached(garage_mesh(), [0, 1, 2, 3, 4, 5]))}"
  expect listed(text) == [sound_house, "Garage: 6, not_closed"]
  expect listed(text, is_joining: true) == [sound_house, sound_garage]
}

test "a face that joining shrinks away isn't counted, and nor is a part that has only those" {
  speck = "v 30 0 0\nv 30.0001 0 0\nv 30 0.0001 0\nf -1 -2 -3"
  text = "{plot}\n{speck}\no Speck\n{speck}"
  expect listed(text) == [sound_house, "Garage: 7, not_closed", "Speck: 1, not_closed"]
  expect listed(text, is_joining: true) == [sound_house, sound_garage]
}

test "a garage with a defect has no volume, and the house keeps its own" {
  (faulty, row) = each<(Text, Text)>(
    (garage.replace("f 9 12 11 10\n", ""), "5, not_closed"),
    (file_of(flipped(garage_mesh(), [2])), "6, defect"),
    (file_of(flipped(garage_mesh(), [0, 1, 2, 3, 4, 5])), "6, defect"),
    ("{garage}\n{box_from(at(20, 0, 0), at(22, 2, 2), is_hollow: true)}", "12, defect"),
    ("{garage}\nv 30 0 0\nv 31 0 0\nv 30 1 0\nf -1 -2 -3\nf -3 -2 -1", "8, defect"),
    (garage.replace("v 18 5 3\nv 12 5 3", "v 12 5 3\nv 18 5 3"), "6, defect"),
    ("{garage}\nf 9 10 99", "6, line_left_out"),
    ("{garage}\nsurf 0 1 0 1 9 10 11 12", "6, line_left_out"),
  )

  expect listed("{house}\no Garage\n{faulty}") == [sound_house, "Garage: {row}"]
}

test "a point that can't be read counts against just the parts that name it" {
  expect listed("{plot}\nv x\no House\nf 1 2 17") == ["House: 6, line_left_out", sound_garage]
}

test "parts that share a shell have no volume, whether or not it's closed" {
  expect listed(plot.replace("f 5 6 7 8", "o Roof\nf 5 6 7 8"))
    == ["House: 5, shared_shell", "Roof: 1, shared_shell", sound_garage]
  expect listed("{plot}\no Canopy\nv 0 -2 6\nv 10 -2 6\nf 5 17 18 6")
    == ["House: 6, shared_shell", sound_garage, "Canopy: 1, shared_shell"]
}

test "the chapel's porch has a volume, and the mill's inside-out chimney has none" {
  expect listed(Sample.chapel.text) == [
    "nave: 23, not_closed",
    "tower: 13, not_closed",
    "spire: 8, not_closed",
    "porch: 7, 64 m³",
    "vestry: 7, not_closed",
  ]

  expect listed(Sample.mill.text)
    == ["shed: 12, not_closed", "chimney: 10, defect", "office: 10, not_closed"]
}

// A house, and then a box under this name.
fn house_and(name: Str, box: Str) -> List<Text> {
  listed("{house}\no {name}\n{box}\no Garage\n{file_of(garage_mesh())}")
}

test "two parts that share space each keep a figure that's marked, and one such part has none" {
  (box, volume) = each<(Text, Text)>(
    (box_from(at(-4, 2, 0), at(2, 6, 3)), "72 m³"),
    (box_from(at(2, 2, 2), at(4, 4, 4)), "8 m³"),
    (box_from(at(0, 0, 0), at(10, 8, 6)), "480 m³"),
  )

  expect house_and("Wing", box)
    == ["{sound_house} shared", "Wing: 6, {volume} shared", sound_garage]
  expect house_and("House", box) == ["House: 12, defect", sound_garage]
}

test "parts that only stand back to back aren't marked" {
  expect house_and("Wing", box_from(at(-2, 0, 0), at(0, 8, 6)))
    == [sound_house, "Wing: 6, 96 m³", sound_garage]
}

test "a loose copy of the house's wall in another part leaves the house its figure" {
  expect house_and("Sign", "v 0 0 0\nv 10 0 0\nv 10 0 6\nv 0 0 6\nf -4 -3 -2 -1")
    == [sound_house, "Sign: 1, not_closed", sound_garage]
}

test "a house keeps its figure, less its hollow, inside a part that's inside out" {
  site = box_from(at(-1, -1, -1), at(11, 9, 7), is_hollow: true)
  expect listed("{house}\n{hollow}\no Site\n{site}")
    == ["House: 12, 472 m³ shared", "Site: 6, defect"]
}

test "a house that's there twice has its own hollow taken off each time" {
  twin = "{box_from(at(0, 0, 0), at(10, 8, 6))}\n{hollow}"
  expect listed("o House\n{twin}\no Twin\n{twin}")
    == ["House: 12, 472 m³ shared", "Twin: 12, 472 m³ shared"]
}

test "a faulty hollow in another part isn't taken off the house, which is marked" {
  var void = Mesh {}
  add_box(edit void, at(2, 2, 2), at(2, 2, 2))
  expect house_and("Void", file_of(flipped(void, [0, 1, 2, 3, 4])))
    == ["{sound_house} shared", "Void: 6, defect", sound_garage]
}

test "hollows that overlap, repeat or lie in one another leave their part no volume" {
  (low, high) = each((3.0, 5.0), (2.0, 4.0), (2.5, 3.5))
  other = box_from(at(low, low, low), at(high, high, high), is_hollow: true)
  expect house_and("House", "{hollow}\n{other}") == ["House: 18, defect", sound_garage]
}

test "a part that's more hollow than solid has no volume, though the building has" {
  slab = box_from(at(20, 0, 0), at(36, 8, 0.015))
  void = box_from(at(20, 0, 0), at(35.5, 8, 0.016), is_hollow: true)
  expect house_and("Slab", "{slab}\n{void}") == [sound_house, "Slab: 12, too_hollow", sound_garage]
}
