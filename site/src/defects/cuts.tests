// Shells that overlap, and shells that cut through themselves.
import ../rules/boxes { at }
import ../rules/mesh { Position }
import ../samples/files { box_from, hall, outcome }

// The second box's floor and roof are on lines 23 and 24, and its south, east, north and west walls
// on lines 25 to 28.
fn hall_and(low: Position, high: Position) -> List<Text> {
  outcome("{hall}\n{box_from(low, high)}")
}

test "an annex that's sunk into the hall is linked to the faces that reach in" {
  expect hall_and(at(8, 2, 0), at(14, 6, 3))
    == ["Closed, but faulty", "Shells overlap: 11 24 25 27 28"]
}

test "boxes overlap though their walls run flush" {
  expect hall_and(at(each(5.0, 9.997), 0, 0), at(15, 8, 6))
    == ["Closed, but faulty", "Shells overlap: 11 28"]
}

test "two hollows can overlap" {
  boxes = [
    box_from(at(0, 0, 0), at(10, 10, 10)),
    box_from(at(1, 1, 1), at(5, 5, 5), is_hollow: true),
    box_from(at(3, 3, 3), at(7, 7, 7), is_hollow: true),
  ]

  expect outcome(boxes.join("\n")) == ["Closed, but faulty", "Shells overlap: 24 26 27 37 39 42"]
}

test "a neighbor or a chimney may touch the hall, or reach 2 mm into it" {
  expect hall_and(at(10, 0, 0), at(16, 8, 6)) == ["Watertight", "768 m³"]
  expect hall_and(at(9.999, 0, 0), at(16, 8, 6)) == ["Watertight", "768.05 m³"]
  expect hall_and(at(9.998, 0, 0), at(16, 8, 6)) == ["Watertight", "768.1 m³"]
  expect hall_and(at(2, 2, 6), at(3, 3, 8)) == ["Watertight", "482 m³"]
}
