import math { pi }
import ../rules/mesh { Mesh, Position }
import ../testing/files { box_from, file_of, hall }
import ../testing/findings { outcome }
import ../testing/meshes { Turn, add_box, at, block, flipped, placed }

// The second box's floor, its south, east, north and west walls and its roof are on lines 23 to 28.
fn hall_and(low: Position, high: Position) -> List<Text> {
  outcome("{hall}\n{box_from(low, high)}")
}

test "an annex that's sunk into the hall is linked to the faces that reach in" {
  expect hall_and(at(8, 2, 0), at(14, 6, 3))
    == ["Closed, but faulty", "Shells overlap: 11 24 26 27 28"]
}

test "boxes overlap though their walls run flush" {
  expect hall_and(at(each(5.0, 9.997), 0, 0), at(15, 8, 6))
    == ["Closed, but faulty", "Shells overlap: 11 27"]
}

test "two hollows can overlap" {
  boxes = [
    box_from(at(0, 0, 0), at(10, 10, 10)),
    box_from(at(1, 1, 1), at(5, 5, 5), is_hollow: true),
    box_from(at(3, 3, 3), at(7, 7, 7), is_hollow: true),
  ]

  expect outcome(boxes.join("\n")) == ["Closed, but faulty", "Shells overlap: 25 26 28 37 38 41"]
}

test "a neighbor or a chimney may touch the hall, or reach 2 mm into it" {
  expect hall_and(at(10, 0, 0), at(16, 8, 6)) == ["Watertight", "768 m³"]
  expect hall_and(at(9.999, 0, 0), at(16, 8, 6)) == ["Watertight", "768.05 m³"]
  expect hall_and(at(9.998, 0, 0), at(16, 8, 6)) == ["Watertight", "768.1 m³"]
  expect hall_and(at(2, 2, 6), at(3, 3, 8)) == ["Watertight", "482 m³"]
}

// A box's reach along one axis. Each end is on a grid of 2 m, or a few steps past it.
type Cell = Int where 0 <= it < 3
type Steps = Int where 0 <= it <= 3
data Span { first: Cell, more: Cell, steps: (Steps, Steps) }
type Box = (Span, Span, Span)

// The two ends along each axis, in millimeters.
fn ends_of(box: Box, step: Int) -> List<(Int, Int)> {
  [box.0, box.1, box.2].map(span => {
    (
      2000 * span.first + step * span.steps.0,
      2000 * (span.first + span.more + 1) + step * span.steps.1,
    )
  })
}

fn add_between(edit mesh: Mesh, ends: [(Int, Int)]) {
  low = at(F64(ends[0].0), F64(ends[1].0), F64(ends[2].0))
  high = at(F64(ends[0].1), F64(ends[1].1), F64(ends[2].1))
  add_box(edit mesh, low / 1000.0, (high - low) / 1000.0)
}

// How far one box sticks out of another along each axis.
fn overhangs(inner: [(Int, Int)], outer: [(Int, Int)]) -> List<Int> {
  [0, 1, 2].map(axis => max(0, max(outer[axis].0 - inner[axis].0, inner[axis].1 - outer[axis].1)))
}

test "two boxes overlap just when they share over 2 mm each way, and neither is within the other" (
  one: Box,
  other: Box,
  are_hollows: Bool,
  turn: Turn?,
) {
  // Rounding blurs the limit, so a step on the map has to be well past it.
  step = if turn is none { 1 } else { 5 }
  (a, b) = (ends_of(one, step), ends_of(other, step))
  var mesh = Mesh {}
  for ends in [a, b] { add_between(edit mesh, ends) }
  if are_hollows {
    mesh = flipped(mesh, List.filled_by(12, face => Size(face)))
    add_box(edit mesh, at(0, 0, 0), at(11, 11, 11))
  }

  mesh = placed(mesh, turn)
  said = outcome(file_of(mesh))
  share = [0, 1, 2].all(axis => min(a[axis].1, b[axis].1) - max(a[axis].0, b[axis].0) > 2)
  expect (said[0] == "Watertight") != share

  // A corner that's within 2 mm of each wall's plane, but not of the box, may be taken either way.
  both = [overhangs(a, b), overhangs(b, a)]
  count = said.count(line => line.starts_with("Shells overlap"))
  if not share or both.any(out => out.sum(length => length * length) <= 4) {
    expect count == 0
  } else if both.all(out => out.any(length => length > 2)) {
    expect count == 1
  }
}

test "thin plates overlap if one goes through the other" {
  plate = box_from(at(0, 0, 1), at(4, 4, 1.001))
  expect outcome("{plate}\n{box_from(at(1, 1, 0), at(1.001, 3, 2))}")
    == ["Closed, but faulty", "Shells overlap: 24 25 26 27"]
  expect outcome("{plate}\n{box_from(at(1, 1, 0), at(1.001, 3, 1.002))}")[0] == "Watertight"
}

// Corners along a quarter circle of 5 m, from east to north.
fn arc(count: Int) -> List<(F64, F64)> {
  List.filled_by(count + 1, i => {
    around = F64(i) * pi / 2.0 / F64(count)
    (5.0 * around.cos(), 5.0 * around.sin())
  })
}

test "a round tower may stand in a curved wall, whose floor has over 1,000 corners" {
  set_time_limit(60s)
  wall = block([(9, 0), (9, 9), (0, 9)] + arc(1100).reversed(), 4)
  tower = block([(0.0, 0.0)] + arc(700), 6)
  turn = Turn { bearing: each(1, 2), tilt: each(none, 1), shift: 3 }
  files = [wall, tower].map(mesh => file_of(placed(mesh, turn)))
  expect outcome(files.join("\n"))[0] == "Watertight"
}

// A steep roof, whose ridge can move 3 mm and leave its slopes within 2 mm of where they were.
fn tent(ridge: (F64, F64)) -> Text { file_of(block([(0, 0), (2, 0), ridge], 9)) }

test "a near copy is never added, though no face of either goes inside the other" {
  expect outcome("{tent((1, 8))}\n{tent((1, 8.003))}")[1] == "Solid inside another: 7 8 9 10 11"

  // Each sticks out at a different sharp corner.
  diamonds = [0.0, 0.004].map(shift => {
    file_of(block([(shift - 8.0, 0), (0, -1), (shift + 8.0, 0), (0, 1)], 9))
  })

  expect outcome(diamonds.join("\n"))[1] == "Shells overlap: 9 10 11 12 13 14 23 24 25 26 27 28"
}

test "a shell that has no volume isn't searched" {
  annex = file_of(flipped(block([(8, 2), (14, 2), (14, 6), (8, 6)], 3), [3]))
  expect outcome("{hall}\n{annex}") == ["Closed, but faulty", "Reversed face: 26"]
}
