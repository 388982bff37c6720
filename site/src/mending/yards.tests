// Holes whose rims lie one inside another, and not in one plane.
import ../rules/mesh { Mesh }
import ../testing/files { file_of }
import ../testing/findings { described, outcome }
import ../testing/meshes { Turn, add_box, at, detached, flipped, floorless_block, placed, without }
import ../testing/trials { copy_of, mend_of, trial }

fn names_of(deeds: [Text]) -> List<Text> { deeds.map(deed => Text(deed.cut(':').0)) }

test "a courtyard whose rim is a little off the floor's plane isn't floored over" {
  mended = trial(file_of(floorless_block(lift: each(0.01, -0.5, 1.0, -1.0))))
  expect names_of(mended.deeds) == ["left for nested", "left for nested"] and not mended.differs
}

test "a level courtyard stays open, and a light well gets a floor" {
  level = trial(file_of(floorless_block()))
  expect names_of(level.deeds) == ["fill of 576 m²"]
  expect outcome(level.text) == ["Watertight", "5,760 m³"]
  well = trial(file_of(floorless_block(lift: 3.0)))
  expect names_of(well.deeds) == ["fill of 720 m²", "fill of 144 m²"]
  expect outcome(well.text) == ["Watertight", "6,192 m³"]
  expect trial(file_of(floorless_block(lift: 1.001))).differs
}

type Centimeters = Int where -150 <= it <= 150
type Heights = (Centimeters, Centimeters, Centimeters, Centimeters)

test "nothing is laid under or in a courtyard whose walls end within 1 m of the floor" (
  yard: Heights,
  is_level: Bool,
  outer_dip: Bool,
  has_seams: Bool,
  reversed: List<u8>,
  turn: Turn?,
) {
  heights = if is_level { [yard.0; 4] } else { [yard.0, yard.1, yard.2, yard.3] }
  var mesh = floorless_block()
  for i, height in heights { mesh.points[4 + i].position.z = F64(height) / 100.0 }

  // This bends the outer rim, and moves its plane by under 1 cm at the courtyard.
  if outer_dip { mesh.points[0].position.z = -0.016 }
  mesh = flipped(mesh, reversed.map(pick => Size(pick) % 12))
  if has_seams { mesh = detached(mesh, [8, 9, 10, 11]) }
  mesh = placed(mesh, turn)

  fills = names_of(trial(file_of(mesh)).deeds).filter(name => name.starts_with("fill"))
  furthest = heights.map(height => height.abs()).max() else 0
  if 0 < furthest < 100 { expect fills.is_empty() }
  if furthest > 101 and is_level {
    expect fills.size == if outer_dip { 1 } else { 2 }
  }
}

type Meters = Int where 0 <= it <= 8

test "the holes of other shells, and rims that aren't inside, are filled however near they are" (
  corner: (Meters, Meters),
  turn: Turn?,
) {
  // A low box stands on a low plinth. Each lacks its floor, its floor and its top, or two walls.
  var mesh = Mesh {}
  add_box(edit mesh, at(0, 0, 0), at(10, 10, 0.5))
  add_box(edit mesh, at(F64(corner.0), F64(corner.1), 0.5), at(2, 2, 0.25))
  mesh = without(mesh, each([0, 6], [0, 1, 6], [0, 1, 6, 7], [2, 4, 6]))
  mesh = placed(mesh, turn)
  mended = copy_of(mend_of(file_of(mesh)))
  expect mended.findings.verdict is :watertight(total) and (total - 51.0).abs() < 0.2
}

test "a flat canopy isn't filled over for having a skylight" {
  mended = trial(file_of(without(floorless_block(), [0, 1, 2, 3, 4, 5, 6, 7])))
  expect names_of(mended.deeds) == ["left for nested", "left for nested"]
}

// A floorless block of 52 m by 24 m, with two courtyards. The east one's walls stop at this height.
fn block_with_two_yards(height: F64) -> Text {
  lines = "v 0 0 0; v 52 0 0; v 52 24 0; v 0 24 0; v 0 0 10; v 52 0 10; v 52 24 10; v 0 24 10; "
    + "v 8 8 0; v 20 8 0; v 20 20 0; v 8 20 0; v 8 8 10; v 20 8 10; v 20 20 10; v 8 20 10; "
    + "v 32 8 Z; v 44 8 Z; v 44 20 Z; v 32 20 Z; v 32 8 10; v 44 8 10; v 44 20 10; v 32 20 10; "
    + "f 1 2 6 5; f 2 3 7 6; f 3 4 8 7; f 4 1 5 8; "
    + "f 10 9 13 14; f 11 10 14 15; f 12 11 15 16; f 9 12 16 13; "
    + "f 18 17 21 22; f 19 18 22 23; f 20 19 23 24; f 17 20 24 21; "
    + "f 5 6 22 21 14 13; f 6 7 23 22; f 7 8 16 15 24 23; f 8 5 13 16; f 14 21 24 15"
  lines.replace("Z", "{height}").replace("; ", "\n")
}

test "a floor and its two level courtyards are one hole, which is filled round both" {
  text = block_with_two_yards(0.0)
  expect described(text) == ["Hole: 960 m² open, with a rim of 12 edges and 248 m"]
  expect outcome(trial(text).text) == ["Watertight", "9,600 m³"]
}

test "a second courtyard that's out of level is a hole of its own, which is filled if it's a well" {
  (uneven, well) = (block_with_two_yards(0.5), block_with_two_yards(3.0))
  expect described(each(uneven, well)) == [
    "Hole: 1,104 m² open, with a rim of 8 edges and 200 m",
    "Hole: 144 m² open, with a rim of 4 edges and 48 m",
  ]

  expect names_of(trial(uneven).deeds) == ["left for nested", "left for nested"]
  expect not trial(uneven).differs
  expect names_of(trial(well).deeds) == ["fill of 1,104 m²", "fill of 144 m²"]
  expect outcome(trial(well).text) == ["Watertight", "10,032 m³"]
}
