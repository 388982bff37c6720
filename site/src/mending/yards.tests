// Holes whose rims lie one inside another, and not in one plane.
import ../rules/boxes { courtyard_block, without }
import ../rules/mesh { Mesh }
import ../samples/files { file_of, outcome }
import ./trials { trial }

// The block has no floor, and its courtyard's walls stop at this height.
fn block_with_yard_at(height: F64) -> Mesh {
  var mesh = without(courtyard_block(), [12, 13, 14, 15])
  for edit point in mesh.points[4..8] { point.position.z = height }
  mesh
}

fn names_of(deeds: [Text]) -> List<Text> { deeds.map(deed => Text(deed.cut(':').0)) }

test "a courtyard whose rim is a little off the floor's plane isn't floored over" {
  mended = trial(file_of(block_with_yard_at(each(0.01, -0.5, 1.0, -1.0))))
  expect names_of(mended.deeds) == ["left for nested", "left for nested"] and not mended.differs
}

test "a level courtyard stays open, and a light well gets a floor" {
  level = trial(file_of(block_with_yard_at(0.0)))
  expect names_of(level.deeds) == ["fill of 576 m²"]
  expect outcome(level.text) == ["Watertight", "5,760 m³"]
  well = trial(file_of(block_with_yard_at(3.0)))
  expect names_of(well.deeds) == ["fill of 720 m²", "fill of 144 m²"]
  expect outcome(well.text) == ["Watertight", "6,192 m³"]
  expect trial(file_of(block_with_yard_at(1.001))).differs
}
