import ../testing/meshes { add_point, at, box, detached }
import ./ground { grid_lines, grid_meters }

fn staged(mesh: Mesh, up: UpAxis = :z, spread: F64 = 0.0) -> Scene {
  Scene(mesh, Model.as_written(mesh), up: up, spread: spread)
}

test "taking a box apart lifts its loose lid" {
  shown = staged(detached(box(), [1]), spread: 1.0)
  gap = (shown.place(1, 8) - shown.place(2, 4)) * shown.meters
  expect gap.map(part => part.round_to(6)) == at(0, 0, 2.5)
}

test "with Y up, the north wall becomes the top, and still faces outward" {
  top = staged(box(), up: :y).panels[4]
  expect top.normal == at(0, 0, 1) and top.corners.all(corner => corner.z > 0.0)
}

test "a stray point that no face uses doesn't shrink the drawing" {
  var mesh = box()
  add_point(edit mesh, at(90_000, 0, 0))
  expect staged(mesh).meters == staged(box()).meters
}

test "the grid's lines are as far apart as it says" {
  shown = staged(box())
  lines = grid_lines(shown)
  expect grid_meters(shown) == 0.5
  expect ((lines[2].0.x - lines[0].0.x) * shown.meters).round_to(6) == 0.5
}
