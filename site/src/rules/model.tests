import ../testing/meshes { add_box, at, box, flipped, without }

fn verdicts(mesh: Mesh) -> List<(Bool, F64?)> {
  Model.as_written(mesh).shells.map(shell => (shell.is_closed, shell.volume?.round_to(6)))
}

expect verdicts(box()) == [(true, 30.0)]
expect verdicts(without(box(), [each(0..6)])) == [(false, none)]
expect verdicts(flipped(box(), [each(0..6)])) == [(true, none)]
expect verdicts(flipped(box(), [0, 1, 2, 3, 4, 5])) == [(true, -30.0)]
expect verdicts(Mesh {}).is_empty()

test "each shell is judged by itself" {
  var mesh = without(box(), [1])
  add_box(edit mesh, at(9, 0, 0), at(1, 1, 7))
  expect verdicts(mesh) == [(false, none), (true, 7.0)]
  expect Model.as_written(mesh).shells[1].faces == [5, 6, 7, 8, 9, 10]
}

test "map coordinates don't spoil a volume" {
  var mesh = Mesh {}
  add_box(edit mesh, at(32_691_234.567, 5_334_987.123, 519.3), at(2, 3, 5))
  expect verdicts(mesh) == [(true, 30.0)]
}

test "a warped roof gives the same volume whichever corner it starts from" {
  // Raising one corner by 2 m raises the 6 m² roof by 0.5 m on average.
  var mesh = box()
  mesh.points[6].position.z = 7.0
  mesh.faces[1].corners = each([4, 5, 6, 7], [5, 6, 7, 4])
  expect verdicts(mesh) == [(true, 33.0)]
}

fn rename_point(edit mesh: Mesh, from: Size, to: Size) {
  for edit face in mesh.faces {
    face.corners = face.corners.map(corner => if corner == from { to } else { corner })
  }
}

test "boxes that share a corner are both closed, but not once they share an edge" {
  var mesh = box()
  add_box(edit mesh, at(2, 3, 0), at(1, 1, 5))
  rename_point(edit mesh, 8, 2)
  expect verdicts(mesh) == [(true, 30.0), (true, 5.0)]
  rename_point(edit mesh, 12, 6)
  expect verdicts(mesh) == [(false, none)]
}
