import ../testing/meshes { add_face, add_point, at, box, detached }
import ./model { Model }

fn scatter(positions: [Position]) -> Mesh {
  var mesh = Mesh {}
  for position in positions { add_point(edit mesh, position) }
  add_face(edit mesh, List.filled_by(positions.size, point => Size(point)))
  mesh
}

test "nearness isn't passed along a row of points" {
  row = scatter([0.0, 0.6, 1.2, 1.8].map(x => at(x, 0, 0)))
  expect find_stand_ins(row, 1.0) == [0, 0, 2, 2]
}

test "a point that no face uses can't come between two twins" {
  var row = scatter([0.0, 0.9, 1.1].map(x => at(x, 0, 0)))
  row.faces[0].corners = [1, 2]
  expect find_stand_ins(row, 1.0) == [0, 1, 1]
}

test "a point that no face uses isn't counted as another" {
  var row = scatter([0.0, 0.5].map(x => at(x, 0, 0)))
  row.faces[0].corners = [0]
  expect find_stand_ins(row, 1.0) == [0, 1]
}

type Tick = Int where -3 <= it <= 3

test "the grid finds what comparing every pair finds" (spots: List<(Tick, Tick, Tick)>) {
  reach = each(0.0, 0.011, 0.025)
  positions = spots.map(((x, y, z)) => at(F64(x), F64(y), F64(z)) / 100.0)
  var expected = List<Size>()
  for point, position in positions {
    expected.push(
      expected.filter(leader => (positions[leader] - position).length() <= reach).min() else point
    )
  }

  expect find_stand_ins(scatter(positions), reach) == expected
}

test "a lid that's 2 mm too high closes only within that reach" {
  mesh = detached(box(), [1], shift: at(0, 0, 0.002))
  too_short = Model.joined(mesh, find_stand_ins(mesh, 0.001))
  expect too_short.shells.map(shell => shell.is_closed) == [false, false]
  enough = Model.joined(mesh, find_stand_ins(mesh, 0.003))
  expect enough.shells.map(shell => shell.volume?.round_to(6)) == [30.0]
}

expect joined_ring([0, 1, 2, 3], [0, 1, 2, 0]) == [0, 1, 2]
expect joined_ring([0, 1, 2], [0, 1, 1]).is_empty()
