// Each mesh here takes a second or two, and would take minutes if the work grew with the square of
// its size. So it's the time limit that these test, as well as the answers.
import ../rules/boxes { add_face, add_point, at, box }
import ./report { Report }

test "a face that's given 40,000 times is listed once" {
  set_time_limit(30s)
  var mesh = box()
  for _ in 1..40_000 { add_face(edit mesh, [4, 5, 6, 7]) }
  defects = Report.as_written(mesh, 0.001).defects
  expect defects.map(found => found.faces.size) == [40_000, 40_001, 40_001, 40_001, 40_001]
}

test "any number of different faces can share an edge, whichever way they run" {
  set_time_limit(30s)
  var mesh = box()
  for i in 0..20_000 {
    tip = mesh.points.size
    add_point(edit mesh, at(1, -1, F64(i)))
    add_face(edit mesh, if i % 2 == 0 { [4, 5, tip] } else { [5, 4, tip] })
  }

  defects = Report.as_written(mesh, 0.001).defects
  expect defects.filter(found => found.kind is :crowded_edge).map(found => found.faces.size)
    == [20_002]
}
