// Each mesh here takes a second or two, and would take minutes if the work grew with the square of
// its size. So it's the time limit that these test, as well as the answers.
import ../rules/boxes { add_face, box }
import ./report { Report }

test "a face that's given 40,000 times is listed once" {
  set_time_limit(30s)
  var mesh = box()
  for _ in 1..40_000 { add_face(edit mesh, [4, 5, 6, 7]) }
  defects = Report.as_written(mesh, 0.001).defects
  expect defects.map(found => found.faces.size) == [40_000, 40_001, 40_001, 40_001, 40_001]
}
