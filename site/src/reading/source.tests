import ../rules/mesh { Face }

const off_points = "0 0 0\n1 0 0\n0 1 0\n"

test "an OFF file is known by its first word, and numbers its points from 0" {
  mesh = Source.read("any.txt", "OFF\n# counts\n3 1 0\n{off_points}3 2 0 1 255 0 0").mesh
  expect mesh.points.map(point => (point.number, point.line)) == [(0, 4), (1, 5), (2, 6)]
  expect mesh.faces == [Face { corners: [2, 0, 1], line: 7 }]
}

test "an OFF file's bad faces are reported" {
  mesh = Source.read("a.off", "OFF 3 4 0\n{off_points}3 0 1 2\n4 0 1 2\n3 0 1 3\n3 0 1 x").mesh
  expect mesh.skipped.map(each => (each.line, each.reason))
    == [(6, :too_few_corners), (7, :no_such_point(3)), (8, :bad_corner("x"))]
}

test "an OFF file whose counts are wrong is refused" {
  counts = each("3 2 0", "2 1 0", "3", "-1 5 0", "9999999999999999999999 1 0")
  expect Source.read("a.off", "OFF\n{counts}\n{off_points}3 0 1 2") fails Refusal.wrong_counts
}

expect Source.read("a.off", "OFF") fails Refusal.wrong_counts
expect Source.read("a.txt", each("", "Dear Sir,", "<gml:Solid/>")) fails Refusal.not_a_mesh
expect Source.read("a.obj", "v 0 0 0") fails Refusal.no_faces(none)

expect Source.read("a.obj", "v 0 0 0\nf 1 2 3") fails Refusal.no_faces(some(Skipped {
  line: 2,
  reason: :no_such_point(2),
}))
