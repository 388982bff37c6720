import ../testing/meshes { Turn, at, surveyed, touching_outlines }
import ./geometry { total_area }

type Height = Int where 1 <= it <= 4

test "the triangles of a stepped gable cover it and nothing more" (
  heights: List<Height>,
  start: u8,
) {
  var outline: List<Position> = [at(F64(heights.size), 0, 0), at(0, 0, 0)]
  for i, height in heights {
    outline.extend([at(F64(i), 0, F64(height)), at(F64(i + 1), 0, F64(height))])
  }

  outline.dedup()
  first = Int(start) % outline.size
  triangles = triangulate(outline[first..] + outline[..first])
  polygons: List<List<Position>> = triangles.map(((a, b, c)) => [a, b, c])
  expect total_area(polygons) == F64(heights.sum())
}

fn polygons_of(triangles: [Triangle]) -> List<List<Position>> {
  triangles.map(((a, b, c)) => [a, b, c])
}

test "the triangles of a comb with 20,000 corners cover it and nothing more" {
  set_time_limit(30s)
  var outline: List<Position> = [at(10_000, -1, 0), at(0, -1, 0)]
  for i in 0..10_000 {
    outline.extend([at(F64(i), F64(i % 2), 0), at(F64(i + 1), F64(i % 2), 0)])
  }

  expect total_area(polygons_of(triangulate(outline))) == 15_000.0
}

test "a face that touches itself is covered once, however it's turned and rounded" (
  turn: Turn,
  start: u8,
) {
  (corners, area) = each(touching_outlines)
  outline = corners.map(((x, y)) => surveyed(at(x, y, 0), turn))
  first = Int(start) % outline.size
  triangles = triangulate(outline[first..] + outline[..first])
  expect (total_area(polygons_of(triangles)) - area).abs() < 0.06
}
