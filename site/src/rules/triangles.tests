import ./boxes { Turn, at, surveyed }
import ./geometry { total_area }

type Height = Int where 1 <= it <= 4

test "the triangles of a stepped gable cover it and nothing more" (
  heights: List<Height>,
  start: u8,
) {
  var outline: List<Position> = [at(F64(heights.size), 0, 0), at(0, 0, 0)]
  for i, height in heights {
    outline.extend([at(F64(i), 0, F64(height)), at(F64(i + 1), 0, F64(height))])
  }

  outline.dedup()
  first = Int(start) % outline.size
  triangles = triangulate(outline[first..] + outline[..first])
  polygons: List<List<Position>> = triangles.map(((a, b, c)) => [a, b, c])
  expect total_area(polygons) == F64(heights.sum())
}

fn polygons_of(triangles: [Triangle]) -> List<List<Position>> {
  triangles.map(((a, b, c)) => [a, b, c])
}

test "the triangles of a comb with 20,000 corners cover it and nothing more" {
  set_time_limit(30s)
  var outline: List<Position> = [at(10_000, -1, 0), at(0, -1, 0)]
  for i in 0..10_000 {
    outline.extend([at(F64(i), F64(i % 2), 0), at(F64(i + 1), F64(i % 2), 0)])
  }

  expect total_area(polygons_of(triangulate(outline))) == 15_000.0
}

// Outlines that touch themselves, with the area of each.
const touching_outlines: List<(List<(F64, F64)>, F64)> = [
  // A slit leads to a courtyard, and its two sides have different corners.
  (
    [
      (0, 0), (4, 0), (4, 1), (4, 3), (2, 3), (2, 6), (7, 6), (7, 3), (4, 3), (4, 2), (4, 0),
      (9, 0), (9, 9), (0, 9),
    ],
    66.0,
  ),
  // A wing comes round and ends against the middle of a wall.
  ([(0, 0), (9, 0), (9, 9), (2, 9), (2, 7), (7, 7), (7, 2), (2, 2), (2, 11), (0, 11)], 60.0),
  // A notch reaches the far side.
  ([(0, 0), (9, 0), (9, 4), (7, 4), (5, 0), (3, 4), (0, 4)], 28.0),
]

test "a face that touches itself is covered once, however it's turned and rounded" (
  turn: Turn,
  start: u8,
) {
  (corners, area) = each(touching_outlines)
  outline = corners.map(((x, y)) => surveyed(at(x, y, 0), turn))
  first = Int(start) % outline.size
  triangles = triangulate(outline[first..] + outline[..first])
  expect (total_area(polygons_of(triangles)) - area).abs() < 0.06
}
