import ./boxes { at }
import ./geometry { total_area }

type Height = Int where 1 <= it <= 4

test "the triangles of a stepped gable cover it and nothing more" (
  heights: List<Height>,
  start: u8,
) {
  var outline: List<Position> = [at(F64(heights.size), 0, 0), at(0, 0, 0)]
  for i, height in heights {
    outline.extend([at(F64(i), 0, F64(height)), at(F64(i + 1), 0, F64(height))])
  }

  outline.dedup()
  first = Int(start) % outline.size
  triangles = triangulate(outline[first..] + outline[..first])
  polygons: List<List<Position>> = triangles.map(((a, b, c)) => [a, b, c])
  expect total_area(polygons) == F64(heights.sum())
}
