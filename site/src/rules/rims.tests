fn shapes(edges: List<Edge>) -> List<(List<Size>, Bool)> {
  trace_rims(edges, (_, _, _) => 0.0).map(rim => (rim.points.sorted(), rim.is_loop())).sorted()
}

expect shapes([]).is_empty()
expect shapes([(1, 2), (3, 4), (2, 3), (1, 4)]) == [([1, 2, 3, 4], true)]

test "a free edge is traced in one piece, even from its middle" {
  expect shapes([(2, 3), (1, 2), (3, 4)]) == [([1, 2, 3, 4], false)]
}

test "holes that touch at a corner get a rim each" {
  expect shapes([(1, 2), (2, 3), (3, 4), (4, 5), (3, 5), (1, 3)])
    == [([1, 2, 3], true), ([3, 4, 5], true)]
}

type Corner = Size where it < 7

test "each edge is in one rim, which is unbroken and never meets itself" (
  pairs: List<(Corner, Corner)>,
  taste: u8,
) {
  edges: List<Edge> =
    pairs.filter(((a, b)) => a != b).map(((a, b)) => (Size(min(a, b)), Size(max(a, b))))
  rims = trace_rims(edges, (last, point, next) => F64((last + point + next * taste) % 5))
  expect rims.flat_map(rim => rim.links).sorted() == List.filled_by(edges.size, link => Size(link))
  for rim in rims {
    expect Set.of(rim.points).size == rim.points.size
    for i, link in rim.links {
      (from, to) = (rim.points[i], rim.points[(i + 1) % rim.points.size])
      expect edges[link] == (min(from, to), max(from, to))
    }
  }

  // No rim is left unfinished where it could have gone on.
  ends = edges.flat_map(((a, b)) => [a, b])
  odd_count = [0, 1, 2, 3, 4, 5, 6].count(point => ends.count(end => end == point) % 2 == 1)
  expect 2 * rims.count(rim => not rim.is_loop()) == odd_count
}
