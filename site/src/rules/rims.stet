// Traces open edges into the rims of holes.
import ./sides { Edge }

// At a fork, no more ways than this are weighed, since thousands of edges may meet at a point.
const most_ways = 16

// `links` are indexes into the edges that were traced, in order, and `points` has where each one
// begins. A rim that isn't a loop is the free edge of a flap, and has one more point, where it
// ends.
pub data Rim { points: List<Size>, links: List<Size> = [] }

pub fn Rim.is_loop(self) -> Bool { @points.size == @links.size }

// `waiting` has the links at each point that haven't been tried from there.
type Tracer {
  edges: [Edge],
  waiting: Map<Size, List<Size>>,
  is_traced: List<Bool>,
  rims: List<Rim> = [],
}

// Puts each edge in just one rim. Holes that touch at a corner get a rim each. At a fork, a
// walk takes the way with the least `cost`, which is given the link that it came by, the point and
// the next link.
pub fn trace_rims(edges: [Edge], cost: fn(Size, Size, Size) -> F64) -> List<Rim> {
  var waiting = Map<Size, List<Size>>()
  for link, (a, b) in edges {
    waiting.get_or_insert(a, []).push(link)
    waiting.get_or_insert(b, []).push(link)
  }

  // A walk from a point with an odd number of edges stops at another. Once those are all paired
  // off, every walk comes back to its start.
  var loose_ends = Set.of(waiting.filter((_, links) => links.size % 2 == 1).keys())
  var tracer = Tracer { edges, waiting, is_traced: List.filled(edges.size, false) }
  points = tracer.waiting.keys()
  for point in points {
    if loose_ends.has(point) { loose_ends.swap_remove(tracer.walk(point, cost)) }
  }

  for point in points { _ = tracer.walk(point, cost) }
  take tracer.rims
}

// Follows edges until there are no more, and returns where that was.
fn Tracer.walk(edit self, start: Size, cost: fn(Size, Size, Size) -> F64) -> Size {
  var path = Rim { points: [start] }, places = Map<Size, Size>(), here = start
  places[start] = 0
  while @leave(path.links.last(), here, cost) is some(link) {
    (a, b) = @edges[link]
    here = if a == here { b } else { a }
    path.links.push(link)
    if places.get(here) is some(place) {
      // The path has met itself, so the part since then is a loop.
      @rims.push(Rim { points: path.points[place..], links: path.links[place..] })
      for point in path.points[place + 1..] { _ = places.swap_remove(point) }
      path.points.truncate(place + 1)
      path.links.truncate(place)
    } else {
      places[here] = path.points.size
      path.points.push(here)
    }
  }

  if not path.links.is_empty() { @rims.push(path) }
  here
}

fn Tracer.leave(
  edit self,
  came_by: Size?,
  point: Size,
  cost: fn(Size, Size, Size) -> F64,
) -> Size? {
  edit links = try @waiting.get(point)
  while @is_traced[try links.last()] { _ = links.pop() }
  ways = links[max(links.size - most_ways, 0)..].reversed().filter(link => not @is_traced[link])
  link = try ways.min_by(next => if came_by is some(last) { cost(last, point, next) } else { 0.0 })
  @is_traced[link] = true
  link
}
