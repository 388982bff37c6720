// A face with very many corners is cut into slivers along its outline, and those meet the faces
// round it. If it's flat, this tells that they only meet at that outline.
import ./contacts { Facet, contact_distance }
import ./geometry { area_vector, touching_distance }
import ./mesh { Position }
import ./sides { Side }

// The face lies between `low` and `high`. `order` has each of its points' places in its ring.
pub type Slab { face: Size, normal: Position, low: F64, high: F64, order: Map<Size, Int> }

// It's none if the face isn't flat.
pub fn Slab.of(outline: [Side], corners: [Position]) -> Slab? {
  normal = try area_vector(corners).normalize()
  heights = corners.map(corner => corner.dot(normal))
  (low, high) = (try heights.min(), try heights.max())
  if high - low > touching_distance { return none }
  var order = Map<Size, Int>()
  for i, side in outline { order[side.from] = i }
  Slab {
    face: outline[0].face,
    normal,
    low: low - contact_distance,
    high: high + contact_distance,
    order,
  }
}

// Whether a facet is part of the face, or stands off to one side from a corner or an edge of it.
pub fn Slab.only_borders(self, facet: Facet) -> Bool {
  if facet.face == @face { return true }
  var places = List<Int>(), is_above = true, is_below = true
  for i, corner in facet.corners {
    if @order.get(facet.points[i]) is some(place) {
      places.push(place)
    } else {
      is_above = is_above and corner.dot(@normal) > @high
      is_below = is_below and corner.dot(@normal) < @low
    }
  }

  is_on_outline = match places {
    [] | [_] => true
    [a, b] => (a - b).abs() == 1 or (a - b).abs() == @order.size - 1
    else => false
  }

  is_on_outline and (is_above or is_below)
}
