// Planes round a surface, which quickly tell that most things near it don't reach into it.
import ./geometry { area_vector, touching_distance }
import ./mesh { Position }

// How many of the largest faces give their direction to a fence.
const fence_count = 8

// Two parallel planes, with the whole surface between them.
pub type Fence { normal: Position, low: F64, high: F64 }

pub fn fences_round(polygons: [List<Position>]) -> List<Fence> {
  largest = polygons.map(area_vector).sorted_by(area => -area.length_squared())
  largest[..min(largest.size, fence_count)].filter_map(area => {
    var fence = Fence { normal: try area.normalize(), low: F64.infinity(), high: -F64.infinity() }
    for polygon in polygons {
      for corner in polygon {
        height = corner.dot(fence.normal)
        (fence.low, fence.high) = (min(fence.low, height), max(fence.high, height))
      }
    }

    fence
  })
}

// Whether the places are all beyond one of the planes, or only touch it.
pub fn Fence.keeps_out(self, places: [Position]) -> Bool {
  places.all(place => place.dot(@normal) >= @high - touching_distance)
    or places.all(place => place.dot(@normal) <= @low + touching_distance)
}
