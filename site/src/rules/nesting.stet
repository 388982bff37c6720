// Finds which skins lie inside which others. A skin is some polygons that agree in direction.
import extra/space { Bounds }
import extra/space/bvh
import ./geometry { signed_volume, touching_distance }
import ./hull { Hull }
import ./mesh { Position }

pub type Skin = List<List<Position>>

// Returns the skins that each closed one lies inside. It may touch them, but not cut through them.
pub fn find_surrounders(skins: [Skin], is_closed: [Bool]) -> List<List<Size>> {
  boxes = skins.map(skin => Bounds.from_points(skin.flatten()))
  tree = bvh.new(boxes)
  var found = List.filled(skins.size, List<Size>())
  var hulls = Map<Int, Hull>(), nearby = List<Int>()
  for inner, skin in skins {
    if not is_closed[inner] { continue }
    tree.query_box(boxes[inner], edit nearby)
    for outer in nearby {
      // An exact copy is left to be listed as repeated faces.
      if not fits_in(boxes[inner], boxes[outer]) or skins[outer] == skin { continue }
      for i in [inner, outer] {
        if not hulls.has(i) { hulls[i] = Hull(skins[i], is_closed: is_closed[i]) }
      }

      placing = hulls[inner].placed_in(hulls[outer])
      if placing.goes_outside { continue }

      // A light well can go through the middle of a face, and miss all its edges.
      walls = hulls[outer].placed_in(hulls[inner])
      if walls.goes_inside { continue }

      // Of two that fill the same space and face the same way, the later is the one too many.
      is_second_copy = not walls.goes_outside
        and outer < inner
        and is_closed[outer]
        and signed_volume(skins[outer]) * signed_volume(skin) > 0.0
      if placing.goes_inside or is_second_copy { found[inner].push(outer) }
    }
  }

  found
}

fn fits_in(inner: Bounds<F64>, outer: Bounds<F64>) -> Bool {
  outer.expand(touching_distance).contains_bounds(inner)
}
