// Finds which skins lie inside which others. A skin is some polygons that agree in direction.
import extra/space { Bounds }
import extra/space/bvh
import ./geometry { middle, winding_number }
import ./mesh { Position }

pub type Skin = List<List<Position>>

// Trying every corner of a large skin would take too long.
const most_samples = 64

// A winding number is 1 inside a skin and a half on it, and a small hole lowers it a little.
const least_winding = 0.8

// Whether each skin is closed and lies inside an odd number of the others, and so bounds a hollow.
pub fn find_hollows(skins: [Skin], is_closed: [Bool]) -> List<Bool> {
  boxes = skins.map(skin => Bounds.from_points(skin.flatten()))
  tree = bvh.new(boxes)
  var hollows = List<Bool>(), nearby = List<Int>()
  for inner, skin in skins {
    if not is_closed[inner] {
      hollows.push(false)
      continue
    }

    tree.query_box(boxes[inner], edit nearby)
    depth = nearby.count(outer => {
      boxes[outer] != boxes[inner]
        and boxes[outer].contains_bounds(boxes[inner])
        and surrounds(skins[outer], skin)
    })

    hollows.push(depth % 2 == 1)
  }

  hollows
}

// Whether some of the skins surround `inner` between them, though none of those does by itself.
pub fn surround_only_together(skins: [Skin], pieces: [Size], inner: Skin) -> Bool {
  // A corner may touch the walls just where a seam gapes, so this tries the middles of faces.
  spots = samples(inner.map(polygon => middle(polygon)))
  is_surrounded = spots.all(spot => {
    pieces.sum(piece => winding_number(skins[piece], spot)).abs() > least_winding
  })

  is_surrounded and not pieces.any(piece => surrounds(skins[piece], inner))
}

fn surrounds(outer: Skin, inner: Skin) -> Bool {
  samples(inner.flatten()).all(spot => winding_number(outer, spot).abs() > least_winding)
}

fn samples(spots: [Position]) -> List<Position> {
  spots.chunks(max(1, spots.size.ceil_div(most_samples))).map(chunk => chunk[0])
}
