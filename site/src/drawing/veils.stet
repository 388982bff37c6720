// The panel that hangs across a hole. Its corners are the outer rim's, and its triangles leave out
// any courtyards.
import ../defects/defect { Hole }
import ../rules/geometry { area_vector, middle, onto_plane }
import ../rules/mesh { Position }
import ../rules/sleeve { Sleeve, any_part_outside }
import ../rules/triangles { Triangle }
import ./scene { Panel, Scene }

// A courtyard is cut out this much too large, so that no hairline is left between its triangles.
const overcut = 1.0e-6

pub fn veil_across(hole: Hole, shown: Scene) -> Panel {
  whole = shown.panel(hole.outer_rim())
  if hole.yard_rims().is_empty() { return whole }
  center = middle(whole.corners)
  yards = hole.yard_rims()
    .flat_map(rim => flat_triangles(shown.panel(rim), center, whole.normal))
    .map(triangle => Sleeve(triangle, overcut))

  var left = List<Triangle>()
  for (a, b, c) in flat_triangles(whole, center, whole.normal) {
    _ = any_part_outside([a, b, c], yards, part => {
      for i in 2..part.size { left.push((part[0], part[i - 1], part[i])) }
      false
    })
  }

  // A gap that's too thin to draw still needs a place for its pin.
  if left.is_empty() { return whole }
  Panel { ..whole, triangles: left.sorted_by(((a, b, c)) => -area_vector([a, b, c]).length()) }
}

fn flat_triangles(panel: Panel, center: Position, normal: Position) -> List<Triangle> {
  panel.triangles.map(((a, b, c)) => {
    flat = onto_plane([a, b, c], center, normal)
    (flat[0], flat[1], flat[2])
  })
}
