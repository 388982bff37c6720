// Finds the places that have too much surface: overused edges and repeated faces.
import ../rules/geometry { area_vector }
import ../rules/mesh { Mesh }
import ../rules/model { polygon }
import ../rules/sides { Side }
import ../rules/surface { Surface }
import ../rules/twins { find_stand_ins }
import ./defect { Defect, ascending }

pub fn find_overused_edges(surface: Surface) -> List<Defect> {
  var defects = List<Defect>()
  for _, along in surface.edges {
    match surface.joint(along[0]) {
      :crowded => defects.push(Defect.along(:crowded_edge, along))
      :doubled_back => defects.push(Defect.along(:doubled_edge, along))
      :agreeing | :clashing | :open => continue
    }
  }

  defects
}

// A copy is found even if it has its own points, as when a whole building is in the file twice.
pub fn find_repeated_faces(mesh: Mesh, surface: Surface) -> List<Defect> {
  stand_ins = find_stand_ins(mesh, 0.0)
  var by_place = Map<List<Size>, List<Size>>()
  for face, outline in surface.faces {
    if outline.is_empty() { continue }
    by_place.get_or_insert(ascending(outline.map(side => stand_ins[side.from])), []).push(face)
  }

  var defects = List<Defect>()
  for _, faces in by_place {
    if faces is [a, b] and is_party_wall(mesh, surface.faces[a], surface.faces[b]) { continue }
    if faces.size > 1 { defects.push(Defect { kind: :repeated, faces }) }
  }

  defects
}

// Two parts of a building may stand back to back, each with its own points.
fn is_party_wall(mesh: Mesh, a: [Side], b: [Side]) -> Bool {
  ascending(a.map(side => side.from)) != ascending(b.map(side => side.from))
    and area_vector(polygon(mesh, a)).dot(area_vector(polygon(mesh, b))) < 0.0
}
