// Finds the shells whose faces cut through each other, so that their volumes can't be trusted.
import ../rules/allowance { Allowance }
import ../rules/crossings { find_crossing_faces }
import ../rules/hunt { Hunt }
import ../rules/mesh { Mesh }
import ../rules/model { Model }
import ../rules/nesting { Nesting }
import ./defect { Defect, ascending }

pub fn find_crossing_shells(mesh: Mesh, judged: Model, nesting: Nesting) -> List<Defect> {
  var defects = List<Defect>(), allowance = Allowance.for_file(judged.surface)
  for index, shell in judged.shells {
    volume = shell.volume else continue
    outlines = shell.faces.map(face => judged.surface.faces[face])
    hunt = find_crossing_faces(mesh, outlines, volume < 0.0, allowance)
    allowance = hunt.allowance
    if crossing_of(index, hunt, nesting) is some(found) { defects.push(found) }
  }

  defects
}

fn crossing_of(shell: Size, hunt: Hunt, nesting: Nesting) -> Defect? {
  // A search that's cut short always leaves a defect, which says so.
  claim if hunt.is_cut_short {
    result is some(found) and found.kind == :crossing(shell) and found.is_cut_short
  }

  if hunt.faces.is_empty() { return none }

  // An overlap that was never looked for has no defect to carry the warning, so this one does.
  is_cut_short = hunt.is_cut_short or nesting.is_cut_short
  Defect { kind: :crossing(shell), faces: ascending(hunt.faces), is_cut_short }
}
