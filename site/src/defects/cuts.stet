// Finds the shells that have a volume, but whose volumes can't be trusted or added up.
import ../rules/allowance { Allowance }
import ../rules/crossings { find_crossing_faces }
import ../rules/hunt { Hunt }
import ../rules/mesh { Mesh }
import ../rules/model { Model }
import ../rules/nesting { Nesting }
import ./arrangement { Arrangement }
import ./defect { Defect, ascending }

pub fn find_crossing_shells(mesh: Mesh, judged: Model, nesting: Nesting) -> List<Defect> {
  var defects = List<Defect>(), allowance = Allowance.for_file(judged.surface)
  for index, shell in judged.shells {
    volume = shell.volume else continue
    outlines = shell.faces.map(face => judged.surface.faces[face])
    hunt = find_crossing_faces(mesh, outlines, volume < 0.0, allowance)
    allowance = hunt.allowance
    if crossing_of(index, hunt, nesting) is some(found) { defects.push(found) }
  }

  defects
}

fn crossing_of(shell: Size, hunt: Hunt, nesting: Nesting) -> Defect? {
  // A search that's cut short always leaves a defect, which says so.
  claim if hunt.is_cut_short {
    result is some(found) and found.kind == :crossing(shell) and found.is_cut_short
  }

  if hunt.faces.is_empty() { return none }

  // An overlap that was never looked for has no defect to carry the warning, so this one does.
  is_cut_short = hunt.is_cut_short or nesting.is_cut_short
  Defect { kind: :crossing(shell), faces: ascending(hunt.faces), is_cut_short }
}

pub fn find_overlapping_shells(judged: Model, arrangement: Arrangement) -> List<Defect> {
  shell_of = judged.shell_of_each_face()
  arrangement.nesting.overlaps.map(overlap => {
    one = arrangement.patchwork.patches[overlap.skins.0].faces
    other = arrangement.patchwork.patches[overlap.skins.1].faces
    reaching = overlap.reaching.0.map(i => one[i]) + overlap.reaching.1.map(i => other[i])

    // Near copies that each stick out somewhere share their space with no face in it.
    faces = if reaching.is_empty() { one + other } else { reaching }
    Defect {
      kind: :overlap(shell_of[one[0]], shell_of[other[0]]),
      faces: faces.sorted(),
      is_cut_short: overlap.is_cut_short,
    }
  })
}
