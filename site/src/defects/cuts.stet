// Finds the shells that have a volume, but whose volumes can't be trusted or added up.
import ../rules/crossings { find_crossing_faces }
import ../rules/hunt { Hunt, allowance_for }
import ../rules/mesh { Mesh }
import ../rules/model { Model }
import ./arrangement { Arrangement }
import ./defect { Defect, ascending }

pub fn find_crossing_shells(mesh: Mesh, judged: Model, arrangement: Arrangement) -> List<Defect> {
  var defects = List<Defect>(), steps = allowance_for(judged.surface)
  for index, shell in judged.shells {
    volume = shell.volume else continue
    outlines = shell.faces.map(face => judged.surface.faces[face])
    hunt = find_crossing_faces(mesh, outlines, volume < 0.0, steps)
    steps = hunt.steps_left
    if crossing_of(index, hunt, arrangement.nesting.is_cut_short) is some(found) {
      defects.push(found)
    }
  }

  defects
}

fn crossing_of(shell: Size, hunt: Hunt, may_lack_overlaps: Bool) -> Defect? {
  // A search that's cut short always leaves a defect, which says so.
  claim if hunt.is_cut_short {
    result is some(found) and found.kind == :crossing(shell) and found.is_partial
  }

  if hunt.faces.is_empty() { return none }
  is_partial = hunt.is_cut_short or may_lack_overlaps
  Defect { kind: :crossing(shell), faces: ascending(hunt.faces), is_partial }
}

pub fn find_overlapping_shells(judged: Model, arrangement: Arrangement) -> List<Defect> {
  shell_of = judged.shell_of_each_face()
  arrangement.nesting.overlaps.map(overlap => {
    one = arrangement.patchwork.patches[overlap.skins.0].faces
    other = arrangement.patchwork.patches[overlap.skins.1].faces
    reaching = overlap.reaching.0.map(i => one[i]) + overlap.reaching.1.map(i => other[i])

    // Near copies that each stick out somewhere share their space with no face in it.
    faces = if reaching.is_empty() { one + other } else { reaching }
    Defect {
      kind: :overlap(shell_of[one[0]], shell_of[other[0]]),
      faces: faces.sorted(),
      is_partial: overlap.is_partial,
    }
  })
}
