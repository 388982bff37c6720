// Finds the shells that have a volume, but whose volumes can't be trusted or added up.
import ../rules/crossings { find_crossing_faces }
import ../rules/mesh { Mesh }
import ../rules/model { Model }
import ./arrangement { Arrangement }
import ./defect { Defect, ascending }

pub fn find_crossing_shells(mesh: Mesh, judged: Model) -> List<Defect> {
  var defects = List<Defect>()
  for index, shell in judged.shells {
    volume = shell.volume else continue
    faces = find_crossing_faces(mesh, judged.surface, shell.faces, volume < 0.0)
    if not faces.is_empty() {
      defects.push(Defect { kind: :crossing(index), faces: ascending(faces) })
    }
  }

  defects
}

pub fn find_overlapping_shells(judged: Model, arrangement: Arrangement) -> List<Defect> {
  shell_of = judged.shell_of_each_face()
  arrangement.nesting.overlaps.map(overlap => {
    one = arrangement.patchwork.patches[overlap.skins.0].faces
    other = arrangement.patchwork.patches[overlap.skins.1].faces
    reaching = overlap.reaching.0.map(i => one[i]) + overlap.reaching.1.map(i => other[i])

    // Near copies that each stick out somewhere share their space with no face in it.
    faces = if reaching.is_empty() { one + other } else { reaching }
    Defect { kind: :overlap(shell_of[one[0]], shell_of[other[0]]), faces: faces.sorted() }
  })
}
