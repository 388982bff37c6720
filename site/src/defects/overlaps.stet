// Lists the shells that overlap, so that their volumes can't be added up.
import ../rules/model { Model }
import ./arrangement { Arrangement }
import ./defect { Defect }

pub fn find_overlapping_shells(judged: Model, arrangement: Arrangement) -> List<Defect> {
  shell_of = judged.shell_of_each_face()
  arrangement.nesting.overlaps.map(overlap => {
    one = arrangement.patchwork.patches[overlap.skins.0].faces
    other = arrangement.patchwork.patches[overlap.skins.1].faces
    reaching = overlap.reaching.0.map(i => one[i]) + overlap.reaching.1.map(i => other[i])

    // Near copies that each stick out somewhere share their space with no face in it.
    faces = if reaching.is_empty() { one + other } else { reaching }
    Defect {
      kind: :overlap(shell_of[one[0]], shell_of[other[0]]),
      faces: faces.sorted(),
      is_cut_short: overlap.is_cut_short,
    }
  })
}
