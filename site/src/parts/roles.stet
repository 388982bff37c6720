// What each shell comes to when volumes are added up by parts.
import ../defects/defect { Kind }
import ../defects/report { Report }

// A hollow has the solid that it's cut out of, unless the walls round it have no volume.
pub type Role = solid(volume: F64) | hollow(volume: F64, host: Size?) | faulty

// `outers` has the shell that's directly round each shell.
pub fn find_roles(findings: Report, outers: [Size?]) -> List<Role> {
  shells = findings.model.shells
  spoiled = shells_with(findings, spoils_a_shell)
  inside_out = shells_with(findings, kind => kind is :inside_out)
  List.filled_by(shells.size, shell => {
    volume = shells[shell].volume else return Role.faulty
    if spoiled.has(shell) { return :faulty }
    if volume > 0.0 { return :solid(volume) }

    // It may be listed as inside out just because another part stands round its own.
    if outers[shell] is some(outer) and shells[outer].volume is some(held) and held > 0.0 {
      return :hollow(volume, outer)
    }

    if inside_out.has(shell) { :faulty } else { :hollow(volume, none) }
  })
}

fn shells_with(findings: Report, is_wanted: fn(Kind) -> Bool) -> Set<Size> {
  shell_of = findings.model.shell_of_each_face()
  wanted = findings.defects.filter(found => is_wanted(found.kind))
  Set.of(wanted.flat_map(found => found.faces.map(face => shell_of[face])))
}

fn spoils_a_shell(kind: Kind) -> Bool {
  match kind {
    :hole(_, _) | :crack(_) | :flap(_) | :sheet(_) | :seam(_, _, _) => true
    :reversed(_) | :one_sided | :crowded_edge | :doubled_edge | :crossing(_) | :flat => true

    // These can be another part's doing.
    :inside_out | :buried | :overlap(_, _) | :repeated | :too_hollow => false
    :skipped(_) | :bridged_seam(_, _) | :vanished => false
  }
}

// The innermost of the shells round each. Where those overlap, it's one of its own part's.
// `owners` has each shell's part.
pub fn find_outers(findings: Report, owners: [Size]) -> List<Size?> {
  round = findings.surrounders
  List.filled_by(round.size, shell => {
    round[shell].max_by(outer => (round[outer].size, owners[outer] == owners[shell]))
  })
}
