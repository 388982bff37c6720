// What each shell comes to when volumes are added up by parts.
import ../defects/defect { Kind }
import ../defects/report { Report }

// A hollow has the solid that it's cut out of, unless the walls round it have no volume.
pub type Role = solid(volume: F64) | hollow(volume: F64, host: Size?) | faulty

// `outers` has the shell that's directly round each shell.
pub fn find_roles(findings: Report, outers: [Size?]) -> List<Role> {
  shells = findings.model.shells
  spoiled = find_spoiled_shells(findings)
  List.filled_by(shells.size, shell => {
    volume = shells[shell].volume else return Role.faulty
    if spoiled.has(shell) { return :faulty }
    if volume > 0.0 { return :solid(volume) }

    // Its purpose may be a solid's just because another part stands round its own.
    if outers[shell] is some(outer) and shells[outer].volume is some(held) and held > 0.0 {
      return :hollow(volume, outer)
    }

    if findings.standings[shell].is_hollow { :hollow(volume, none) } else { :faulty }
  })
}

fn find_spoiled_shells(findings: Report) -> Set<Size> {
  shell_of = findings.model.shell_of_each_face()
  spoilers = findings.defects.filter(found => spoils_a_shell(found.kind))
  Set.of(spoilers.flat_map(found => found.faces.map(face => shell_of[face])))
}

fn spoils_a_shell(kind: Kind) -> Bool {
  match kind {
    :hole(_) | :crack(_) | :flap(_) | :sheet(_) | :seam(_, _, _) => true
    :reversed(_) | :one_sided | :crowded_edge | :doubled_edge | :crossing(_) | :flat => true

    // These can be another part's doing.
    :inside_out | :buried | :overlap(_, _) | :repeated | :too_hollow => false
    :skipped(_) | :joined_seam(_, _) | :vanished => false
  }
}

// The innermost of the shells round each. Where those overlap, it's one of its own part's.
// `owners` has each shell's part.
pub fn find_outers(findings: Report, owners: [Size]) -> List<Size?> {
  standings = findings.standings
  List.filled_by(standings.size, shell => {
    standings[shell].surrounders.max_by(
      outer => (standings[outer].surrounders.size, owners[outer] == owners[shell])
    )
  })
}
