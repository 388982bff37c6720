// Finds the shells whose volumes count some space twice if they're added up.
import ../defects/report { Report }
import ./roles { Role }

// Returns groups of shells that share space. `outers` has the shell that's directly round each.
pub fn find_sharers(findings: Report, roles: [Role], outers: [Size?]) -> List<List<Size>> {
  (shells, shell_of) = (findings.model.shells, findings.model.shell_of_each_face())
  var groups = List<List<Size>>()
  for found in findings.defects {
    match found.kind {
      :overlap(shell, other) => groups.push([shell, other])

      // A loose copy of a face takes up no space.
      :repeated => groups.push(
        found.faces.map(face => shell_of[face]).filter(shell => shells[shell].is_closed)
      )
      else => continue
    }
  }

  for shell, outer in outers {
    around = outer else continue

    // A hollow belongs inside a solid, and a solid may stand in a hollow.
    if roles[shell] is :hollow(_, _) or roles[around] is :hollow(_, _) { continue }
    for other in findings.standings[shell].surrounders { groups.push([shell, other]) }
  }

  groups
}
