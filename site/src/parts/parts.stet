// A building's named parts, each with its faces and its volume.
import ../defects/report { Report }
import ../reading/source { Source }
import ../rules/model { Shell, faces_with_sides }
import ./accounts { Account, settle_accounts }

// Why a part has no volume.
pub type Doubt = shared_shell | not_closed | line_left_out | defect | only_hollows | too_hollow

// A part that `shares_space` with another has its own volume, but the two can't be added up.
pub type Figure = given(volume: F64, shares_space: Bool) | withheld(Doubt)

// `faces` are those that are judged, in the file's order.
pub data Part { name: Text, faces: List<Size>, figure: Figure }

// They're in the order of their first faces. There are none unless there are two or more.
pub fn find_parts(file: Source, findings: Report) -> List<Part> {
  part_of = file.mesh.faces.map(face => file.naming.part_at(face.line))
  groups = faces_with_sides(findings.model.surface).group_by(face => part_of[face])
  if groups.size < 2 { return [] }
  doubts = doubts_from_shells(findings.model.shells, part_of)
  accounts = settle_accounts(file.naming, findings, part_of)
  groups.values().map(faces => {
    part = part_of[faces[0]]
    Part {
      name: file.naming.names[part],
      faces,
      figure: figure_of(accounts[part], doubts.get(part)),
    }
  })
}

// The parts that aren't made of whole shells that have volumes.
fn doubts_from_shells(shells: [Shell], part_of: [Size]) -> Map<Size, Doubt> {
  var doubts = Map<Size, Doubt>()
  for shell in shells {
    doubt = doubt_about(shell, part_of) else continue
    for face in shell.faces { _ = doubts.get_or_insert(part_of[face], doubt) }
  }

  doubts
}

fn doubt_about(shell: Shell, part_of: [Size]) -> Doubt? {
  if shell.faces.any(face => part_of[face] != part_of[shell.faces[0]]) { return :shared_shell }
  if not shell.is_closed { return :not_closed }
  if shell.volume is none { :defect } else { none }
}

fn figure_of(account: Account, doubt: Doubt?) -> Figure {
  if doubt is some(reason) { return :withheld(reason) }
  if account.has_line_left_out { return :withheld(:line_left_out) }
  if account.has_defect { return :withheld(:defect) }
  if not account.has_solid { return :withheld(:only_hollows) }
  if account.volume > 0.0 {
    :given(account.volume, account.shares_space)
  } else {
    :withheld(:too_hollow)
  }
}
