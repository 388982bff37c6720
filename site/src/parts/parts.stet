// A building's named parts, each with its faces and its volume.
import ../defects/report { Report }
import ../reading/source { Source }
import ../rules/groups { group_by_root }
import ../rules/model { Shell, faces_with_sides }
import ../rules/surface { Surface }
import ./accounts { Account, settle_accounts }

// Why a part has no volume.
pub type Doubt = shared_shell | not_closed | line_left_out | defect | only_hollows | too_hollow

// A part that `shares_space` with another has its own volume, but the two can't be added up.
pub type Figure = given(volume: F64, shares_space: Bool) | withheld(Doubt)

// `faces` are those that are judged, in the file's order.
pub data Part { name: Text, faces: List<Size>, figure: Figure }

// They're in the order of their first faces. There are none unless there are two or more.
pub fn find_parts(file: Source, findings: Report) -> List<Part> {
  require findings.model.surface.faces.size == file.mesh.faces.size
  spec outlines = findings.model.surface.faces

  // Each face that's judged is counted once, in one part. A face with no sides is in none.
  claim result.is_empty() or every face, outline in outlines {
    result.sum(part => part.faces.count_of(face)) == if outline.is_empty() { 0 } else { 1 }
  }

  // There's a list just when two faces that are judged come under different names.
  claim result.is_empty() == every one, outline in outlines {
    every other, beside in outlines {
      outline.is_empty() or beside.is_empty() or are_named_alike(file, one, other)
    }
  }

  // No volume is given for a part that leaks, or that takes another part's faces to close it.
  claim every part in result {
    if part.figure is :given(volume, _) {
      volume > 0.0 and every shell in findings.model.shells { is_sound_if_in(part.faces, shell) }
    }
  }

  part_of = file.mesh.faces.map(face => file.naming.part_at(face.line))
  groups = group_faces(findings.model.surface, part_of)
  if groups.size < 2 { return [] }

  // The first faces of the first two groups are named differently, or one face would be in both.
  spec (one, other) = (groups[0][0], groups[1][0])
  prove groups[1].count_of(other) >= 1
  prove groups[0].count_of(other) + groups[1].count_of(other)
    <= groups.sum(group => group.count_of(other))
  prove not groups[0].has(other)
  prove not outlines[one].is_empty()
    and not outlines[other].is_empty()
    and not are_named_alike(file, one, other)

  doubts = doubts_from_shells(findings.model.shells, part_of)
  prove every shell in findings.model.shells {
    every face in shell.faces { face < outlines.size and not outlines[face].is_empty() }
  }

  prove every faces in groups {
    doubts.has(part_of[faces[0]])
      or every shell in findings.model.shells { is_sound_if_in(faces, shell) }
  }

  accounts = settle_accounts(file.naming, findings, part_of)
  groups.map(faces => {
    part = part_of[faces[0]]
    figure = figure_of(accounts[part], doubts.get(part))
    Part { name: file.naming.names[part], faces, figure }
  })
}

fn group_faces(surface: Surface, part_of: [Size]) -> List<List<Size>> {
  require part_of.size == surface.faces.size
  claim every face, outline in surface.faces {
    result.sum(group => group.count_of(face)) == if outline.is_empty() { 0 } else { 1 }
  }

  claim every group in result {
    not group.is_empty()
      and every face in group { face < part_of.size and not surface.faces[face].is_empty() }
  }

  claim every group in result {
    every face, outline in surface.faces {
      group.has(face) == (not outline.is_empty() and part_of[face] == part_of[group[0]])
    }
  }

  judged = faces_with_sides(surface)
  group_by_root(judged, judged.map(face => part_of[face]))
}

// If a part has any of a shell's faces, it has them all, and the shell has a volume.
spec fn is_sound_if_in(faces: [Size], shell: Shell) -> Bool {
  every face in shell.faces {
    if faces.has(face) {
      shell.volume is not none and every other in shell.faces { faces.has(other) }
    }
  }
}

spec fn are_named_alike(file: Source, one: Int, other: Int) -> Bool {
  faces = file.mesh.faces
  0 <= one < faces.size
    and 0 <= other < faces.size
    and file.naming.part_at(faces[one].line) == file.naming.part_at(faces[other].line)
}

// The parts that aren't made of whole shells that have volumes.
fn doubts_from_shells(shells: [Shell], part_of: [Size]) -> Map<Size, Doubt> {
  claim every shell in shells { is_doubted_if_unfit(shell, part_of, result) }

  var doubts = Map<Size, Doubt>()
  for shell in shells {
    doubt = doubt_about(shell, part_of) else continue
    for face in shell.faces { _ = doubts.get_or_insert(part_of[face], doubt) }
  }

  doubts
}

spec fn is_doubted_if_unfit(shell: Shell, part_of: [Size], doubts: Map<Size, Doubt>) -> Bool {
  every face in shell.faces {
    face < part_of.size
      and (doubts.has(part_of[face])
        or (shell.volume is not none and every other in shell.faces {
          other < part_of.size and part_of[other] == part_of[face]
        }))
  }
}

fn doubt_about(shell: Shell, part_of: [Size]) -> Doubt? {
  if shell.faces.any(face => part_of[face] != part_of[shell.faces[0]]) { return :shared_shell }
  if not shell.is_closed { return :not_closed }
  if shell.volume is none { :defect } else { none }
}

fn figure_of(account: Account, doubt: Doubt?) -> Figure {
  if doubt is some(reason) { return :withheld(reason) }
  if account.has_line_left_out { return :withheld(:line_left_out) }
  if account.has_defect { return :withheld(:defect) }
  if not account.has_solid { return :withheld(:only_hollows) }
  if account.volume > 0.0 {
    :given(account.volume, account.shares_space)
  } else {
    :withheld(:too_hollow)
  }
}
