// Adds up each part's shells, and notes what speaks against the sum.
import ../defects/report { Report }
import ../reading/naming { Naming }
import ./roles { Role, find_outers, find_roles }
import ./sharing { find_sharers }

// `shares_space` means with another part. Within one part, that's a defect.
pub data Account {
  volume: F64 = 0.0,
  has_solid: Bool = false,
  has_defect: Bool = false,
  has_line_left_out: Bool = false,
  shares_space: Bool = false,
}

// Returns an account for each name. `part_of` has each face's part.
pub fn settle_accounts(naming: Naming, findings: Report, part_of: [Size]) -> List<Account> {
  owners = findings.model.shells.map(shell => part_of[shell.faces[0]])
  outers = find_outers(findings, owners)
  roles = find_roles(findings, outers)
  var accounts = List.filled(naming.names.size, Account {})
  for shell, role in roles {
    edit account = accounts[charged_part(shell, role, owners) else continue]
    match role {
      :solid(volume) => {
        account.volume += volume
        account.has_solid = true
      }
      :hollow(volume, _) => account.volume += volume
      :faulty => account.has_defect = true
    }
  }

  for sharers in find_sharers(findings, roles, outers) {
    parts = sharers.filter_map(shell => charged_part(shell, roles[shell], owners))
    for part, times in parts.group_by(part => part) {
      if times.size > 1 { accounts[part].has_defect = true }
      if times.size < parts.size { accounts[part].shares_space = true }
    }
  }

  for found in findings.defects {
    // A point is in no part, and the faces that name it are left out too.
    if found.kind is :skipped(skipped) and skipped.reason is not :bad_coordinates {
      accounts[naming.part_at(skipped.line)].has_line_left_out = true
    }
  }

  accounts
}

// A hollow is taken off the part that it lies in, whichever part has its faces.
fn charged_part(shell: Size, role: Role, owners: [Size]) -> Size? {
  if role is :hollow(_, host) { owners[try host] } else { owners[shell] }
}
