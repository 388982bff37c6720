// What the page says about a building as a whole.
import ../defects/report { Report }
import ../rules/model { Shell }
import ./defect_words { family_of }

// It goes beside the volume of a shell that cuts through itself.
pub const distrust = "not to be trusted"

pub fn headline(findings: Report) -> Text {
  // A building that needed joining is never passed off as watertight by itself.
  spec is_watertight = findings.verdict is :watertight(_)
  claim (result == "Watertight") == (is_watertight and findings.joined_count <= 0)
  claim (result == "Watertight once joined") == (is_watertight and findings.joined_count > 0)
  claim (result == "Not watertight") == (findings.verdict is :leaky)

  match findings.verdict {
    :watertight(_) => if findings.joined_count > 0 {
      "Watertight once joined"
    } else {
      "Watertight"
    }
    :flawed => "Closed, but faulty"
    :leaky => "Not watertight"
  }
}

pub fn explanation(findings: Report) -> Text {
  shells = findings.model.shells
  open_count = shells.count(shell => not shell.is_closed)
  match findings.verdict {
    :watertight(_) => "Every edge belongs to exactly two faces, and they agree in direction."
    :flawed => "Every edge belongs to exactly two faces, but a total volume can't be trusted."
    :leaky if shells.is_empty() => "No face is left."
    :leaky if shells.size == 1 => "Its one shell isn't closed, so it has no volume."
    :leaky => {
      verb = if open_count == 1 { "isn't" } else { "aren't" }
      "{open_count.with_commas()} of its {shells.size.with_commas()} shells {verb} closed, "
        + "so it has no total volume."
    }
  }
}

// A verdict that rests on joined points always comes with the file's own.
pub fn footnote(findings: Report, as_written: Report) -> Text? {
  if findings.joined_count > 0 {
    return match as_written.verdict {
      :watertight(_) => "As written, the file is watertight."
      :flawed => "As written, the file is closed, but faulty."
      :leaky => "As written, the file isn't watertight."
    }
  }

  families = findings.defects.map(found => family_of(found.kind))
  if families.has(:gap) or not families.has(:seam) { return none }
  "Its only openings are seams. Try treating nearby points as one."
}

pub fn shell_state(shell: Shell) -> Text {
  claim result.starts_with("Closed") == shell.is_closed

  if not shell.is_closed { return "Not closed" }
  volume = shell.volume else return "Closed, faces disagree"
  if volume < 0.0 { "Closed, faces inward" } else { "Closed" }
}
