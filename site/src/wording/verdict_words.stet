// What the page says about a building as a whole.
import ../defects/report { Report }

pub fn headline(findings: Report) -> Text {
  match findings.verdict {
    :watertight(_) => "Watertight"
    :flawed => "Closed, but faulty"
    :leaky => "Not watertight"
  }
}

pub fn explanation(findings: Report) -> Text {
  shells = findings.model.shells
  open_count = shells.count(shell => not shell.is_closed)
  match findings.verdict {
    :watertight(_) => "Every edge belongs to exactly two faces, and they agree in direction."
    :flawed => "Every edge belongs to exactly two faces, but a total volume can't be trusted."
    :leaky if shells.is_empty() => "No face is left."
    :leaky if shells.size == 1 => "Its one shell isn't closed, so it has no volume."
    :leaky => {
      verb = if open_count == 1 { "isn't" } else { "aren't" }
      "{open_count.with_commas()} of its {shells.size.with_commas()} shells {verb} closed, "
        + "so it has no total volume."
    }
  }
}
