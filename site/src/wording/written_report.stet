// The findings as plain text, to pass on to whoever can mend the file.
import ../defects/report { Report }
import ../parts/parts { find_parts }
import ../reading/source { Source }
import ./defect_words { advice, faces_text, figures, title }
import ./measures { length_text, runs_of, volume_text }
import ./part_words { remark }
import ./verdict_words { distrust, explanation, footnote, headline, shell_state }

pub fn write_report(opened: Source, findings: Report, as_written: Report, reach: F64) -> Text {
  var text = "{opened.name}: {headline(findings)}\n{explanation(findings)}\n"
  if findings.verdict is :watertight(volume) { text.add("Volume: {volume_text(volume)}\n") }

  if footnote(findings, as_written) is some(words) { text.add("{words}\n") }
  text.add("Coordinates were read as meters, and nearby means within {length_text(reach)}.\n")
  text.add("Points treated as another: {findings.joined_count}\n\n")
  crossed = findings.crossed_shells()
  for index, shell in findings.model.shells {
    var volume = shell.volume.map(held => volume_text(held.abs())) else "No volume"
    if crossed.has(index) { volume.add(", {distrust}") }
    text.add("Shell {index + 1}: {faces_text(shell.faces.size)}. {shell_state(shell)}. {volume}.\n")
  }

  for index, part in find_parts(opened, findings) {
    if index == 0 { text.add("\nParts:\n") }
    volume = if part.figure is :given(held, _) { volume_text(held) } else { Text("No volume") }
    text.add("{part.name}: {faces_text(part.faces.size)}. {volume}.")
    text.add(if remark(part.figure) is some(words) { " {words}.\n" } else { "\n" })
  }

  for index, found in findings.defects {
    lines = runs_of(found.lines(opened.mesh)).map(run => run.label()).join(", ")
    text.add("\n{index + 1}. {title(found)}. {figures(found, opened.mesh)}.\n")
    text.add("   Lines: {lines}\n   {advice(found.kind)}\n")
  }

  text
}
