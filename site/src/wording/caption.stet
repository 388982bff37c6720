import ../defects/report { Report }
import ../defects/selection { Choice }
import ../parts/parts { Part }
import ../rules/mesh { Mesh }
import ../rules/model { area_of }
import ./defect_words { faces_text, title }
import ./measures { area_text }

// Names what's lit up in the drawing. For a mended copy, `origins` has the source's line numbers.
pub fn caption_of(
  choice: Choice,
  mesh: Mesh,
  findings: Report,
  parts: [Part],
  origins: [Int?]?,
) -> Text {
  shells = findings.model.shells
  match choice {
    :defect(index) => "{index + 1}. {title(findings.defects[index])}"
    :shell(index) => "Shell {index + 1} · {faces_text(shells[index].faces.size)}"
    :part(index) => "{parts[index].name.first_bytes(60)} · {faces_text(parts[index].faces.size)}"
    :face(face) => {
      var pieces: List<Text> = ["Face on {line_name(mesh.faces[face].line, origins)}"]
      if not mesh.faces[face].label.is_empty() {
        pieces.push(mesh.faces[face].label.first_bytes(60))
      }

      if shells.find_where(shell => shell.faces.has(face)) is some(index) {
        pieces.push(
          "shell {index + 1} · {area_text(area_of(mesh, findings.model.surface, [face]))}"
        )
      }

      pieces.join(" · ")
    }
    :point(index) => {
      point = mesh.points[index]
      users = mesh.faces.count(face => face.corners.has(index))
      "Point #{point.number} on {line_name(point.line, origins)} · used by {faces_text(users)}"
    }
  }
}

fn line_name(line: Int, origins: [Int?]?) -> Text {
  numbers = origins else return "line {line}"
  if numbers[line - 1] is some(origin) { "the source's line {origin}" } else { "a new line" }
}
