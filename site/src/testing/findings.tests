// Says what the page makes of a file, in forms that a test can compare.
import ../defects/defect { Hole, Kind }
import ../defects/report { Report }
import ../parts/parts { Part, find_parts }
import ../wording/defect_words { figures, title }
import ../wording/measures { volume_text }
import ../wording/verdict_words { headline }
import ./files { source_of }

// The headline, the total if there is one, and then each defect's title and lines.
pub fn outcome(text: Str) -> List<Text> {
  opened = source_of(text)
  findings = Report.as_written(opened.mesh, 0.001)
  var said: List<Text> = [headline(findings)]
  if findings.verdict is :watertight(volume) { said.push(volume_text(volume)) }
  for found in findings.defects {
    said.push("{title(found)}: {found.lines(opened.mesh).map(line => "{line}").join(" ")}")
  }

  said
}

// Each defect's title and figures.
pub fn described(text: Str) -> List<Text> {
  mesh = source_of(text).mesh
  Report.as_written(mesh, 0.001).defects.map(found => "{title(found)}: {figures(found, mesh)}")
}

// These are for comparing a hole by its figures alone.
pub fn hole_of(area: F64, length: F64) -> Kind { :hole(Hole { area, length, rims: [] }) }

pub fn without_rims(kind: Kind) -> Kind {
  if kind is :hole(hole) { hole_of(hole.area, hole.length) } else { kind }
}

pub fn parts_in(bytes: [u8], is_joining: Bool = false) -> List<Part> {
  opened = source_of(bytes)
  written = Report.as_written(opened.mesh, 0.001)
  find_parts(opened, if is_joining { Report.joined(opened.mesh, 0.001, written) } else { written })
}

// Each part's name, its number of faces and its figure.
pub fn listed(bytes: [u8], is_joining: Bool = false) -> List<Text> {
  parts_in(bytes, is_joining: is_joining).map(part => {
    figure = match part.figure {
      :given(volume, shares_space) => volume_text(volume)
        + if shares_space { " shared" } else { "" }
      :withheld(doubt) => Text(doubt.name)
    }

    "{part.name}: {part.faces.size}, {figure}"
  })
}
