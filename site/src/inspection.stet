// The file that's open, and what has been found in it.
import ./defects/report { Report }
import ./defects/selection { Choice, Highlight, highlight_of }
import ./mending/change { Change }
import ./mending/tracing { highlight_change }
import ./proposing
import ./reading/source { Source }
import ./rules/mesh { Mesh }
import ./samples/samples { Sample }
import ./wording/defect_words { Family, family_of }

// The distances, in meters, within which points can count as nearby.
pub const reaches = [0.0, 0.0001, 0.0005, 0.001, 0.002, 0.005, 0.01, 0.02, 0.05, 0.1]

// Map coordinates that are written just 1 mm apart can be a hair further once they're in binary.
const rounding_allowance = 1.001

pub var opened = Sample.chapel.open()
pub var reach_step = 3
pub var is_merging = false

type Pick = finding(Choice) | change(Size)

// This holds an index into the findings or Mend's changes, so whatever alters those has to clear
// it.
var pick: Pick? = none
pub live chosen: Choice? = if @pick is some(:finding(choice)) { choice } else { none }
pub live chosen_change: Size? = if @pick is some(:change(index)) { index } else { none }

pub live reach = reaches[@reach_step] * rounding_allowance
pub live as_written = Report.as_written(@opened.mesh, @reach)

pub live source_findings = if @is_merging {
  Report.merged(@opened.mesh, @reach, @as_written)
} else {
  @as_written
}

live no_faces = Mesh {}
live no_findings = Report.as_written(@no_faces, @reach)

// These are what's drawn and listed. In Mend that's the copy, if there is one.
pub live mesh: read Mesh = if proposing.mended is some(mended) {
  mended.file.mesh
} else if proposing.is_on {
  @no_faces
} else {
  @opened.mesh
}

pub live findings: read Report = if proposing.mended is some(mended) {
  mended.findings
} else if proposing.is_on {
  @no_findings
} else {
  @source_findings
}

pub live change: read Change? = if @chosen_change is some(index) {
  proposing.mend?.changes.get(index)
} else {
  none
}

pub live lit = if @chosen is some(choice) {
  highlight_of(choice, @mesh, @findings)
} else if @change is some(change) and proposing.mended is some(mended) {
  highlight_change(change, @opened.mesh, mended)
} else {
  Highlight {}
}

pub live chosen_family: Family? = if @chosen is some(:defect(index)) {
  family_of(@findings.defects[index].kind)
} else {
  none
}

// Each file is first judged as it's written.
pub fn begin(take next: Source) {
  @opened = next
  proposing.start_over()
  set_merging(false)
}

pub fn set_merging(is_on: Bool) {
  @is_merging = is_on
  @pick = none
}

pub fn set_reach_step(step: Int) {
  @reach_step = step
  @pick = none
}

pub fn set_chosen(choice: Choice?) { @pick = choice.map(it => Pick.finding(it)) }
pub fn set_chosen_change(index: Size) { @pick = :change(index) }
