// The file that's open, and what has been found in it.
import ./defects/report { Report }
import ./defects/selection { Choice, Highlight, highlight_of }
import ./mending/change { Change }
import ./mending/tracing { highlight_change }
import ./parts/parts { find_parts }
import ./proposing
import ./reading/source { Source }
import ./rules/mesh { Mesh }
import ./samples/samples { Sample }
import ./wording/defect_words { Family, family_of }

// The distances, in meters, within which points can count as nearby.
pub const reaches = [0.0, 0.0001, 0.0005, 0.001, 0.002, 0.005, 0.01, 0.02, 0.05, 0.1]

// Map coordinates that are written just 1 mm apart can be a hair further once they're in binary.
const rounding_allowance = 1.001

// It's frozen so that handing it on copies nothing, which would slow the opening of a large file.
pub var opened = Frozen.of(Sample.chapel.open())
pub var reach_step = 3
pub var is_joining = false

type Pick = finding(Choice) | change(Size)

// This holds an index into the findings, the parts or Mend's changes, so whatever alters those has
// to clear it.
var pick: Pick? = none
pub live chosen: Choice? = if @pick is some(:finding(choice)) { choice } else { none }
pub live chosen_change: Size? = if @pick is some(:change(index)) { index } else { none }

pub live reach = reaches[@reach_step] * rounding_allowance
pub live as_written = Report.as_written(@opened.mesh, @reach)

// These are what's drawn and listed. In Mend that's the copy, which is blank if there's none.
pub live drawn = if proposing.is_on {
  proposing.mended?.file else Frozen.of(Source.blank())
} else {
  @opened
}

pub live findings = if proposing.is_on {
  proposing.mended?.findings else Report.as_written(Mesh {}, @reach)
} else if @is_joining {
  Report.joined(@opened.mesh, @reach, @as_written)
} else {
  @as_written
}

pub live parts = find_parts(@drawn.value, @findings)

pub live change: Change? = if @chosen_change is some(index) {
  proposing.mend?.changes.get(index)
} else {
  none
}

pub live lit = if @chosen is some(choice) {
  highlight_of(choice, @drawn.mesh, @findings, @parts)
} else if @change is some(change) and proposing.mended is some(mended) {
  highlight_change(change, @opened.mesh, mended)
} else {
  Highlight {}
}

pub live chosen_family: Family? = if @chosen is some(:defect(index)) {
  family_of(@findings.defects[index].kind)
} else {
  none
}

pub fn source_findings() -> Report {
  if not proposing.is_on { return @findings }
  if @is_joining { Report.joined(@opened.mesh, @reach, @as_written) } else { @as_written }
}

// Each file is first judged as it's written.
pub fn begin(take next: Source) {
  @opened = Frozen.of(next)
  proposing.start_over()
  set_joining(false)
}

pub fn set_joining(is_on: Bool) {
  @is_joining = is_on
  @pick = none
}

pub fn set_reach_step(step: Int) {
  @reach_step = step
  @pick = none
}

pub fn set_chosen(choice: Choice?) { @pick = choice.map(it => Pick.finding(it)) }
pub fn set_chosen_change(index: Size) { @pick = :change(index) }
