// The lines that the file pane lists. In Mend those are the source's or the copy's, while the
// drawing and its findings are always the copy's.
import ./inspection
import ./mending/change { Mark }
import ./mending/tracing { successors_of }
import ./proposing

pub type Version = source | mended

var wanted = Version.source

pub live version = if proposing.mended is none { Version.source } else { @wanted }

pub live file = if @version == :source { inspection.opened } else { inspection.drawn }

live successors: List<Int?> = if proposing.mended is some(mended) {
  successors_of(inspection.opened.lines.size, mended)
} else {
  []
}

// The listed lines of what's chosen.
pub live marked: List<Int> = if @version == :source and inspection.change is some(change) {
  change.lines
} else {
  inspection.lit.lines.filter_map(line => listed_line(line))
}

pub fn show(version: Version) { @wanted = version }

// Each of these is none for a line that only one of the two files has.
pub fn listed_line(drawn: Int) -> Int? {
  if @version == :source { proposing.source_line(drawn) } else { drawn }
}

pub fn drawn_line(listed: Int) -> Int? {
  if proposing.is_on and @version == :source { try @successors.get(listed - 1) } else { listed }
}

pub fn source_line(listed: Int) -> Int? {
  if @version == :source { listed } else { proposing.source_line(listed) }
}

pub fn mark_of(listed: Int) -> Mark {
  mended = proposing.mended else return :kept
  before = source_line(listed) else return :new
  after = drawn_line(listed) else return :removed
  if inspection.opened.lines[before - 1] == mended.file.lines[after - 1] { :kept } else { :changed }
}
