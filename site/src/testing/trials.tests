// Mends a file for a test, and says what came of it.
import ../defects/report { Report }
import ../mending/change { Choices, Deed }
import ../mending/mend { Mend, MendedCopy }
import ../wording/measures { area_text }
import ./files { source_of }

// `deeds` has each change's name and lines.
pub data Trial { deeds: List<Text>, text: Text, differs: Bool }

pub fn mend_of(
  bytes: [u8],
  struck: [Int] = [],
  is_joining: Bool = false,
  unticked: [List<Size>] = [],
) -> Mend {
  opened = source_of(bytes)
  Mend(opened, Report.as_written(opened.mesh, 0.001), 0.001, is_joining, Choices {
    struck: Set.of(struck),
    unticked: Set.of(unticked),
  })
}

pub fn copy_of(made: Mend) -> read MendedCopy { made.mended() else panic("there's no copy") }

pub fn trial(bytes: [u8], struck: [Int] = [], is_joining: Bool = false) -> Trial {
  made = mend_of(bytes, struck: struck, is_joining: is_joining)
  mended = copy_of(made)
  Trial {
    deeds: made.changes.map(change => {
      "{name_of(change.deed)}: {change.lines.map(line => "{line}").join(" ")}"
    }),
    text: mended.file.bytes.utf8_lossy(),
    differs: made.differs,
  }
}

fn name_of(deed: Deed) -> Text {
  match deed {
    :fill(area, _) => "fill of {area_text(area)}"
    :left_open(obstacle) => "left for {obstacle.name}"
    else => deed.name
  }
}
