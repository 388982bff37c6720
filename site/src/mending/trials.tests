// Mends a file for a test, and says what came of it.
import ../reading/source { Source }
import ./change { Choices }
import ./mend { Mend }

// `deeds` has each change's name and lines.
pub data Trial { deeds: List<Text>, text: Text, differs: Bool }

pub fn mend_of(bytes: [u8], struck: [Int] = []) -> Mend {
  opened = Source.read("test", bytes) catch _ { panic("the file was refused") }
  Mend(opened, 0.001, Choices { struck: Set.of(struck) })
}

pub fn trial(bytes: [u8], struck: [Int] = []) -> Trial {
  made = mend_of(bytes, struck: struck)
  :ready(mended) = made.proposal else panic("there's no copy")
  Trial {
    deeds: made.changes.map(change => {
      "{change.deed.name}: {change.lines.map(line => "{line}").join(" ")}"
    }),
    text: mended.file.bytes.utf8_lossy(),
    differs: made.differs,
  }
}
