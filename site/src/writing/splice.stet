// Changes some lines of a file, and keeps the others byte for byte, whatever their encoding.
import ../reading/statements { byte_order_mark }

const line_breaks = ascii_set("\r\n")

// Only a file's last line can have an empty ending.
pub data RawLine { text: [u8], ending: [u8] }

// It has the same lines as the file's decoded text. `marks` are the byte order marks before them.
pub data RawFile { marks: [u8], lines: List<RawLine> }

pub fn RawFile.new(bytes: [u8]) -> RawFile {
  var start = 0, lines = List<RawLine>()
  for _ in 0..2 {
    if bytes[start..].starts_with(byte_order_mark) { start += byte_order_mark.size }
  }

  marks = bytes[..start]
  while start < bytes.size {
    end = start + bytes[start..].find_in_or_end(line_breaks)
    next = min(end + if bytes[end..].starts_with("\r\n") { 2 } else { 1 }, bytes.size)
    lines.push(RawLine { text: bytes[start..end], ending: bytes[end..next] })
    start = next
  }

  RawFile { marks, lines }
}

// Each is by a line's number. A rewritten line keeps its ending, and `added` go after their line.
pub data Edits {
  rewritten: Map<Int, List<u8>> = Map(),
  deleted: Set<Int> = Set(),
  added: Map<Int, List<List<u8>>> = Map(),
}

// `origins` has the number that each line had before, or none if it's new.
pub data Spliced { bytes: List<u8>, origins: List<Int?> = [] }

pub fn RawFile.splice(self, edits: Edits) -> Spliced {
  var spliced = Spliced { bytes: @marks }, usual_ending = "\n".bytes
  for index, line in @lines {
    number = index + 1
    if not line.ending.is_empty() { usual_ending = line.ending }

    // A file that had no ending on its last line has none after the lines that are added there.
    added = edits.added.get(number) else []
    if not edits.deleted.has(number) {
      text = edits.rewritten.get(number) else line.text
      spliced.add_line(text, if added.is_empty() { line.ending } else { usual_ending }, number)
    }

    for i, text in added {
      spliced.add_line(text, if i + 1 == added.size { line.ending } else { usual_ending }, none)
    }
  }

  spliced
}

fn Spliced.add_line(edit self, text: [u8], ending: [u8], origin: Int?) {
  // A blank line that ends in LF becomes part of a CR that it's brought next to.
  is_absorbed = text.is_empty() and ending == "\n".bytes and @bytes.ends_with("\r")
  if not is_absorbed { @origins.push(origin) }
  @bytes.extend(text)
  @bytes.extend(ending)
}
