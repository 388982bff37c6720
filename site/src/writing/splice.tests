import ../reading/statements { split_lines }

table Piece    | bytes: List<u8> {
  letter       | [0x61]
  space        | [0x20]
  line_feed    | [0x0a]
  return_only  | [0x0d]
  latin_letter | [0xdf]
  half_a_sign  | [0xe2, 0x82]
  mark         | [0xef, 0xbb, 0xbf]
}

test "the raw lines are those that the page shows, and with no edits they make the same file" (
  pieces: List<Piece>,
) {
  bytes = pieces.flat_map(piece => piece.bytes)
  file = RawFile(bytes)
  expect file.lines.map(line => line.text.utf8_lossy()) == split_lines(bytes.utf8_lossy())
  expect file.splice(Edits {}).bytes == bytes
}

test "each line that's left knows where it came from" (pieces: List<Piece>, deleted: List<u8>) {
  bytes = pieces.filter(piece => piece != :mark).flat_map(piece => piece.bytes)
  before = split_lines(bytes.utf8_lossy())
  spliced = RawFile(bytes).splice(Edits { deleted: Set.of(deleted.map(line => Int(line) % 8)) })
  expect split_lines(spliced.bytes.utf8_lossy())
    == spliced.origins.map(origin => before[(origin else 0) - 1])
}

fn edited(text: Str, deleted: [Int] = [], added_after: Int? = none) -> Text {
  var edits = Edits { deleted: Set.of(deleted) }
  if added_after is some(line) { edits.added[line] = ["x", "y"] }
  RawFile(text).splice(edits).bytes.utf8_lossy()
}

expect edited("a\r\nb\nc\r", deleted: [2]) == "a\r\nc\r"
expect edited("a\r\nb", deleted: [2]) == "a\r\n"
expect edited("\u{feff}a\nb\n", deleted: [1]) == "\u{feff}b\n"
expect edited("a\rb\n", added_after: 1) == "a\rx\ry\rb\n"
expect edited("a\r\nb\r\n", added_after: 2) == "a\r\nb\r\nx\r\ny\r\n"
expect edited("a\r\nb", added_after: 2) == "a\r\nb\r\nx\r\ny"
expect edited("a\r\nb", deleted: [2], added_after: 2) == "a\r\nx\r\ny"

test "a rewritten line keeps its ending, and a new line has no origin" {
  var edits = Edits {}
  edits.rewritten[1] = "z"
  edits.added[1] = ["x"]
  expect RawFile("a\r\nb").splice(edits) == Spliced { bytes: "z\r\nx\r\nb", origins: [1, none, 2] }
}
