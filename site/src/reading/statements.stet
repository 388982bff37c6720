// Splits a file into lines, and its lines into words.
part proofs/statements

pub const byte_order_mark = "\u{feff}"

pub data Statement { line: Int, last_line: Int, words: List<Text> } where words.size > 0

// Lines are counted as an editor counts them, whichever endings they have.
pub fn split_lines(text: Str) -> List<Text> {
  claim are_the_lines_of(text, result)

  unmarked = text.strip_prefix(byte_order_mark) else text
  prove unmarked == without_mark(text)
  proof splits_as_an_editor(unmarked)
  proof mark_is_in_first_line(unmarked)
  unmarked.replace("\r\n", "\n").replace("\r", "\n").lines().map(line => Text(line))
}

// Only the endings and a byte order mark are left out. A converted file may begin with two marks.
pub spec fn are_the_lines_of(text: Str, lines: [Text]) -> Bool {
  shown = editor_lines(without_mark(without_mark(text)))
  lines.size == shown.size and every i, line in lines { line == shown[i] }
}

spec fn without_mark(bytes: [u8]) -> [u8] {
  if bytes.starts_with([0xef, 0xbb, 0xbf]) { bytes[3..] } else { bytes }
}

spec fn editor_lines(bytes: [u8]) -> List<List<u8>> {
  if bytes.is_empty() { return [] }
  end = bytes.find_where(ends_a_line) else return [bytes]
  [bytes[..end]] + editor_lines(bytes[end + ending_size(bytes[end..])..])
}

spec fn ends_a_line(byte: u8) -> Bool { byte is '\r' | '\n' }

spec fn ending_size(rest: [u8]) -> Int {
  if rest.starts_with("\r\n") { 2 } else { 1 }
}

// Leaves out comments and blank lines. A line that ends in a backslash goes on in the next.
pub fn split_statements(lines: [Text]) -> List<Statement> {
  var statements = List<Statement>(), words = List<Text>(), first_line = 1
  for index, line in lines {
    if words.is_empty() { first_line = index + 1 }
    code = without_comment(line).trim()
    unfinished = code.strip_suffix("\\")
    for word in (unfinished else code).words() { words.push(word) }
    is_over = unfinished is none or index + 1 == lines.size
    if is_over and not words.is_empty() {
      statements.push(Statement {
        line: first_line,
        last_line: index + 1,
        words: replace(edit words, []),
      })
    }
  }

  statements
}

fn without_comment(line: Str) -> Str {
  if line.has('#') { line.first_bytes(comment_start(line)) } else { line }
}

// A # that follows a dot is part of its word, since Windows writes a missing number as 1.#QNAN.
pub fn comment_start(line: [u8]) -> Size {
  for at, byte in line {
    if byte == '#' and (at == 0 or line[at - 1] != '.') { return at }
  }

  line.size
}

expect split_lines("\u{feff}a\r\nb\rc\n\nd\n") == ["a", "b", "c", "", "d"]
expect split_lines("\u{feff}\u{feff}a \r\r\n b") == ["a ", "", " b"]

expect split_statements(["# note", "f 1\t2 \\", " 3 # why", "", "g \\"]) == [
  Statement { line: 2, last_line: 3, words: ["f", "1", "2", "3"] },
  Statement { line: 5, last_line: 5, words: ["g"] },
]
