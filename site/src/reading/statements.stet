// Splits a file into lines, and its lines into words.

const byte_order_mark = "\u{feff}"

pub data Statement { line: Int, words: List<Text> } where words.size > 0

// Lines are counted as an editor counts them, whichever endings they have.
pub fn split_lines(text: Str) -> List<Text> {
  unmarked = text.strip_prefix(byte_order_mark) else text
  unmarked.replace("\r\n", "\n").replace("\r", "\n").lines().map(line => Text(line))
}

// Leaves out comments and blank lines. A line that ends in a backslash goes on in the next.
pub fn split_statements(lines: [Text]) -> List<Statement> {
  var statements = List<Statement>(), words = List<Text>(), first_line = 1
  for index, line in lines {
    if words.is_empty() { first_line = index + 1 }
    code = line.cut('#').0.trim()
    unfinished = code.strip_suffix("\\")
    for word in (unfinished else code).words() { words.push(word) }
    is_over = unfinished is none or index + 1 == lines.size
    if is_over and not words.is_empty() {
      statements.push(Statement { line: first_line, words: replace(edit words, []) })
    }
  }

  statements
}

expect split_lines("\u{feff}a\r\nb\rc\n\nd\n") == ["a", "b", "c", "", "d"]

expect split_statements(["# note", "f 1\t2 \\", " 3 # why", "", "g \\"])
  == [Statement { line: 2, words: ["f", "1", "2", "3"] }, Statement { line: 5, words: ["g"] }]
