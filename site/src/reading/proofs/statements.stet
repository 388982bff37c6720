// Why two replacements and Str.lines give the lines that an editor shows.
part of statements

proof fn splits_as_an_editor(bytes: [u8]) {
  claim bytes.replace("\r\n", "\n").replace("\r", "\n").line_list() == editor_lines(bytes)

  replacing_unifies(bytes)
  unified_has_same_lines(bytes)
}

// The bytes with a line feed for each line ending.
spec fn unified(bytes: [u8]) -> [u8] {
  first = bytes.first() else return []
  if first != '\r' { return [first] + unified(bytes[1..]) }
  "\n".bytes + unified(bytes[ending_size(bytes)..])
}

proof fn replace_steps(bytes: [u8], part: [u8], other: [u8]) {
  require bytes.size > 0, part.size > 0
  claim bytes.replace(part, other)
    == if bytes.starts_with(part) {
      other + bytes[part.size..].replace(part, other)
    } else {
      [bytes[0]] + bytes[1..].replace(part, other)
    }
}

proof fn replacing_unifies(bytes: [u8]) {
  claim bytes.replace("\r\n", "\n").replace("\r", "\n") == unified(bytes)

  if bytes.size > 0 {
    spec rest = bytes[ending_size(bytes)..]
    replace_steps(bytes, "\r\n", "\n")
    replacing_unifies(rest)
  }
}

proof fn unified_keeps_a_line(bytes: [u8], end: Int) {
  require 0 <= end <= bytes.size, every i in 0..end { not ends_a_line(bytes[i]) }
  claim unified(bytes) == bytes[..end] + unified(bytes[end..])

  if end > 0 { unified_keeps_a_line(bytes[1..], end - 1) }
}

proof fn unified_has_same_lines(bytes: [u8]) {
  claim unified(bytes).line_list() == editor_lines(bytes)

  if bytes.find_where(ends_a_line) is some(end) {
    spec rest = bytes[end + ending_size(bytes[end..])..]
    unified_keeps_a_line(bytes, end)
    prove unified(bytes) == bytes[..end] + "\n".bytes + unified(rest)
    unified_has_same_lines(rest)
  }
}

// Str.lines takes a mark off the first line, which is the same as taking it off the text.
proof fn mark_is_in_first_line(bytes: [u8]) {
  spec all = editor_lines(bytes)
  claim if bytes.starts_with(byte_order_mark) {
    all.size > 0
      and all[0].starts_with(byte_order_mark)
      and (bytes.size == 3 or editor_lines(bytes[3..]) == [all[0][3..]] + all[1..])
  }
}
