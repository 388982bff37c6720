// Why two replacements and Str.lines give the lines that an editor shows.
part of statements

proof fn splits_as_an_editor(bytes: [u8]) {
  claim bytes.replace("\r\n", "\n").replace("\r", "\n").line_list() == editor_lines(bytes)

  replacing_unifies(bytes)
  unified_has_same_lines(bytes)
}

// The bytes with a line feed for each line ending.
spec fn unified(bytes: [u8]) -> [u8] {
  first = bytes.first() else return []
  if first != '\r' { return [first] + unified(bytes[1..]) }
  "\n".bytes + unified(bytes[ending_size(bytes)..])
}

proof fn replace_steps(bytes: [u8], part: [u8], other: [u8]) {
  require bytes.size > 0, part.size > 0
  claim bytes.replace(part, other)
    == if bytes.starts_with(part) {
      other + bytes[part.size..].replace(part, other)
    } else {
      [bytes[0]] + bytes[1..].replace(part, other)
    }

  prove bytes.starts_with(part) == appears_at(bytes, part, 0)

  if not bytes.starts_with(part) {
    if bytes.find_bytes(part) is some(at) { prove appears_at(bytes[1..], part, at - 1) }
    if bytes[1..].find_bytes(part) is some(at) {
      prove appears_at(bytes, part, at + 1)
      prove bytes.find_bytes(part) == at + 1
    }
  }
}

proof fn replacing_unifies(bytes: [u8]) {
  claim bytes.replace("\r\n", "\n").replace("\r", "\n") == unified(bytes)

  if bytes.size > 0 {
    spec rest = bytes[ending_size(bytes)..]
    spec halfway = bytes.replace("\r\n", "\n")
    replace_steps(bytes, "\r\n", "\n")
    prove halfway[1..] == rest.replace("\r\n", "\n")
    replace_steps(halfway, "\r", "\n")
    replacing_unifies(rest)
  }
}

proof fn unified_keeps_a_line(bytes: [u8], end: Int) {
  require 0 <= end <= bytes.size, every i in 0..end { not ends_a_line(bytes[i]) }
  claim unified(bytes) == bytes[..end] + unified(bytes[end..])

  if end > 0 { unified_keeps_a_line(bytes[1..], end - 1) }
}

proof fn first_line_comes_off(line: [u8], rest: [u8]) {
  require every byte in line { not ends_a_line(byte) }

  spec whole = line + "\n".bytes + rest
  claim whole.line_list() == [line] + rest.line_list()

  prove whole[line.size] == '\n'
  prove whole.find_or_end('\n') == line.size
  prove whole[..line.size] == line and whole[line.size + 1..] == rest
}

proof fn unified_has_same_lines(bytes: [u8]) {
  claim unified(bytes).line_list() == editor_lines(bytes)

  if bytes.find_where(ends_a_line) is some(end) {
    spec rest = bytes[end + ending_size(bytes[end..])..]
    unified_keeps_a_line(bytes, end)
    prove unified(bytes[end..]) == "\n".bytes + unified(rest)
    prove unified(bytes) == bytes[..end] + "\n".bytes + unified(rest)
    first_line_comes_off(bytes[..end], unified(rest))
    unified_has_same_lines(rest)
  } else {
    unified_keeps_a_line(bytes, bytes.size)
    prove unified(bytes) == bytes
  }
}

// Str.lines takes a mark off the first line, which is the same as taking it off the text.
proof fn mark_is_in_first_line(bytes: [u8]) {
  spec all = editor_lines(bytes)
  claim if bytes.starts_with(byte_order_mark) {
    all.size > 0
      and all[0].starts_with(byte_order_mark)
      and (bytes.size == 3 or editor_lines(bytes[3..]) == [all[0][3..]] + all[1..])
  }

  if bytes.starts_with(byte_order_mark) {
    prove every i in 0..3 { not ends_a_line(bytes[i]) }
    if bytes.find_where(ends_a_line) is some(end) {
      prove ends_a_line(bytes[3..][end - 3])
      prove bytes[3..].find_where(ends_a_line) == end - 3
      prove bytes[3..][end - 3..] == bytes[end..]
    } else {
      prove bytes[3..].find_where(ends_a_line) is none
    }
  }
}
