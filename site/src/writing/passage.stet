// The lines of one statement, whose words can be replaced without touching what's round them.
import ../reading/statements { comment_start }
import ./splice { Edits, RawFile }

const blanks = ascii_set(" \t\u{c}")

// `gap` is the space before the word.
data Word { gap: [u8], text: [u8] }

// `tail` is all that follows the last word, such as a backslash or a comment.
data WordedLine { number: Int, words: List<Word>, tail: [u8] }

pub type Passage { lines: List<WordedLine> }

pub fn Passage.new(file: read RawFile, line_numbers: [Int]) -> Passage {
  Passage { lines: line_numbers.map(number => split_words(number, file.lines[number - 1].text)) }
}

fn split_words(number: Int, line: [u8]) -> WordedLine {
  unfinished = line[..comment_start(line)].trim_end()
  code = (unfinished.strip_suffix("\\") else unfinished).trim_end()
  var words = List<Word>(), done = 0
  while done < code.size {
    start = code.skip(done, blanks)
    end = start + code[start..].find_in_or_end(blanks)
    words.push(Word { gap: code[done..start], text: code[start..end] })
    done = end
  }

  WordedLine { number, words, tail: line[done..] }
}

pub fn Passage.words(self) -> List<List<u8>> {
  @lines.flat_map(line => line.words.map(word => concat([word.text])))
}

pub fn Passage.is_unfinished(self) -> Bool {
  @lines.last() is some(line) and line.tail.trim().starts_with("\\")
}

// `texts` has what each word becomes. One that's empty takes its gap with it.
pub fn Passage.rewrite(self, texts: [List<u8>], edit edits: Edits) {
  var next = 0
  for line in @lines {
    var bytes = List<u8>()
    for word in line.words {
      if not texts[next].is_empty() { bytes.extend(concat([word.gap, texts[next]])) }
      next += 1
    }

    edits.rewritten[line.number] = concat([bytes, line.tail])
  }
}
