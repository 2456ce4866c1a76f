// The lines of a job file, split into words.
import ./mistake { Mistake }

pub data Statement { line: Int, words: List<Text> } where words.size > 0

// Leaves out blank lines, and comments, which start with any # that isn't in a pin's id.
pub fn split(text: Str) -> List<Statement> {
  // A pin's id is kept whole. Any other line that has words before any # is kept, with just those.
  claim every index, line in text.trim_prefix("\u{feff}").lines() {
    if is_pin(line.word_list()) {
      any kept in result {
        kept.line == index + 1 and has_whole_words(kept.words, line.word_list())
      }
    } else {
      uncommented_words(line).is_empty() or any kept in result {
        kept.line == index + 1 and are_same(kept.words, uncommented_words(line))
      }
    }
  }

  var statements = List<Statement>()
  for index, line in text.trim_prefix("\u{feff}").lines() {
    words = words_of(line)
    if not words.is_empty() { statements.push(Statement { line: index + 1, words }) }
  }

  statements
}

fn words_of(line: Str) -> List<Text> {
  claim if is_pin(line.word_list()) {
    result.size > 0 and has_whole_words(result, line.word_list())
  } else {
    are_same(result, uncommented_words(line))
  }

  written = split_words(line)
  if not has_pin(written) { return split_words(line.cut('#').0) }
  comment = written.find_where(word => word.starts_with("#")) else return written
  written[..comment].list()
}

fn split_words(text: Str) -> List<Text> {
  claim are_same(result, text.word_list())

  text.words().map(word => "{word}")
}

fn has_pin(written: [Text]) -> Bool {
  written is [_, _, _, _, "use", id, ..]
    and not written[..4].any(word => word.has('#'))
    and not id.starts_with("#")
}

spec fn uncommented_words(line: Str) -> [[u8]] { line.cut('#').0.word_list() }

spec fn are_same(words: [Text], written: [[u8]]) -> Bool {
  words.size == written.size and every at, word in words { word.bytes == written[at] }
}

// Whether `use` and an id follow four words, before any comment has begun.
spec fn is_pin(written: [[u8]]) -> Bool {
  written.size >= 6
    and (every at in 0..4 { not written[at].has('#') })
    and written[4] == "use".bytes
    and not written[5].starts_with("#")
}

// Whether these are the words as they were written, up to the first that starts with #.
spec fn has_whole_words(words: [Text], written: [[u8]]) -> Bool {
  words.size <= written.size
    and (every at, word in words { word.bytes == written[at] and not word.starts_with("#") })
    and (words.size == written.size or written[words.size].starts_with("#"))
}

pub fn Statement.mistake(self, message: Str) -> Mistake { Mistake { line: @line, message } }

expect split("# Title\n\n  a  b # c") == [Statement { line: 3, words: ["a", "b"] }]
