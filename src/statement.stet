// The lines of a job file, split into words.
import ./mistake { Mistake }

pub data Statement { line: Int, words: List<Text> } where words.size > 0

// Leaves out blank lines, and comments, which start with #.
pub fn split(text: Str) -> List<Statement> {
  // Each line that has words before any # is kept, with just those words.
  claim every index, line in text.trim_prefix("\u{feff}").lines() {
    uncommented_words(line).is_empty() or any kept in result { is_line(kept, index, line) }
  }

  var statements = List<Statement>()
  for index, line in text.trim_prefix("\u{feff}").lines() {
    (content, _) = line.cut('#')
    words: List<Text> = content.words().map(word => "{word}")
    if not words.is_empty() { statements.push(Statement { line: index + 1, words }) }
  }

  statements
}

spec fn uncommented_words(line: Str) -> [[u8]] { line.cut('#').0.word_list() }

spec fn is_line(statement: Statement, index: Int, line: Str) -> Bool {
  words = uncommented_words(line)
  statement.line == index + 1
    and statement.words.size == words.size
    and every at, word in words { statement.words[at].bytes == word }
}

pub fn Statement.mistake(self, message: Str) -> Mistake { Mistake { line: @line, message } }

expect split("# Title\n\n  a  b # c") == [Statement { line: 3, words: ["a", "b"] }]
