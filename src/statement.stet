// The lines of a job file, split into words.
import ./mistake { Mistake }

pub data Statement { line: Int, words: List<Text> } where words.size > 0

// Leaves out blank lines, and comments, which start with #.
pub fn split(text: Str) -> List<Statement> {
  var statements = List<Statement>()
  for index, line in text.trim_prefix("\u{feff}").lines() {
    (content, _) = line.cut('#')
    words: List<Text> = content.words().map(word => "{word}")
    if not words.is_empty() { statements.push(Statement { line: index + 1, words }) }
  }

  statements
}

pub fn Statement.mistake(self, message: Str) -> Mistake { Mistake { line: @line, message } }

expect split("# Title\n\n  a  b # c") == [Statement { line: 3, words: ["a", "b"] }]
