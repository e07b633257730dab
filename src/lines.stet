// The lines of a file that people write.
import unicode

pub data Line { number: Int, text: Str }
pub data Mistake { line_number: Int, message: LogLine }

Mistake is Shown {
  fn text(self) -> LogLine { "line {@line_number}: {@message}" }
}

// Trims each line, and leaves out those that look blank or look as if they begin with #.
pub fn content_lines(text: Str) -> List<Line> {
  var found = List<Line>()
  for index, line in text.lines().flat_map(part => unicode.split_where(part, is_rare_line_end)) {
    (_, seen) = unicode.split_prefix_where(line, is_unseen)
    if seen.is_empty() or seen.starts_with("#") { continue }
    found.push(Line { number: index + 1, text: line.trim() })
  }

  found
}

// Joined or pasted text can have these anywhere, such as a byte order mark or a no-break space.
fn is_unseen(char: Char) -> Bool {
  char.is_space() or unicode.is_default_ignorable(char) or unicode.category(char) is :control
}

// `lines` only knows LF and CR LF, so a comment that ends with one of these would hide what
// follows.
fn is_rare_line_end(char: Char) -> Bool {
  char is '\r' | '\u{b}' | '\u{c}' | '\u{85}' | '\u{2028}' | '\u{2029}'
}

pub fn Line.mistake(self, take message: LogLine) -> Mistake {
  Mistake { line_number: @number, message }
}
