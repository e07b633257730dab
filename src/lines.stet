// The lines of a file that people write.

pub data Line { number: Int, text: Str }
pub data Mistake { line_number: Int, message: LogLine }

Mistake is Shown {
  fn text(self) -> LogLine { "line {@line_number}: {@message}" }
}

// Trims each line, and leaves out those that are blank or begin with #.
pub fn content_lines(text: Str) -> List<Line> {
  var found = List<Line>()
  for index, line in text.trim_prefix("\u{feff}").lines() {
    trimmed = line.trim()
    if trimmed.is_empty() or trimmed.starts_with("#") { continue }
    found.push(Line { number: index + 1, text: trimmed })
  }

  found
}

pub fn Line.mistake(self, take message: LogLine) -> Mistake {
  Mistake { line_number: @number, message }
}
