const endings: List<Text> = ["\n", "\r\n", "\r", "\u{b}", "\u{c}", "\u{85}", "\u{2028}", "\u{2029}"]

// What's written on a line, and what should be kept of it.
table Sample       | written: Str       | kept: Str {
  plain            | "1 2"              | "1 2"
  padded           | " \tCafé Cove "    | "Café Cove"
  with_hash        | "Groyne #2"        | "Groyne #2"
  blank            | " "                | ""
  comment          | "# Cove: open 0"   | ""
  indented_comment | "  # Cove: open 0" | ""
}

test "just the lines with content are kept, however each line ends" (samples: List<(Sample, u8)>) {
  var text = "", expected = List<Line>()
  for index, (sample, ending) in samples {
    text.add("{sample.written}{endings[ending % endings.size]}")
    if sample.kept != "" { expected.push(Line { number: index + 1, text: sample.kept }) }
  }

  expect content_lines(text) == expected
}

test "an empty line is counted" {
  ending = each(endings)
  expect content_lines("{ending}{ending}1 2") == [Line { number: 3, text: "1 2" }]
}
