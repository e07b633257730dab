const endings: List<Text> = ["\n", "\r\n", "\r", "\u{b}", "\u{c}", "\u{85}", "\u{2028}", "\u{2029}"]

// What's written on a line, and what should be kept of it.
table Sample       | written: Str                            | kept: Str {
  plain            | "1 2"                                   | "1 2"
  padded           | " \tCafé Cove "                         | "Café Cove"
  with_hash        | "Groyne #2"                             | "Groyne #2"
  blank            | " "                                     | ""
  comment          | "# Cove: open 0"                        | ""
  indented_comment | "  # Cove: open 0"                      | ""
  marked_comment   | "\u{feff} \u{a0}\u{200b}# Cove: open 0" | ""
  marked_blank     | "\u{a0}\u{feff}\t\u{3000}"              | ""
  marked           | " \u{a0}Cove\u{200b} "                  | "\u{a0}Cove\u{200b}"
}

test "just the lines with content are kept, however each line ends" (samples: List<(Sample, u8)>) {
  var text = "", expected = List<Line>()
  for index, (sample, ending) in samples {
    text.add("{sample.written}{endings[ending % endings.size]}")
    if sample.kept != "" { expected.push(Line { number: index + 1, text: sample.kept }) }
  }

  expect content_lines(text) == expected
}

test "an empty line is counted" {
  ending = each(endings)
  expect content_lines("{ending}{ending}1 2") == [Line { number: 3, text: "1 2" }]
}

// Unicode's spaces, control characters and default ignorable code points, as inclusive ranges.
const unseen: List<(Int, Int)> = [
  (0, 0x20),
  (0x7f, 0xa0),
  (0xad, 0xad),
  (0x34f, 0x34f),
  (0x61c, 0x61c),
  (0x115f, 0x1160),
  (0x1680, 0x1680),
  (0x17b4, 0x17b5),
  (0x180b, 0x180f),
  (0x2000, 0x200f),
  (0x2028, 0x202f),
  (0x205f, 0x206f),
  (0x3000, 0x3000),
  (0x3164, 0x3164),
  (0xfe00, 0xfe0f),
  (0xfeff, 0xfeff),
  (0xffa0, 0xffa0),
  (0xfff0, 0xfff8),
  (0x1bca0, 0x1bca3),
  (0x1d173, 0x1d17a),
  (0xe0000, 0xe0fff),
]

test "every character gives a line content, apart from # and those that are unseen" {
  set_time_limit(120s)
  for code in 0..=0x10ffff {
    char = Char.of(u32(code)) else continue
    is_skipped = char == '#' or unseen.any(((first, last)) => first <= code <= last)
    expect content_lines("\n{char}\n{char}# Cove").size == if is_skipped { 0 } else { 2 }
  }
}
