const head = "sectors 2\nperiods 8.0 12.5\n"
const heading = "grid 2027-01-05T06:00:00Z\n"

test "comments, blank lines, CR LF and local times are accepted" {
  text =
    "\u{feff}# A buoy\r\nsectors 2\r\nperiods 8 12.5\n\ngrid 1970-01-01T11:00:00+10:00\n 1\t 2\n3 4"
  layout = Layout { sectors: 2, periods: [80, 125] }
  expect parse(text).grids == [Grid { layout, time: 3600, cells: [1, 2, 3, 4] }]
}

test "a comment that ends with a lone CR doesn't hide the next grid" {
  expect parse("{head}# From an old Mac\rgrid 2027-01-05T06:00:00Z\r1 2\r3 4\r").grids.size == 1
}

test "a comment after a byte order mark is skipped, as is a line with just a no-break space" {
  (layout, rest) = ("sectors 4\nperiods 12\n", "grid 2027-01-12T00:00:00Z\n0 100 0 25\n")
  expect parse("{layout}\u{feff}# The next download\n\u{a0}\n{rest}") == parse("{layout}{rest}")
}

test "what's written reads back the same" (seconds: u32, cells: [Energy; 6]) {
  layout = Layout { sectors: 3, periods: [1, 65_535] }
  sea = Grid { layout, time: seconds, cells: cells[..] }
  expect parse(format_layout(layout) + format_grid(sea)) == Recording { layout, grids: [sea] }
}

test "a mistake in the layout is reported with its line" {
  expect parse("") fails Mistake { line_number: 1, .. }
  expect parse("\nsectors 7\nperiods 8") fails Mistake { line_number: 2, .. }
  periods = each("", "0", "-1", "8 8", "9 8", "8.25", "6553.6", "long")
  expect parse("sectors 2\nperiods {periods}") fails Mistake { line_number: 2, .. }
}

test "a line that begins with the wrong word is refused" {
  expect parse("columns 2\nperiods 8") fails Mistake { line_number: 1, .. }
  expect parse("sectors 2\n6 8") fails Mistake { line_number: 2, .. }
  expect parse("{head}at 2027-01-05T06:00:00Z\n1 2\n3 4") fails Mistake { line_number: 3, .. }
}

test "a time that the format can't hold is refused" {
  stamp = each("1969-12-31T23:59:59Z", "2107-01-01T00:00:00Z", "2027-01-05T06:00:00.5Z", "noon")
  expect parse("{head}grid {stamp}\n1 2\n3 4") fails Mistake { line_number: 3, .. }
}

test "a missing or wrong row is reported with its line" {
  expect parse("{head}{heading}1 2") fails Mistake { line_number: 3, .. }
  row = each("3", "3 4 5", "3 -1", "3 1.5", "3 16711426")
  expect parse("{head}{heading}1 2\n{row}") fails Mistake { line_number: 5, .. }
}
