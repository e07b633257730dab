test "a beach may have several arcs of each kind" {
  expect parse("# North to south\nThe Pass : open 350-20, blocked 5, open 90-100\n") == [
    Beach {
      name: "The Pass",
      open: [Arc { from: 350, to: 20 }, Arc { from: 90, to: 100 }],
      blocked: [Arc { from: 5, to: 5 }],
    },
  ]
}

test "every blocked arc that's listed is kept" (blocked: List<Arc>) {
  clauses = blocked.map(arc => ", blocked {arc.from}-{arc.to}").join("")
  expect parse("Cove: open 0-360{clauses}")[0].blocked == blocked
}

test "every arc is read as it's written" {
  for from in 0..=360 {
    expect parse_arc("{from}") == Arc { from, to: from }
    for to in 0..=360 { expect parse_arc("{from}-{to}") == Arc { from, to } }
  }
}

test "a line that isn't understood is refused, and never skipped" {
  line = each(
    "Cove open 0-90",
    ": open 0-90",
    "Cove:",
    "Cove: open 0-361",
    "Cove: open -10-20",
    "Cove: open 0-90, blokced 10-20",
    "Cove: open 0-90 blocked 10-20",
    "Cove: open 0-90, 10-20",
    "Cove: open 0-90, blocked 10-",
    "Cove: open 0-90, blocked 10.5",
    "POINT: blocked 10",
  )
  expect parse("Point: open 0-90\n{line}") fails Mistake { line_number: 2, .. }
}

test "a no-break space doesn't make a second beach" {
  text = "Main Beach: open 0-360\nMain\u{a0}Beach: blocked 0-90"
  expect parse(text) fails Mistake { line_number: 2, .. }
}

test "a name is the same whatever its case, spacing and invisible marks, but not its letters" {
  gap = each(" ", "  ", "\t", "\u{a0}", "\u{202f}", " \u{200b} ")
  mark = each("", "\u{feff}", "\u{200b}", "\u{ad}", "\u{200e}")
  first = "Café Cove: open 0-360\n"
  again = "{mark}{each("Café", "CAFÉ", "cafe\u{301}")}{gap}Co{mark}ve"
  expect parse("{first}{again}: blocked 0-90") fails Mistake { line_number: 2, .. }
  expect parse("{first}{again}s: blocked 0-90").size == 2
}

test "a comment that ends with a lone CR doesn't hide the next beach" {
  listed = parse("Point: open 0-90\n# From an old Mac\rCove: open 90-180\r")
  expect listed.map(beach => beach.name) == ["Point", "Cove"]
}

test "an empty list is refused" { expect parse("# None yet\n") fails Mistake { .. } }

test "a wrap from 1 to 90 may stand anywhere among a beach's arcs, and is that beach's alone" {
  wrap = each(1..=90)
  var clauses: List<Text> = ["open 40-160", "blocked 85-95"]
  plain = parse("Cove: {clauses.join(", ")}\nPoint: open 0")
  clauses.insert(each(0..=2), "wrap {wrap}")
  expect parse("Cove: {clauses.join(", ")}\nPoint: open 0")
    == [Beach { ..plain[0], wrap }, plain[1]]
}

test "a wrap with any other value, or with none, is a mistake" {
  degrees =
    each("", "0", "91", "360", "-5", "+5", "2.0", "20°", "10-20", "10 20", "18446744073709551636")
  expect parse("Point: open 0-90\nCove: open 0-90, wrap {degrees}") fails Mistake {
    line_number: 2,
    ..,
  }
}

test "a second wrap is a mistake, even if it's the same" {
  line = "Cove: wrap 20, open 0-90, wrap {each("20", "30", "")}"
  expect parse("Point: open 0-90, wrap 20\n{line}") fails Mistake { line_number: 2, .. }
}
