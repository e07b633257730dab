// The list of beaches, which has a line for each:
//
//   Main Beach: open 45-160, blocked 100-110, wrap 20
import unicode
import ./beaches { Arc, Beach, Bearing, Wrap }
import ./lines { Line, Mistake, content_lines }

spec fn is_written_as(arc: Arc, ends: [u8]) -> Bool {
  dash = ends.find_where(byte => byte == '-')
    else return parsed_int(ends) == arc.from and arc.to == arc.from
  parsed_int(ends[..dash]) == arc.from and parsed_int(ends[dash + 1..]) == arc.to
}

// Each clause after the colon is understood, and is kept as the kind that it says.
spec fn keeps_every_clause(line: Str, beach: Beach) -> Bool {
  line.cut(':').1 is some(clauses) and every clause in clauses.parts(',') {
    match clause.word_list() {
      ["open", ends] => any arc in beach.open { is_written_as(arc, ends) }
      ["blocked", ends] => any arc in beach.blocked { is_written_as(arc, ends) }
      ["wrap", degrees] => beach.wrap is some(wrap) and parsed_int(degrees) == wrap
      else => false
    }
  }
}

spec fn lists(clauses: [u8], kind: [u8], arc: Arc) -> Bool {
  any clause in clauses.parts(',') {
    clause.word_list() is [word, ends] and word == kind and is_written_as(arc, ends)
  }
}

spec fn has_wrap(clauses: [u8]) -> Bool {
  any clause in clauses.parts(',') { clause.word_list() is ["wrap", _] }
}

spec fn makes_up_nothing(line: Str, beach: Beach) -> Bool {
  line.cut(':').1 is some(clauses)
    and (beach.wrap is none or has_wrap(clauses))
    and (every arc in beach.open { lists(clauses, "open", arc) })
    and every arc in beach.blocked { lists(clauses, "blocked", arc) }
}

pub fn parse(text: Str) -> List<Beach> {
  claim if succeeds {
    result.size == content_lines(text).size and every at, line in content_lines(text) {
      keeps_every_clause(line.text, result[at]) and makes_up_nothing(line.text, result[at])
    }
  }

  var found = List<Beach>(), names = Set<Text>()
  for line in content_lines(text) {
    beach = parse_beach(line)

    // Otherwise what's blocked on one line could still reach the beach by the other.
    key = name_key(beach.name)
    if names.has(key) { fail line.mistake("this beach is already listed") }
    names.add(key)
    found.push(beach)
  }

  if found.is_empty() {
    fail Mistake { line_number: 1, message: "no beaches are listed" }
  }

  found
}

// Names are the same if they only differ in case, in the spaces between words or in what's
// invisible.
fn name_key(name: Str) -> Text {
  visible = unicode.split_where(name, unicode.is_default_ignorable).join("")
  unicode.name_key(unicode.words(visible).join(" "))
}

fn parse_beach(line: Line) -> Beach {
  claim if succeeds {
    keeps_every_clause(line.text, result) and makes_up_nothing(line.text, result)
  }

  // Cutting at the first colon means that no arc can be lost as part of a name.
  (name, some(clauses)) = line.text.cut(':') else fail line.mistake("expected a name and a colon")
  if name.is_blank() { fail line.mistake("a beach needs a name") }

  var open = List<Arc>(), blocked = List<Arc>(), wrap: Wrap? = none
  for clause in clauses.split(',') {
    match clause.words().list() {
      ["open", ends] if parse_arc(ends) is some(arc) => open.push(arc)
      ["blocked", ends] if parse_arc(ends) is some(arc) => blocked.push(arc)
      ["wrap", ..] if wrap is not none => fail line.mistake("a beach can have only one wrap")
      ["wrap", degrees] if parse_wrap(degrees) is some(parsed) => wrap = parsed
      ["wrap", ..] => fail line.mistake("expected 'wrap' and whole degrees from 1 to 90")
      else => fail line.mistake("expected 'open' or 'blocked' and an arc like 350-20, in 0 to 360")
    }
  }

  Beach { name: name.trim(), open, blocked, wrap }
}

// Reads "350-20", or a single bearing such as "90".
fn parse_arc(text: Str) -> Arc? {
  claim if result is some(arc) { is_written_as(arc, text) }

  (from, to) = text.cut('-')
  Arc { from: try parse_bearing(from), to: try parse_bearing(to else from) }
}

fn parse_bearing(text: Str) -> Bearing? { Bearing.of(try text.parse_digits(10)) }
fn parse_wrap(text: Str) -> Wrap? { Wrap.of(try text.parse_digits(10)) }
