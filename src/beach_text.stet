// The list of beaches, which has a line for each:
//
//   Main Beach: open 45-160, blocked 100-110, wrap 20
import unicode
import ./beaches { Arc, Beach, Bearing, Wrap }
import ./lines { Line, Mistake, content_lines }

spec fn is_written_as(arc: Arc, ends: [u8]) -> Bool {
  dash = ends.find_where(byte => byte == '-')
    else return parsed_int(ends) == arc.from and arc.to == arc.from
  parsed_int(ends[..dash]) == arc.from and parsed_int(ends[dash + 1..]) == arc.to
}

// The clause is understood, and is kept as the kind that it says.
spec fn keeps(beach: Beach, clause: [u8]) -> Bool {
  match clause.word_list() {
    ["open", ends] => any arc in beach.open { is_written_as(arc, ends) }
    ["blocked", ends] => any arc in beach.blocked { is_written_as(arc, ends) }
    ["wrap", degrees] => beach.wrap is some(wrap) and parsed_int(degrees) == wrap
    else => false
  }
}

spec fn keeps_every_clause(line: Str, beach: Beach) -> Bool {
  line.cut(':').1 is some(clauses) and every clause in clauses.parts(',') { keeps(beach, clause) }
}

spec fn lists(clause: [u8], kind: [u8], arc: Arc) -> Bool {
  clause.word_list() is [word, ends] and word == kind and is_written_as(arc, ends)
}

spec fn makes_up_no_arc(line: Str, beach: Beach) -> Bool {
  line.cut(':').1 is some(clauses)
    and (every arc in beach.open {
      any clause in clauses.parts(',') { lists(clause, "open", arc) }
    })
    and every arc in beach.blocked {
      any clause in clauses.parts(',') { lists(clause, "blocked", arc) }
    }
}

spec fn is_wrap(clause: [u8]) -> Bool { clause.word_list() is ["wrap", _] }

// No wrap is made up, and none is written twice.
spec fn has_as_many_wraps(line: Str, beach: Beach) -> Bool {
  line.cut(':').1 is some(clauses)
    and clauses.parts(',').count(clause => is_wrap(clause))
      == if beach.wrap is none { 0 } else { 1 }
}

pub fn parse(text: Str) -> List<Beach> {
  claim if succeeds {
    result.size == content_lines(text).size and every at, line in content_lines(text) {
      keeps_every_clause(line.text, result[at])
        and makes_up_no_arc(line.text, result[at])
        and has_as_many_wraps(line.text, result[at])
    }
  }

  var found = List<Beach>(), names = Set<Text>()
  for line in content_lines(text) {
    beach = parse_beach(line)

    // Otherwise what's blocked on one line could still reach the beach by the other.
    key = name_key(beach.name)
    if names.has(key) { fail line.mistake("this beach is already listed") }
    names.add(key)
    found.push(beach)
  }

  if found.is_empty() {
    fail Mistake { line_number: 1, message: "no beaches are listed" }
  }

  found
}

// Names are the same if they only differ in case, in the spaces between words or in what's
// invisible.
fn name_key(name: Str) -> Text {
  visible = unicode.split_where(name, unicode.is_default_ignorable).join("")
  unicode.name_key(unicode.words(visible).join(" "))
}

fn parse_beach(line: Line) -> Beach {
  claim if succeeds {
    keeps_every_clause(line.text, result)
      and makes_up_no_arc(line.text, result)
      and has_as_many_wraps(line.text, result)
  }

  // Cutting at the first colon means that no arc can be lost as part of a name.
  (name, some(clauses)) = line.text.cut(':') else fail line.mistake("expected a name and a colon")
  if name.is_blank() { fail line.mistake("a beach needs a name") }

  var beach = Beach { name: name.trim(), open: [], blocked: [] }
  for clause in clauses.split(',') { add_clause(edit beach, clause, line) }
  beach
}

fn add_clause(edit beach: Beach, clause: Str, line: Line) {
  claim if succeeds { keeps(beach, clause) }

  // It loses nothing, and adds only what the clause says.
  claim every earlier: List<u8> {
    if keeps(old beach, earlier) { keeps(beach, earlier) }
  }

  claim every arc in beach.open { (old beach).open.has(arc) or lists(clause, "open", arc) }
  claim every arc in beach.blocked {
    (old beach).blocked.has(arc) or lists(clause, "blocked", arc)
  }

  claim if succeeds {
    if is_wrap(clause) {
      (old beach).wrap is none and beach.wrap is not none
    } else {
      beach.wrap == (old beach).wrap
    }
  }

  match clause.words().list() {
    ["open", ends] if parse_arc(ends) is some(arc) => beach.open.push(arc)
    ["blocked", ends] if parse_arc(ends) is some(arc) => beach.blocked.push(arc)
    ["wrap", ..] if beach.wrap is not none => fail line.mistake("a beach can have only one wrap")
    ["wrap", degrees] if parse_wrap(degrees) is some(wrap) => beach.wrap = wrap
    ["wrap", ..] => fail line.mistake("expected 'wrap' and whole degrees from 1 to 90")
    else => fail line.mistake("expected 'open' or 'blocked' and an arc like 350-20, in 0 to 360")
  }
}

// Reads "350-20", or a single bearing such as "90".
fn parse_arc(text: Str) -> Arc? {
  claim if result is some(arc) { is_written_as(arc, text) }

  (from, to) = text.cut('-')
  Arc { from: try parse_bearing(from), to: try parse_bearing(to else from) }
}

fn parse_bearing(text: Str) -> Bearing? { Bearing.of(try text.parse_digits(10)) }
fn parse_wrap(text: Str) -> Wrap? { Wrap.of(try text.parse_digits(10)) }
