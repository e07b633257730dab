// The list of beaches, which has a line for each:
//
//   Main Beach: open 45-160, blocked 100-110
import unicode
import ./beaches { Arc, Beach, Bearing }
import ./lines { Line, Mistake, content_lines }

pub fn parse(text: Str) -> List<Beach> {
  var found = List<Beach>(), names = Set<Text>()
  for line in content_lines(text) {
    beach = parse_beach(line)

    // Otherwise what's blocked on one line could still reach the beach by the other.
    key = unicode.name_key(beach.name)
    if names.has(key) { fail line.mistake("this beach is already listed") }
    names.add(key)
    found.push(beach)
  }

  if found.is_empty() {
    fail Mistake { line_number: 1, message: "no beaches are listed" }
  }

  found
}

fn parse_beach(line: Line) -> Beach {
  // Cutting at the first colon means that no arc can be lost as part of a name.
  (name, some(clauses)) = line.text.cut(':') else fail line.mistake("expected a name and a colon")
  if name.is_blank() { fail line.mistake("a beach needs a name") }

  var open = List<Arc>(), blocked = List<Arc>()
  for clause in clauses.split(',') {
    match clause.words().list() {
      ["open", ends] if parse_arc(ends) is some(arc) => open.push(arc)
      ["blocked", ends] if parse_arc(ends) is some(arc) => blocked.push(arc)
      else => fail line.mistake("expected 'open' or 'blocked' and an arc like 350-20, in 0 to 360")
    }
  }

  Beach { name: name.trim(), open, blocked }
}

// Reads "350-20", or a single bearing such as "90".
fn parse_arc(text: Str) -> Arc? {
  (from, to) = text.cut('-')
  Arc { from: try parse_bearing(from), to: try parse_bearing(to else from) }
}

fn parse_bearing(text: Str) -> Bearing? { Bearing.of(try text.parse_digits(10)) }
