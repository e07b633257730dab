// Grids as text, which `pack` reads and `unpack` writes:
//
//   sectors 4
//   periods 8.0 12.5
//   grid 2027-01-05T06:00:00Z
//   0 3 0 0
//   0 90 20 0
import time
import ./grid { Energy, Grid, Layout, Periods, Seconds, Sectors, max_energy }
import ./lines { Line, Mistake, content_lines }

pub data Recording { layout: Layout, grids: List<Grid> }

pub fn parse(text: Str) -> Recording {
  all_lines = content_lines(text)
  [sectors, periods, ..] = all_lines else fail Mistake {
    line_number: 1,
    message: "expected a line of sectors and a line of periods",
  }

  layout = Layout {
    sectors: parse_sectors(sectors.text)
      else fail sectors.mistake("expected 'sectors' and a number that divides 360"),
    periods: parse_periods(periods.text)
      else fail periods.mistake("expected 'periods' and 1 to 255 rising times, from 0.1 to 6553.5"),
  }

  var grids = List<Grid>()
  for block in all_lines[2..].chunks(1 + layout.periods.size) {
    grids.push(parse_grid(layout, block[0], block[1..]))
  }

  Recording { layout, grids }
}

fn parse_sectors(text: Str) -> Sectors? {
  ["sectors", count] = text.words().list() else return none
  Sectors.of(try count.to_int())
}

fn parse_periods(text: Str) -> Periods? {
  words = text.words().list()
  if words is not ["periods", ..] { return none }
  var periods = List<u16>()
  for word in words[1..] {
    seconds = try Seconds.read(word)
    periods.push(try u16.of(seconds.units))
  }

  Periods.of(periods)
}

fn parse_grid(layout: Layout, heading: Line, rows: [Line]) -> Grid {
  seconds = parse_time(heading.text) else fail heading.mistake(
    "expected 'grid' and a time from 1970 to 2106, like 2027-01-05T06:00:00Z"
  )
  if rows.size != layout.periods.size {
    fail heading.mistake("this grid needs a row for each period")
  }

  var cells = List<Energy>()
  for row in rows {
    words = row.text.words().list()
    if words.size != layout.sectors { fail row.mistake("expected {layout.sectors} energies") }
    for word in words {
      energy = parse_energy(word)
        else fail row.mistake("an energy is a whole number from 0 to {max_energy}")
      cells.push(energy)
    }
  }

  Grid { layout, time: seconds, cells }
}

fn parse_time(text: Str) -> u32? {
  ["grid", stamp] = text.words().list() else return none
  moment = try time.parse(stamp)
  seconds = try u32.of(moment.seconds())
  if Moment.from_seconds(seconds) == moment { seconds } else { none }
}

fn parse_energy(word: Str) -> Energy? { Energy.of(try word.to_int()) }

pub fn format_layout(layout: Layout) -> Text {
  periods = layout.periods.map(tenths => Seconds.units(tenths).text())
  "sectors {layout.sectors}\nperiods {periods.join(" ")}\n"
}

pub fn format_grid(sea: Grid) -> Text {
  var text = "\ngrid {sea.timestamp()}\n"
  for row in sea.cells.chunks(sea.layout.sectors) {
    text.add("{row.map(energy => "{energy}").join(" ")}\n")
  }

  text
}
