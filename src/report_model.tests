// A slow, plain `report`, written from README.md and NOTES.md.
import ./grid { Grid, Layout }
import ./model { Clause, ListedBeach, direction_text, last_line, offshore, period_text, time_text }
import ./swells

pub data Survey { layout: Layout, grids: List<Grid>, beaches: List<ListedBeach> }

// Opens the first beach that no sector reaches to north alone, and returns its name.
pub fn Survey.mend_unreached(edit self) -> Text? {
  at = try @beaches.find_where(beach => not beach.is_reached(@layout))
  @beaches[at].clauses = [Clause { kind: "open", from: 0, length: 0 }]
  @beaches[at].name
}

// Moves a grid off the earliest time that two share, to one that's free, and returns the old time.
pub fn Survey.mend_repeated(edit self) -> u32? {
  times = @grids.map(sea => sea.time)
  earliest = try times.filter(seconds => times.count(other => other == seconds) > 1).min()
  at = try times.find(earliest)
  @grids[at].time = u32(1 + at)
  earliest
}

// The report's lines, with no blank ones, no commas and one space between words.
pub fn Survey.report(self, is_summary: Bool) -> List<Text> {
  var lines = List<Text>()
  for sea in @grids {
    if not is_summary { lines += grid_lines(sea, [offshore] + @beaches) }
  }

  lines.push("All grids Swell Share Swells arriving Chop")
  whole = @swells_at(offshore).sum()
  for beach in [offshore] + @beaches.sorted_by(listed => -@swells_at(listed).sum()) {
    arriving = @swells_at(beach).filter(energy => energy != 0)
    chop = @grids.sum(sea => beach.energies(sea).last() else 0)
    lines.push(
      "{beach.name} {arriving.sum()} {share(arriving.sum(), whole)} {arriving.size} {chop}"
    )
  }

  lines + [last_line(@grids)]
}

fn Survey.swells_at(self, beach: ListedBeach) -> List<Int> {
  @grids.flat_map(sea => {
    energies = beach.energies(sea)
    copy energies[..energies.size - 1]
  })
}

fn share(part: Int, whole: Int) -> Text {
  if whole == 0 { "-" } else if 0 < 100 * part < whole { "<1%" } else { "{100 * part / whole}%" }
}

fn grid_lines(sea: Grid, beaches: [ListedBeach]) -> List<Text> {
  var heading = time_text(sea.time)
  var directions = "Peak direction", periods = "Peak period"
  peaks = swells.divide(sea).peaks
  for swell, peak in peaks {
    bearing = peak % sea.layout.sectors * 360 / sea.layout.sectors
    tenths = sea.layout.periods[peak / sea.layout.sectors]
    heading.add(" Swell {swell + 1}")
    directions.add(" {direction_text(bearing)}")
    periods.add(" {period_text(tenths)}")
  }

  var lines: List<Text> = ["{heading} Chop Total"]
  if not peaks.is_empty() { lines += [directions, periods] }
  for beach in beaches {
    energies = beach.energies(sea)
    lines.push("{beach.name} {energies.map(energy => "{energy}").join(" ")} {energies.sum()}")
  }

  lines
}
