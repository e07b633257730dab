// The tables that `report` prints.
import unicode { Align }
import ./comparison { Conditions, Standings, Total }
import ./grid { Grid, Layout }
import ./swells { Tally }

const compass_points: List<Text> = [
  "N", "NNE", "NE", "ENE", "E", "ESE", "SE", "SSE", "S", "SSW", "SW", "WSW", "W", "WNW", "NW",
  "NNW",
]

// One grid, with a column for each swell and a row for each beach.
pub fn grid_table(sea: Grid, found: Conditions) -> Text {
  peaks = found.division.peaks
  var rows: List<List<Text>> = [
    row(
      "{sea.timestamp()}",
      List.filled_by(peaks.size, swell => "Swell {swell + 1}") + ["Chop", "Total"],
    ),
  ]

  if not peaks.is_empty() {
    rows.push(row("Peak direction", peaks.map(peak => direction_of(sea.layout, peak))))
    rows.push(row("Peak period", peaks.map(peak => "{sea.layout.period_of(peak)} s")))
  }

  rows.push(tally_row("Offshore", found.offshore))
  for arrival in found.beaches { rows.push(tally_row("  {arrival.name}", arrival.energy)) }
  aligned(rows)
}

pub fn standings_table(standings: Standings) -> Text {
  offshore = standings.offshore
  var rows: List<List<Text>> = [
    row("All grids", ["Swell", "Share", "Swells arriving", "Chop"]),
    total_row(offshore.name, offshore, offshore),
  ]

  for total in standings.ranked() { rows.push(total_row("  {total.name}", total, offshore)) }
  aligned(rows)
}

pub fn check_line(grid_count: Int, cell_count: Int) -> Text {
  grids = grid_count.with_noun("grid", "grids")
  "The old unpacker agrees on every cell: {cell_count.with_commas()} in {grids}.\n"
}

fn direction_of(layout: Layout, cell: Size) -> Text {
  bearing = layout.bearing(cell % layout.sectors)
  "{bearing}° {compass_point(bearing)}"
}

fn compass_point(bearing: Int) -> Str { compass_points[(bearing * 16 + 180) / 360 % 16] }

expect [0, 11, 12, 180, 348, 349].map(compass_point) == ["N", "N", "NNE", "S", "NNW", "N"]

fn tally_row(label: Str, tally: Tally) -> List<Text> {
  energies = tally.swells + [tally.chop, tally.swells.sum() + tally.chop]
  row(label, energies.map(energy => energy.with_commas()))
}

fn total_row(label: Str, total: Total, offshore: Total) -> List<Text> {
  row(label, [
    total.swell.with_commas(),
    share(total.swell, offshore.swell),
    total.swell_count.with_commas(),
    total.chop.with_commas(),
  ])
}

// Rounds down, so that only the whole is 100%. Only nothing is 0%.
fn share(part: Int, whole: Int) -> Text {
  if whole == 0 { return "-" }
  percent = part.mul_div(100, whole, :floor) else panic("a part is no larger than the whole")
  if percent == 0 and part > 0 { "<1%" } else { "{percent}%" }
}

expect [0, 1, 500, 999, 1000].map(part => share(part, 1000)) == ["0%", "<1%", "50%", "99%", "100%"]

fn row(take label: Text, cells: [Text]) -> List<Text> { [label] + cells }

fn aligned(rows: [List<Text>]) -> Text {
  alignments = List.filled_by(rows[0].size, column => if column == 0 { Align.left } else { :right })
  unicode.format_table(rows, alignments) + "\n"
}
