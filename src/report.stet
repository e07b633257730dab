// The tables that `report` prints.
import ./comparison { Conditions }
import ./grid { Grid }
import ./standings { Standings, Total }
import ./swells { Tally }
import ./tables { aligned, beach_label, direction_of, indented, row }

// Each swell's energy is in its own column, and then come the chop and their total.
spec fn shows_tally(shown: [Text], label: [u8], tally: Tally) -> Bool {
  count = tally.swells.size
  shown.size == count + 3
    and shown[0] == label
    and (every swell, energy in tally.swells { shown[swell + 1] == decimal_with_commas(energy) })
    and shown[count + 1] == decimal_with_commas(tally.chop)
    and shown[count + 2] == decimal_with_commas(tally.total())
}

spec fn shows_total(shown: [Text], label: [u8], total: Total) -> Bool {
  shown.size == 5
    and shown[0] == label
    and shown[1] == decimal_with_commas(total.swell)
    and shown[3] == decimal_with_commas(total.swell_count)
    and shown[4] == decimal_with_commas(total.chop)
}

pub fn grid_table(sea: Grid, found: Conditions) -> Text { aligned(grid_rows(sea, found)) }

// One grid, with a column for each swell and a row for each beach.
fn grid_rows(sea: Grid, found: Conditions) -> List<List<Text>> {
  spec offshore_row = if found.division.peaks.is_empty() { 1 } else { 3 }
  claim result.size == offshore_row + 1 + found.beaches.size
  claim shows_tally(result[offshore_row], "Offshore", found.offshore)
  claim every at, arrival in found.beaches {
    shows_tally(result[offshore_row + 1 + at], indented(arrival.name), arrival.energy)
  }

  // A swell's number, direction and period stand over its own energy.
  claim every swell, peak in found.division.peaks {
    result[0][swell + 1] == "Swell {swell + 1}"
      and result[1][swell + 1] == direction_of(sea.layout, peak)
      and result[2][swell + 1] == "{sea.layout.period_of(peak)} s"
  }

  peaks = found.division.peaks
  var rows: List<List<Text>> = [
    row(
      "{sea.timestamp()}",
      List.filled_by(peaks.size, swell => "Swell {swell + 1}") + ["Chop", "Total"],
    ),
  ]

  if not peaks.is_empty() {
    rows.push(row("Peak direction", peaks.map(peak => direction_of(sea.layout, peak))))
    rows.push(row("Peak period", peaks.map(peak => "{sea.layout.period_of(peak)} s")))
  }

  rows.push(tally_row("Offshore", found.offshore))
  for arrival in found.beaches {
    rows.push(tally_row(beach_label(arrival.name), arrival.energy))
  }

  rows
}

pub fn standings_table(standings: Standings) -> Text { aligned(standings_rows(standings)) }

fn standings_rows(standings: Standings) -> List<List<Text>> {
  claim result.size == 2 + standings.ranked().size
  claim shows_total(result[1], standings.offshore.name, standings.offshore)
  claim every rank, total in standings.ranked() {
    shows_total(result[2 + rank], indented(total.name), total)
  }

  offshore = standings.offshore
  var rows: List<List<Text>> = [
    row("All grids", ["Swell", "Share", "Swells arriving", "Chop"]),
    total_row(offshore.name, offshore, offshore),
  ]

  for total in standings.ranked() {
    rows.push(total_row(beach_label(total.name), total, offshore))
  }

  rows
}

fn tally_row(label: Str, tally: Tally) -> List<Text> {
  energies = tally.swells + [tally.chop, tally.swells.sum() + tally.chop]
  row(label, energies.map(energy => energy.with_commas()))
}

fn total_row(label: Str, total: Total, offshore: Total) -> List<Text> {
  row(label, [
    total.swell.with_commas(),
    share(total.swell, offshore.swell),
    total.swell_count.with_commas(),
    total.chop.with_commas(),
  ])
}

// Rounds down, so that only the whole is 100%. Only nothing is 0%.
fn share(part: Int, whole: Int) -> Text {
  if whole == 0 { return "-" }
  percent = part.mul_div(100, whole, :floor) else panic("a part is no larger than the whole")
  if percent == 0 and part > 0 { "<1%" } else { "{percent}%" }
}

expect [0, 1, 500, 999, 1000].map(part => share(part, 1000)) == ["0%", "<1%", "50%", "99%", "100%"]
