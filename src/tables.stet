// What the tables of `report` and `events` have in common.
import unicode { Align }
import ./grid { Layout }

const compass_points: List<Text> = [
  "N", "NNE", "NE", "ENE", "E", "ESE", "SE", "SSE", "S", "SSW", "SW", "WSW", "W", "WNW", "NW",
  "NNW",
]

pub fn row(take label: Text, cells: [Text]) -> List<Text> { [label] + cells }

pub fn aligned(rows: [List<Text>]) -> Text {
  alignments = List.filled_by(rows[0].size, column => if column == 0 { Align.left } else { :right })
  unicode.format_table(rows, alignments) + "\n"
}

// The claims' own words for a beach's label.
pub spec fn indented(name: Str) -> List<u8> { "  ".bytes + name.bytes }

// A beach's row is set in under Offshore's.
pub fn beach_label(name: Str) -> Text { "  {name}" }

pub fn direction_of(layout: Layout, cell: Size) -> Text {
  claim result.bytes.starts_with(
    signed_decimal(cell % layout.sectors * 360 / layout.sectors) + "° ".bytes
  )

  bearing = layout.bearing(cell % layout.sectors)
  "{bearing}° {compass_point(bearing)}"
}

fn compass_point(bearing: Int) -> Str { compass_points[(bearing * 16 + 180) / 360 % 16] }

expect [0, 11, 12, 180, 348, 349].map(compass_point) == ["N", "N", "NNE", "S", "NNW", "N"]

// The last line, under all the tables.
pub fn check_line(grid_count: Int, cell_count: Int) -> Text {
  grids = grid_count.with_noun("grid", "grids")
  "The old unpacker agrees on every cell: {cell_count.with_commas()} in {grids}.\n"
}
