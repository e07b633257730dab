// Small grids for tests.
import ./grid { Energy, Grid, Layout }

// With so few values, a generated sea has many ties and flat tops.
pub type Low = Int where 0 <= it <= 9

// The rows are for 6, 8, 10 seconds and so on.
pub fn sea_of(sectors: Int, cells: [Int]) -> Grid {
  periods = List.filled_by(cells.size / sectors, row => u16(60 + 20 * row))
  var energies = List<Energy>()
  for cell in cells { energies.push(cell) }
  Grid { layout: Layout { sectors, periods }, time: 0, cells: energies }
}

// Builds a sea from rows such as "0 5 9 5".
pub fn drawn(rows: [Str]) -> Grid {
  cells = rows.flat_map(row => row.words().map(word => word.to_int() else panic("it's a number")))
  sea_of(cells.size / rows.size, cells)
}
