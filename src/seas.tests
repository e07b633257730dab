// Small grids for tests.
import random { Rng }
import ./grid { Energy, Grid, Layout, max_energy }

// With so few values, a generated sea has many ties and flat tops.
pub type Low = Int where 0 <= it <= 9

// The rows are for 6, 8, 10 seconds and so on.
pub fn sea_of(sectors: Int, cells: [Int]) -> Grid {
  periods = List.filled_by(cells.size / sectors, row => u16(60 + 20 * row))
  var energies = List<Energy>()
  for cell in cells { energies.push(cell) }
  Grid { layout: Layout { sectors, periods }, time: 0, cells: energies }
}

// Builds a sea from rows such as "0 5 9 5".
pub fn drawn(rows: [Str]) -> Grid {
  cells = rows.flat_map(row => row.words().map(word => word.to_int() else panic("it's a number")))
  sea_of(cells.size / rows.size, cells)
}

// The cell at this bearing, in the row for this many tenths of a second.
pub fn cell_at(layout: Layout, bearing: Int, tenths: u16) -> Size {
  row = layout.periods.find(tenths) else panic("the layout has this period")
  row * layout.sectors + bearing * layout.sectors / 360
}

// Which cell is `turn` sectors clockwise of this one.
pub fn cell_after(layout: Layout, cell: Int, turn: Int) -> Int {
  cell / layout.sectors * layout.sectors + (cell + turn) % layout.sectors
}

// The same sea, with north moved `turn` sectors clockwise.
pub fn turned(sea: Grid, turn: Int) -> Grid {
  cells = List.filled_by(sea.cells.size, cell => sea.cells[cell_after(sea.layout, cell, turn)])
  Grid { ..sea, cells }
}

pub fn pick(edit rng: Rng, choices: [Int]) -> Int {
  rng.choice(choices) else panic("there's a choice")
}

// A sea of any shape, from faint and full of ties to as strong as the format allows.
pub fn random_sea(edit rng: Rng) -> Grid {
  sectors = pick(edit rng, [1, 2, 3, 5, 8, 12, 24])
  strongest = pick(edit rng, [4, 12, 300, max_energy])
  size = sectors * (1 + rng.below(5))
  sea_of(sectors, List.filled_by(size, _ => Int(rng.below(strongest + 1))))
}

// A sea of separate patches that are full of ties. Some run all round the compass, and some look
// the same from several directions.
pub fn patchy_sea(edit rng: Rng) -> Grid {
  (span, laps) = (1 + rng.below(6), pick(edit rng, [1, 1, 2, 3, 6]))
  var cells = List<Int>()
  for _ in 0..1 + rng.below(6) {
    filled = rng.below(4)
    lap = List.filled_by(span, _ => if rng.below(3) < filled { 1 + rng.below(4) } else { 0 })
    for _ in 0..laps { cells.extend(lap) }
  }

  for _ in 0..rng.below(3) { cells[rng.below(cells.size)] = rng.below(5) }
  sea_of(span * laps, cells)
}
