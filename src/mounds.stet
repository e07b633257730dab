// Treats a grid as a landscape that wraps around at north, and divides it into mounds of energy.
// Cells are named by their index in the grid.
import graph { UnionFind }
import ./grid { Energy, Grid, Layout }

// Returns, for each cell, the strongest cell of its mound. A cell that's no stronger than
// `background` is left by itself.
pub fn peak_of_each_cell(sea: Grid, background: Energy) -> List<Size> {
  order = strongest_first(sea, background)
  var mounds = Mounds.new(sea.cells)

  // Slopes come first, so that a cell in a valley goes to the steeper side.
  for cell in order {
    uphill = strongest_neighbour(sea, cell)
    if sea.cells[uphill] > sea.cells[cell] { mounds.join_unless_valley(cell, uphill) }
  }

  // Then flat tops and ripples are joined, across the highest passes first.
  for cell in order {
    for other in neighbours(sea.layout, cell) {
      if sea.cells[other] >= sea.cells[cell] { mounds.join_unless_valley(cell, other) }
    }
  }

  var peaks = List<Size>()
  for cell in 0..sea.cells.size { peaks.push(mounds.find_peak(cell)) }
  peaks
}

// Each set of cells is a mound, and `peaks` has its strongest cell at the index of its root.
type Mounds { energies: [Energy], sets: UnionFind, peaks: List<Size> }

fn Mounds.new(energies: [Energy]) -> Mounds {
  Mounds { energies, sets: UnionFind.new(), peaks: List.filled_by(energies.size, cell => cell) }
}

fn Mounds.find_peak(edit self, cell: Size) -> Size { @peaks[@sets.find(cell)] }

// `cell` is the pass between its own mound and that of `above`, which touches it and is no weaker.
fn Mounds.join_unless_valley(edit self, cell: Size, above: Size) {
  own = @find_peak(cell)
  other = @find_peak(above)
  if own == other or is_valley(@energies[cell], @energies[own], @energies[other]) { return }

  _ = @sets.union(cell, above)
  @peaks[@sets.find(cell)] = if @energies[own] > @energies[other] { own } else { other }
}

// Two peaks are separate if the pass between them is under three quarters of the lower one.
fn is_valley(pass: Energy, peak: Energy, other_peak: Energy) -> Bool {
  4 * pass < 3 * min(peak, other_peak)
}

// Directions wrap around. Periods don't, so the first and last rows stand in for those beyond them.
fn neighbours(layout: Layout, cell: Size) -> [Size; 8] {
  width = layout.sectors
  (row, sector) = (cell / width, cell % width)
  left = if sector == 0 { width - 1 } else { sector - 1 }
  right = if sector == width - 1 { 0 } else { sector + 1 }
  same = row * width
  shorter = max(row - 1, 0) * width
  longer = min(row + 1, layout.periods.size - 1) * width
  [
    same + left,
    same + right,
    longer + sector,
    shorter + sector,
    longer + left,
    longer + right,
    shorter + left,
    shorter + right,
  ]
}

fn strongest_neighbour(sea: Grid, cell: Size) -> Size {
  neighbours(sea.layout, cell).max_by(other => sea.cells[other]) else panic("there are eight")
}

// Scaled rows have many equal cells. Taking those clockwise from north would let north decide how
// the sea is divided, so they're taken from a sector that the sea itself picks.
fn strongest_first(sea: Grid, background: Energy) -> List<Size> {
  width = sea.layout.sectors
  start = starting_sector(sea)
  var order = List<Size>()
  for cell, energy in sea.cells {
    if energy > background { order.push(cell) }
  }

  order.sort_by(cell => (-sea.cells[cell], cell / width, (cell - start).floor_mod(width)))
  order
}

// The sector from which the columns, read clockwise, compare greatest. It turns as the sea does.
fn starting_sector(sea: Grid) -> Size {
  width = sea.layout.sectors
  two_laps = List.filled_by(2 * width, sector => column(sea, sector % width))
  var best = 0
  for start in 1..width {
    if two_laps[start..start + width] > two_laps[best..best + width] { best = start }
  }

  best
}

fn column(sea: Grid, sector: Size) -> List<Energy> {
  List.filled_by(sea.layout.periods.size, row => sea.cells[row * sea.layout.sectors + sector])
}
