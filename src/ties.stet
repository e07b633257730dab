// How ties are settled while a sea is divided into mounds.
//
// The packer rounds each row to 255 levels, so equal cells are common. A tie can decide which mound
// a cell joins and where a mound peaks, and so what's swell and which event it goes to. Two things
// must have no say in that:
// - Where north is. Otherwise the same sea would have other energies when it's turned.
// - Anything outside the cell's patch, which is the cells above the background that are joined by
//   touching. Otherwise one unit of distant chop could move a swell's peak. No mound spans two
//   patches.
//
// Each cell first goes uphill. Then each is tried as a pass between its own mound and its
// neighbours', from the highest down. These rules settle the ties on the way:
// 1. If a cell's strongest neighbours tie, it goes uphill to the first in `neighbours`. A pass
//    tries its neighbours in that order too. The order is relative to the cell, so it turns with
//    the sea.
// 2. Passes of equal height are taken from the shortest period to the longest, and in each row
//    clockwise from the patch's origin. That's a sector which the patch picks from its own cells,
//    so it turns with them.
// 3. If two mounds with equal peaks are joined, the peak with the longer period is kept, so that a
//    tie can't turn a swell into chop. If their periods tie too, the pass's own mound takes its
//    neighbour's peak.
//
// North only has a say in a patch that runs all round the compass and looks the same from several
// directions, where it changes no mound's energy (`ring_origin`).
part of mounds

// The cells that touch this one, in the order that settles ties (rule 1). Left is anticlockwise.
// Directions wrap around. Periods don't, so the first and last rows stand in for those beyond them.
fn neighbours(layout: Layout, cell: Size) -> [Size; 8] {
  require cell < layout.periods.size * layout.sectors
  claim every other in 0..layout.periods.size * layout.sectors {
    if touches(layout, cell, other) { other == cell or result.has(other) }
  }

  claim every other in result { touches(layout, cell, other) }

  width = layout.sectors
  (row, sector) = (cell / width, cell % width)
  left = if sector == 0 { width - 1 } else { sector - 1 }
  right = if sector == width - 1 { 0 } else { sector + 1 }
  same = row * width
  shorter = max(row - 1, 0) * width
  longer = min(row + 1, layout.periods.size - 1) * width
  [
    same + left,
    same + right,
    longer + sector,
    shorter + sector,
    longer + left,
    longer + right,
    shorter + left,
    shorter + right,
  ]
}

// The cells above the background, in the order that they're taken as passes (rule 2).
fn strongest_first(sea: Grid, background: Energy) -> List<Size> {
  claim every cell in result { cell < sea.cells.size and sea.cells[cell] > background }
  claim every cell, energy in sea.cells {
    if energy > background { result.has(cell) }
  }

  width = sea.layout.sectors
  origins = origin_of_each_cell(sea, background)
  var order = List<Size>()
  for cell, energy in sea.cells {
    if energy > background { order.push(cell) }
  }

  order.sort_by(cell => (-sea.cells[cell], cell / width, (cell - origins[cell]).floor_mod(width)))
  order
}

// When two mounds are joined, the peak that ranks higher is kept (rule 3).
fn Mounds.rank(self, peak: Size) -> (Energy, Int) { (@energies[peak], peak / @width) }

// Returns, for each cell that's in a patch, that patch's origin.
fn origin_of_each_cell(sea: Grid, background: Energy) -> List<Size> {
  var origins: List<Size> = List.filled(sea.cells.size, 0)
  var is_waiting = sea.cells.map(energy => energy > background)
  for first in 0..sea.cells.size {
    if not is_waiting[first] { continue }
    patch = take_patch(sea.layout, first, edit is_waiting)
    origin = anticlockwise_edge(sea.layout.sectors, patch) else ring_origin(sea, patch)
    for cell in patch { origins[cell] = origin }
  }

  origins
}

// Of the cells that are waiting for a patch, takes those that are joined to `first`.
fn take_patch(layout: Layout, first: Size, edit is_waiting: [Bool]) -> List<Size> {
  var patch: List<Size> = [first], done = 0
  is_waiting[first] = false
  while done < patch.size {
    for other in neighbours(layout, patch[done]) {
      if is_waiting[other] {
        is_waiting[other] = false
        patch.push(other)
      }
    }

    done += 1
  }

  patch
}

// Where a patch begins, going clockwise, or none if it's a ring that has a cell in every sector.
fn anticlockwise_edge(width: Sectors, patch: [Size]) -> Size? {
  var is_covered = [false; 360]
  for cell in patch { is_covered[cell % width] = true }

  // Cells that touch are at most one sector apart, so a patch covers one unbroken arc. Walking back
  // from any of its cells ends at the same edge.
  var sector = patch[0] % width
  for _ in 0..width {
    previous = (sector - 1).floor_mod(width)
    if not is_covered[previous] { return sector }
    sector = previous
  }

  none
}

// A ring has no edge, so its origin is the sector from which its columns, read clockwise, compare
// greatest. If several tie, the first from north is taken. The ring looks the same from each, so
// its mounds have the same energies whichever that is.
fn ring_origin(sea: Grid, ring: [Size]) -> Size {
  lap = columns_of(sea, ring)
  row_count = lap.size / sea.layout.sectors

  // With two laps end to end, a whole lap from any sector is one slice, though it crosses north.
  two_laps = lap + lap
  var best = 0
  for start in row_count..lap.size by row_count {
    if two_laps[start..start + lap.size] > two_laps[best..best + lap.size] { best = start }
  }

  best / row_count
}

// The rows that a patch is in, one column after another, with 0 for each cell that's outside it.
fn columns_of(sea: Grid, patch: [Size]) -> List<Energy> {
  width = sea.layout.sectors
  (some(first), some(last)) = (patch.min(), patch.max()) else panic("a patch has cells")
  first_row = first / width
  row_count = last / width - first_row + 1
  var columns: List<Energy> = List.filled(width * row_count, 0)
  for cell in patch {
    columns[cell % width * row_count + cell / width - first_row] = sea.cells[cell]
  }

  columns
}
