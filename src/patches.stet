// Picks the sector from which each patch's equal cells are taken. A patch is the cells above the
// background that are joined by touching, so no mound spans two.
part of mounds

// Returns, for each cell that's in a patch, that patch's starting sector.
fn starting_sectors(sea: Grid, background: Energy) -> List<Size> {
  var starts: List<Size> = List.filled(sea.cells.size, 0)
  var is_waiting = sea.cells.map(energy => energy > background)
  for first in 0..sea.cells.size {
    if not is_waiting[first] { continue }
    patch = take_patch(sea.layout, first, edit is_waiting)
    start = starting_sector(sea, patch)
    for cell in patch { starts[cell] = start }
  }

  starts
}

// Of the cells that are waiting for a patch, takes those that are joined to `first`.
fn take_patch(layout: Layout, first: Size, edit is_waiting: [Bool]) -> List<Size> {
  var patch: List<Size> = [first], done = 0
  is_waiting[first] = false
  while done < patch.size {
    for other in neighbours(layout, patch[done]) {
      if is_waiting[other] {
        is_waiting[other] = false
        patch.push(other)
      }
    }

    done += 1
  }

  patch
}

// This has to depend on the patch's own cells alone, and to turn as they do.
fn starting_sector(sea: Grid, patch: [Size]) -> Size {
  first_sector(sea.layout.sectors, patch) else ring_start(sea, patch)
}

// Where a patch begins, going clockwise, or none if it's a ring that has a cell in every sector.
fn first_sector(width: Sectors, patch: [Size]) -> Size? {
  var is_covered = [false; 360]
  for cell in patch { is_covered[cell % width] = true }

  var sector = patch[0] % width
  for _ in 0..width {
    previous = (sector - 1).floor_mod(width)
    if not is_covered[previous] { return sector }
    sector = previous
  }

  none
}

// The sector from which a ring's columns, read clockwise, compare greatest. If several tie, the
// ring looks the same from each, so its mounds have the same energies whichever is taken.
fn ring_start(sea: Grid, ring: [Size]) -> Size {
  lap = columns_of(sea, ring)
  height = lap.size / sea.layout.sectors
  two_laps = lap + lap
  var best = 0
  for start in height..lap.size by height {
    if two_laps[start..start + lap.size] > two_laps[best..best + lap.size] { best = start }
  }

  best / height
}

// The rows that a patch is in, one column after another, with 0 for each cell that's outside it.
fn columns_of(sea: Grid, patch: [Size]) -> List<Energy> {
  width = sea.layout.sectors
  (some(first), some(last)) = (patch.min(), patch.max()) else panic("a patch has cells")
  top = first / width
  height = last / width - top + 1
  var columns: List<Energy> = List.filled(width * height, 0)
  for cell in patch {
    columns[cell % width * height + cell / width - top] = sea.cells[cell]
  }

  columns
}
