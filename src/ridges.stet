// The proof that no valley lies between a cell and its peak. None of it is built into the program.
part of mounds

// A cell's way to its peak crosses no valley. While no pass under `level` has been joined, there's
// also a way that keeps as high as `level`, or as the cell itself if that's lower.
spec fn Mounds.has_way_up(self, sea: Grid, background: Int, level: Int, cell: Int) -> Bool {
  has_ridge(sea, foot_of(@height(cell), background), cell, @peak_of(cell))
    and has_ridge(sea, min(@height(cell), level), cell, @peak_of(cell))
}

spec fn Mounds.has_ridges(self, sea: Grid, background: Int, level: Int) -> Bool {
  opaque
  every cell in 0..@energies.size {
    if @height(cell) > background { @has_way_up(sea, background, level, cell) }
  }
}

spec fn Mounds.keeps_ridges(self, earlier: Mounds, sea: Grid, level: Int) -> Bool {
  every background in 0..level {
    if earlier.has_ridges(sea, background, level) { @has_ridges(sea, background, level) }
  }
}

proof fn lowering_keeps_ridges(mounds: Mounds, sea: Grid, background: Int, level: Int, lower: Int) {
  require mounds.has_ridges(sea, background, level) and lower <= level
  claim mounds.has_ridges(sea, background, lower)
}

// `cell` is either a pass at `level`, or a peak that's joining a stronger neighbour.
proof fn join_keeps_ridges(
  earlier: Mounds,
  later: Mounds,
  sea: Grid,
  background: Int,
  level: Int,
  cell: Size,
  above: Size,
) {
  require earlier.energies == sea.cells and later.energies == sea.cells
  require cell < sea.cells.size and above < sea.cells.size and touches(sea.layout, cell, above)
  require background < sea.cells[cell] <= min(sea.cells[above], level)
  require sea.cells[cell] == level
    or (earlier.peak_of(cell) == cell and sea.cells[cell] < sea.cells[above])
  require later.is_join_of(earlier, cell, above) and earlier.has_ridges(sea, background, level)
  claim later.has_ridges(sea, background, level)

  // A ridge at the height of the pass joins the two peaks.
  (pass, own, other) = (sea.cells[cell], earlier.peak_of(cell), earlier.peak_of(above))
  ridge_holds_lower(sea, min(sea.cells[above], level), pass, above, other)
  ridges_join(sea, pass, other, cell, own)

  prove every at, energy in sea.cells {
    if energy > background { later.has_way_up(sea, background, level, at) }
  } by {
    prove earlier.has_way_up(sea, background, level, at)
    (was, now) = (earlier.peak_of(at), later.peak_of(at))
    if was != now {
      // The ridge between the peaks is high enough for both of the cell's ways up.
      ridge_holds_lower(sea, pass, foot_of(energy, background), was, now)
      ridge_holds_lower(sea, pass, min(energy, level), was, now)
    }
  }
}

proof fn ridge_holds_lower(sea: Grid, level: Int, lower: Int, a: Int, b: Int) {
  claim if has_ridge(sea, level, a, b) and lower <= level { has_ridge(sea, lower, a, b) }
}

proof fn ridges_join(sea: Grid, level: Int, a: Int, b: Int, c: Int) {
  require has_ridge(sea, level, a, b) and has_ridge(sea, level, b, c)
  claim has_ridge(sea, level, a, c) and has_ridge(sea, level, c, a)
}
