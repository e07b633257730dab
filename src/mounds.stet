// Treats a grid as a landscape that wraps around at north, and divides it into mounds of energy.
// Cells are named by their index in the grid. ties.stet says what happens when they're equal.
part ridges, ties

import graph { UnionFind }
import ./grid { Energy, Grid, Layout, Sectors, max_energy }

// Cells touch at a side or a corner, and the last sector touches the first across north.
pub spec fn touches(layout: Layout, a: Int, b: Int) -> Bool {
  width = layout.sectors
  sector_gap = (a % width - b % width).abs()
  (a / width - b / width).abs() <= 1 and (sector_gap <= 1 or sector_gap == width - 1)
}

// Nothing that touches `low` is stronger than `high`. On a top, that's `low` itself.
spec fn is_steepest(sea: Grid, low: Int, high: Int) -> Bool {
  touches(sea.layout, low, high) and every other, energy in sea.cells {
    if touches(sea.layout, low, other) { energy <= (sea.cells.get(high) else 0) }
  }
}

// `sides` parts the sea in two, and every pass between the parts is under `level`.
spec fn is_parted(sea: Grid, level: Int, sides: [Bool]) -> Bool {
  every a, first in sea.cells {
    every b, second in sea.cells {
      if touches(sea.layout, a, b) and min(first, second) >= level { sides.get(a) == sides.get(b) }
    }
  }
}

// You can get from `a` to `b` without going under `level`, since no such valley runs between them.
spec fn has_ridge(sea: Grid, level: Int, a: Int, b: Int) -> Bool {
  opaque

  claim if a == b { result }

  every sides: List<Bool> {
    if is_parted(sea, level, sides) { sides.get(a) == sides.get(b) }
  }
}

// The lowest ground that's above the background, and isn't a valley for a cell with this energy.
spec fn foot_of(energy: Int, background: Int) -> Int { max((3 * energy + 3) / 4, background + 1) }

// Returns, for each cell, the strongest cell of its mound. A cell that's no stronger than
// `background` is left by itself.
pub fn peak_of_each_cell(sea: Grid, background: Energy) -> List<Size> {
  claim result.size == sea.cells.size
  claim every cell, peak in result {
    peak < result.size and result[peak] == peak and sea.cells[peak] >= sea.cells[cell]
  }

  // Of cells that tie, the peak has the longest period, so that a tie can't turn a swell into chop.
  claim every cell, peak in result {
    if sea.cells[cell] == sea.cells[peak] { cell / sea.layout.sectors <= peak / sea.layout.sectors }
  }

  // A cell goes up its steepest side, so a slope that crosses north isn't left to another mound.
  claim every low, energy in sea.cells {
    if energy > background {
      any high in 0..sea.cells.size { is_steepest(sea, low, high) and result[low] == result[high] }
    }
  }

  // Only a valley parts two cells that touch.
  claim every low, energy in sea.cells {
    every high in 0..sea.cells.size {
      if touches(sea.layout, low, high) and background < energy <= sea.cells[high] {
        result[low] == result[high]
          or 4 * energy < 3 * min(sea.cells[result[low]], sea.cells[result[high]])
      }
    }
  }

  // No valley lies between a cell and its peak. So two peaks with one between them stay apart.
  claim every cell, energy in sea.cells {
    if energy > background {
      has_ridge(sea, foot_of(energy, background), cell, result[cell])
    }
  }

  order = strongest_first(sea, background)

  // Slopes come first, so that a cell in a valley goes to the steeper side.
  uphill = steps_uphill(sea, background)
  var mounds = Mounds.of_slopes(sea, background, order, uphill)

  // Then flat tops and ripples are joined, across the highest passes first.
  spec var level = max_energy
  for done, cell in order {
    invariant every low in order { mounds.peak_of(low) == mounds.peak_of(uphill[low]) }
    invariant every low in order[..done] {
      every high in 0..sea.cells.size {
        if touches(sea.layout, low, high) { mounds.is_settled(low, high) }
      }
    }

    // `level` is the lowest pass so far, and the next is no higher.
    invariant mounds.has_ridges(sea, background, level)
    invariant if done < order.size { sea.cells[order[done]] <= level }

    proof lowering_keeps_ridges(mounds, sea, background, level, sea.cells[cell])
    spec level = sea.cells[cell]
    mounds.join_neighbours(sea, cell)
  }

  prove every low, energy in sea.cells {
    every high in 0..sea.cells.size {
      if energy > background and touches(sea.layout, low, high) { mounds.is_settled(low, high) }
    }
  }

  mounds.into_peaks()
}

// Each set of cells is a mound, and `peaks` has its strongest cell at the index of its root.
type Mounds { energies: [Energy], width: Sectors, sets: UnionFind, peaks: List<Size> }
  claim @peaks.size == @energies.size
  claim every cell, energy in @energies {
    peak = @peak_of(cell)
    0 <= peak < @energies.size
      and @energies[peak] >= energy
      and (@energies[peak] > energy or peak / @width >= cell / @width)
      and @sets.smallest_in_set(peak) == @sets.smallest_in_set(cell)
  }

spec fn Mounds.peak_of(self, cell: Int) -> Int { @peaks.get(@sets.smallest_in_set(cell)) else -1 }
spec fn Mounds.height(self, cell: Int) -> Int { @energies.get(cell) else 0 }

// There's nothing left to join from `low` up to `high`. Peaks only rise, so no join undoes this.
spec fn Mounds.is_settled(self, low: Int, high: Int) -> Bool {
  @height(low) > @height(high)
    or @peak_of(low) == @peak_of(high)
    or 4 * @height(low) < 3 * min(@height(@peak_of(low)), @height(@peak_of(high)))
}

spec fn Mounds.extends(self, earlier: Mounds) -> Bool {
  @energies == earlier.energies and @width == earlier.width and every low in 0..@energies.size {
    every high in 0..@energies.size {
      (if earlier.is_settled(low, high) { @is_settled(low, high) })
        and if earlier.peak_of(low) == earlier.peak_of(high) { @peak_of(low) == @peak_of(high) }
    }
  }
}

// A cell only changes its peak from the lower of these two's to the higher, and not over a valley.
spec fn Mounds.is_join_of(self, earlier: Mounds, cell: Int, above: Int) -> Bool {
  ends = (earlier.peak_of(cell), earlier.peak_of(above))
  every at in 0..@energies.size {
    (was, now) = (earlier.peak_of(at), @peak_of(at))
    if now != was {
      (ends == (was, now) or ends == (now, was))
        and @height(was) <= @height(now)
        and 4 * @height(cell) >= 3 * @height(was)
    }
  }
}

fn Mounds.new(sea: Grid) -> Mounds {
  peaks: List<Size> = List.filled_by(sea.cells.size, cell => cell)
  Mounds { energies: sea.cells, width: sea.layout.sectors, sets: UnionFind.new(), peaks }
}

// Joins each cell in `order` to the one that's uphill from it.
fn Mounds.of_slopes(sea: Grid, background: Energy, order: [Size], uphill: [Size]) -> Mounds {
  proved require uphill.size == sea.cells.size
  proved require every cell, next in uphill {
    next < uphill.size and (next == cell or sea.cells[next] > sea.cells[cell])
  }

  proved require every cell in order {
    cell < uphill.size and sea.cells[cell] > background and touches(sea.layout, cell, uphill[cell])
  }

  claim result.has_ridges(sea, background, max_energy)
  claim result.energies == sea.cells and result.width == sea.layout.sectors
  claim every cell in order { result.peak_of(cell) == result.peak_of(uphill[cell]) }

  var mounds = Mounds.new(sea)
  for done, cell in order {
    invariant every low in order[..done] { mounds.peak_of(low) == mounds.peak_of(uphill[low]) }
    invariant every low, next in uphill {
      mounds.peak_of(low) == low or mounds.peak_of(low) == mounds.peak_of(next)
    }

    spec earlier = mounds
    mounds.join_unless_valley(cell, uphill[cell])
    prove mounds.has_ridges(sea, background, max_energy) by {
      if earlier.peak_of(cell) != earlier.peak_of(uphill[cell]) {
        join_keeps_ridges(earlier, mounds, sea, background, max_energy, cell, uphill[cell])
      }
    }
  }

  mounds
}

fn Mounds.find_peak(edit self, cell: Size) -> Size {
  claim result == @peak_of(cell)
  claim @energies == old @energies and @peaks == old @peaks and @sets.has_same_roots(old @sets)

  @peaks[@sets.find(cell)]
}

fn Mounds.into_peaks(take self) -> List<Size> {
  claim result.size == old @energies.size
  claim every cell, peak in result { peak == (old self).peak_of(cell) }

  var found = List<Size>()
  for cell in 0..@energies.size {
    invariant @peaks == old @peaks and @sets.has_same_roots(old @sets)

    found.push(@find_peak(cell))
  }

  found
}

fn Mounds.join_neighbours(edit self, sea: Grid, cell: Size) {
  require cell < sea.cells.size
  proved require @energies == sea.cells
  claim @extends(old self)
  claim @keeps_ridges(old self, sea, sea.cells[cell])
  claim every other in 0..@energies.size {
    if touches(sea.layout, cell, other) { @is_settled(cell, other) }
  }

  around = neighbours(sea.layout, cell)
  for done, other in around {
    invariant every earlier in around[..done] { @is_settled(cell, earlier) }

    if @energies[other] >= @energies[cell] {
      spec earlier = self
      @join_unless_valley(cell, other)
      prove every background in 0..sea.cells[cell] {
        if earlier.has_ridges(sea, background, sea.cells[cell]) {
          @has_ridges(sea, background, sea.cells[cell])
        }
      } by {
        join_keeps_ridges(earlier, self, sea, background, sea.cells[cell], cell, other)
      }
    }
  }
}

// `cell` is the pass between its own mound and that of `above`, which touches it and is no weaker.
fn Mounds.join_unless_valley(edit self, cell: Size, above: Size) {
  require cell < @energies.size and above < @energies.size
  claim @extends(old self)
  claim @is_settled(cell, above)
  claim if (old self).peak_of(cell) == cell { @peak_of(cell) == @peak_of(above) }
  claim @is_join_of(old self, cell, above)

  own = @find_peak(cell)
  other = @find_peak(above)
  if own == other or is_valley(@energies[cell], @energies[own], @energies[other]) { return }

  higher = if @rank(own) > @rank(other) { own } else { other }
  _ = @sets.union(cell, above)
  @peaks[@sets.find(cell)] = higher

  // The two mounds now share the higher peak, and the rest keep theirs.
  prove every at in 0..@energies.size {
    was = (old self).peak_of(at)
    @peak_of(at) == if was == own or was == other { higher } else { was }
  }
}

// Two peaks are separate if the pass between them is under three quarters of the lower one.
fn is_valley(pass: Energy, peak: Energy, other_peak: Energy) -> Bool {
  4 * pass < 3 * min(peak, other_peak)
}

// Where each cell goes next on its way up. Tops and the background stay where they are.
fn steps_uphill(sea: Grid, background: Energy) -> List<Size> {
  claim result.size == sea.cells.size
  claim every cell, next in result {
    next < result.size
      and (next == cell or sea.cells[next] > sea.cells[cell])
      and if sea.cells[cell] > background { is_steepest(sea, cell, next) } else { next == cell }
  }

  List.filled_by(sea.cells.size, cell => {
    if sea.cells[cell] > background { step_uphill(sea, cell) } else { cell }
  })
}

fn step_uphill(sea: Grid, cell: Size) -> Size {
  claim result < sea.cells.size and is_steepest(sea, cell, result)
  claim result == cell or sea.cells[result] > sea.cells[cell]

  around = neighbours(sea.layout, cell)
  strongest = around.max_by(other => sea.cells[other]) else panic("there are eight")
  if sea.cells[strongest] > sea.cells[cell] { strongest } else { cell }
}
