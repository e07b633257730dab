// Decides which of a grid's mounds are swells, and adds up their energy.
import ./grid { Energy, Grid, Seconds }
import ./mounds { touches }

const shortest_swell_period: Seconds = 7.0
const smallest_swell_percent = 2  // Of the grid's total energy.
const background_percent = 1      // Of the grid's strongest cell.

// A swell is named by its index in a Division's peaks.
pub type Owner = calm | chop | swell(Size)

// `owners` has an entry for each cell. `peaks` has each swell's strongest cell, with the swell that
// has the most energy first.
pub type Division { pub readonly owners: List<Owner>, pub readonly peaks: List<Size> }
  claim every owner in @owners {
    if owner is :swell(swell) { swell < @peaks.size }
  }

pub data Tally { swells: List<Int>, chop: Int }

pub spec fn Tally.total(self) -> Int { @swells.sum() + @chop }

// The energy in the cells that belong to `owner`.
pub spec fn owned_by(owner: Owner, owners: [Owner], energies: [Energy]) -> Int {
  range_list(0, energies.size)
    .sum(cell => if owners.get(cell) == owner { energies.get(cell) else 0 } else { 0 })
}

// README.md's limits, written out again so that a slip in the code's can't move the claims' too.
spec fn is_background(cells: [Energy], energy: Int) -> Bool {
  100 * (energy - (cells.min() else 0)) <= (cells.max() else 0)
}

// The energy above the background in the mound that has this peak.
spec fn mound_energy(sea: Grid, peak_of: [Size], background: Int, peak: Int) -> Int {
  range_list(0, sea.cells.size).sum(cell => {
    energy = sea.cells.get(cell) else 0
    if energy > background and peak_of.get(cell) == peak { energy } else { 0 }
  })
}

spec fn is_swell_mound(sea: Grid, peak_of: [Size], background: Int, peak: Int) -> Bool {
  energy = mound_energy(sea, peak_of, background, peak)
  (sea.layout.periods.get(peak / sea.layout.sectors) else 0) >= 70
    and 50 * energy >= sea.cells.sum()
}

pub fn divide(sea: Grid) -> Division {
  // Each cell with energy belongs to exactly one swell or to chop.
  claim result.owners.size == sea.cells.size
  claim every cell, owner in result.owners { (owner is :calm) == (sea.cells[cell] == 0) }

  // A swell only ends in a valley or at the background, and so never because it has reached north.
  claim every inside, owner in result.owners {
    every outside, other in result.owners {
      if owner is :swell(swell) and other != owner and touches(sea.layout, inside, outside) {
        is_background(sea.cells, sea.cells[outside])
          or 4 * min(sea.cells[inside], sea.cells[outside]) < 3 * sea.cells[result.peaks[swell]]
      }
    }
  }

  // No swell is just the cut-off side of another: its peak is its own, and no neighbour beats it.
  claim every swell, peak in result.peaks {
    result.owners[peak] == :swell(swell) and every other, energy in sea.cells {
      if touches(sea.layout, peak, other) { energy <= sea.cells[peak] }
    }
  }

  // Chop is the background, and the mounds that are too short or faint. Every other mound is one
  // whole swell, so none is lost as chop, and none is trimmed.
  claim any mounds.peak_of_each_cell(divided, level) returned peak_of {
    divided == sea and peak_of.size == sea.cells.size and every cell, energy in sea.cells {
      is_in_swell = energy > level and is_swell_mound(sea, peak_of, level, peak_of[cell])
      (energy <= level) == is_background(sea.cells, energy) and match result.owners[cell] {
        :swell(swell) => is_in_swell and result.peaks[swell] == peak_of[cell]
        :chop | :calm => not is_in_swell
      }
    }
  }

  // Swells are numbered by their energy.
  claim every swell in 1..result.peaks.size {
    owned_by(:swell(swell - 1), result.owners, sea.cells)
      >= owned_by(:swell(swell), result.owners, sea.cells)
  }

  background = background_level(sea.cells)
  peak_of = mounds.peak_of_each_cell(sea, background)
  peaks = swell_peaks(sea, peak_of, background)

  owners = List.filled_by(sea.cells.size, cell => {
    owner_of(sea.cells[cell], background, peaks.find(peak_of[cell]))
  })

  prove every swell, peak in peaks {
    owned_by(:swell(swell), owners, sea.cells) == mound_energy(sea, peak_of, background, peak)
  }

  Division { owners, peaks }
}

// The packer moves a cell by at most half its row's scale, which is largest in the row that has the
// strongest cell (FORMAT.md).
spec fn could_be_packed_as(measured: [Energy], cells: [Energy]) -> Bool {
  scale = ((measured.max() else 0) + 254) / 255
  cells.size == measured.size
    and every cell, energy in measured { 2 * ((cells.get(cell) else 0) - energy).abs() <= scale }
}

// A floor that was flat before packing, with nothing under it, is all chop afterwards.
pub proof fn flat_floor_is_chop(measured: [Energy], floor: Energy, sea: Grid) {
  require could_be_packed_as(measured, sea.cells)
  require every energy in measured { energy >= floor }
  claim if divide(sea) returns division {
    every cell, owner in division.owners {
      if measured[cell] == floor and sea.cells[cell] > 0 { owner is :chop }
    }
  }

  prove every cell, energy in sea.cells {
    if measured[cell] == floor { is_background(sea.cells, energy) }
  }
}

// `swell` is the swell that the cell's mound is, if it is one.
fn owner_of(energy: Energy, background: Energy, swell: Size?) -> Owner {
  if energy == 0 { return :calm }
  if energy > background and swell is some(index) { :swell(index) } else { :chop }
}

// Adds up energy by its owner. `energies` is the divided grid's cells, or a beach's part of each.
pub fn Division.tally(self, energies: [Energy]) -> Tally {
  require energies.size == @owners.size
  proved require every cell, owner in @owners {
    if owner is :calm { energies[cell] == 0 }
  }

  // No energy is lost or counted twice, and each total is that of its own cells.
  claim result.total() == energies.sum()
  claim result.chop == owned_by(:chop, @owners, energies)
  claim result.swells.size == @peaks.size
  claim every swell, energy in result.swells {
    energy == owned_by(:swell(swell), @owners, energies)
  }

  var swells = List.filled(@peaks.size, 0), chop = 0
  for cell, energy in energies {
    match @owners[cell] {
      :swell(swell) => swells[swell] += energy
      :chop => chop += energy
      :calm => {}
    }
  }

  Tally { swells, chop }
}

// Cells up to this level are chop. Otherwise a floor under the whole grid would all go to one
// swell, which would then seem to come from every direction. The margin over the weakest cell is
// wider than the packer's rounding, which differs from row to row.
fn background_level(cells: [Energy]) -> Energy {
  claim every energy in cells { (energy <= result) == is_background(cells, energy) }

  (some(weakest), some(strongest)) = (cells.min(), cells.max()) else panic("a grid has cells")

  // In a nearly flat sea the margin passes the strongest cell, and then every cell is background.
  min(weakest + strongest * background_percent / 100, strongest)
}

fn swell_peaks(sea: Grid, peak_of: [Size], background: Energy) -> List<Size> {
  claim every swell, peak in result { result.find(peak) == swell }
  claim every peak in result {
    any cell, energy in sea.cells { energy > background and peak_of.get(cell) == peak }
  }

  claim every cell, energy in sea.cells {
    if energy > background and peak_of.get(cell) is some(peak) {
      result.has(peak) == is_swell_mound(sea, peak_of, background, peak)
    }
  }

  claim every swell in 1..result.size {
    mound_energy(sea, peak_of, background, result[swell - 1])
      >= mound_energy(sea, peak_of, background, result[swell])
  }

  var mound_energies = energy_by_mound(sea, peak_of, background)
  total = sea.cells.sum()
  mound_energies.retain((peak, energy) => is_swell(sea.layout.period_of(peak), energy, total))
  peaks = mound_energies.entry_list().sorted_by(mound => -mound.value).map(mound => mound.key)

  prove every cell, energy in sea.cells {
    if energy > background and peak_of.get(cell) is some(peak) {
      mound_energies.has(peak) == is_swell_mound(sea, peak_of, background, peak)
    }
  }

  prove every peak, _ in mound_energies { peaks.has(peak) }
  peaks
}

fn energy_by_mound(sea: Grid, peak_of: [Size], background: Energy) -> Map<Size, Int> {
  claim every peak: Size {
    (result.get(peak) else 0) == mound_energy(sea, peak_of, background, peak)
  }

  claim every cell, energy in sea.cells {
    if energy > background and peak_of.get(cell) is some(peak) { result.has(peak) }
  }

  claim every peak, _ in result {
    any cell, energy in sea.cells { energy > background and peak_of.get(cell) == peak }
  }

  var energies = Map<Size, Int>()
  for cell, energy in sea.cells {
    if energy > background { energies.get_or_insert(peak_of[cell], 0) += energy }
  }

  energies
}

fn is_swell(peak_period: Seconds, energy: Int, total: Int) -> Bool {
  peak_period >= shortest_swell_period and 100 * energy >= smallest_swell_percent * total
}
