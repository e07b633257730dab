// What each beach gets from one grid, and from all of a file's grids together.
import ./beaches { Beach, Exposure, cell_reaches }
import ./format { StoredGrid }
import ./grid { Energy, Grid, Layout }
import ./swells { Division, Tally, owned_by }

// `beaches` has what reaches each beach, in the order that they were listed.
pub data Conditions { division: Division, offshore: Tally, beaches: List<Arrival> }
pub data Arrival { name: Text, energy: Tally }

// The energy in the cells that are open to the beach or wrap into it, and aren't blocked.
spec fn energy_reaching(beach: Beach, layout: Layout, cells: [Int]) -> Int {
  range_list(0, cells.size).sum(cell => {
    if cell_reaches(beach, layout, cell) { cells.get(cell) else 0 } else { 0 }
  })
}

// Each swell, and the chop, has the energy of its own cells.
spec fn is_split_by(division: Division, energies: [Energy], tally: Tally) -> Bool {
  tally.chop == owned_by(:chop, division.owners, energies)
    and tally.swells.size == division.peaks.size
    and every swell, energy in tally.swells {
      energy == owned_by(:swell(swell), division.owners, energies)
    }
}

pub fn conditions(sea: Grid, coast: [Exposure]) -> Conditions {
  require every exposure in coast { exposure.layout.sectors == sea.layout.sectors }
  claim result.offshore.total() == sea.cells.sum()
  claim result.beaches.size == coast.size
  claim every at, arrival in result.beaches {
    arrival.name == coast[at].beach.name
      and arrival.energy.total() == energy_reaching(coast[at].beach, sea.layout, sea.cells)
  }

  // No energy moves between the swells, or to or from the chop.
  claim result.division == swells.divide(sea)
  claim is_split_by(result.division, sea.cells, result.offshore)
  claim every at, arrival in result.beaches {
    is_split_by(result.division, coast[at].arriving(sea), arrival.energy)
  }

  division = swells.divide(sea)
  var arrivals = List<Arrival>()
  for exposure in coast {
    energy = division.tally(exposure.arriving(sea))
    arrivals.push(Arrival { name: exposure.beach.name, energy })
  }

  Conditions { offshore: division.tally(sea.cells), division, beaches: arrivals }
}

// It has no more of any swell than `other` does, nor of the chop.
spec fn is_at_most(tally: Tally, other: Tally) -> Bool {
  tally.chop <= other.chop
    and tally.swells.size == other.swells.size
    and every swell, energy in tally.swells { energy <= other.swells[swell] }
}

proof fn less_in_each_cell(
  division: Division,
  less: [Energy],
  more: [Energy],
  low: Tally,
  high: Tally,
) {
  require less.size == more.size and every cell, energy in less { energy <= more[cell] }
  require is_split_by(division, less, low) and is_split_by(division, more, high)
  claim is_at_most(low, high)
}

// Adding wraps to some of the beaches never lowers their energy, never takes it above Offshore's,
// and changes nothing else.
pub proof fn wraps_only_add(sea: Grid, plain: [Exposure], wrapped: [Exposure]) {
  require plain.size == wrapped.size
  require every at, exposure in wrapped {
    exposure.layout == sea.layout
      and plain[at].layout == sea.layout
      and (plain[at].beach == exposure.beach
        or plain[at].beach == Beach { ..exposure.beach, wrap: none })
  }

  claim if conditions(sea, plain) returns was and conditions(sea, wrapped) returns now {
    now.division == was.division
      and now.offshore == was.offshore
      and every at, arrival in now.beaches {
        is_at_most(was.beaches[at].energy, arrival.energy)
          and is_at_most(arrival.energy, now.offshore)
          and if wrapped[at].beach == plain[at].beach { arrival == was.beaches[at] }
      }
  }

  if conditions(sea, plain) returns was and conditions(sea, wrapped) returns now {
    prove every at, arrival in now.beaches {
      is_at_most(was.beaches[at].energy, arrival.energy)
        and is_at_most(arrival.energy, now.offshore)
    } by {
      less_in_each_cell(
        now.division,
        plain[at].arriving(sea),
        wrapped[at].arriving(sea),
        was.beaches[at].energy,
        arrival.energy,
      )
      less_in_each_cell(
        now.division,
        wrapped[at].arriving(sea),
        sea.cells,
        arrival.energy,
        now.offshore,
      )
    }
  }
}

// Energy over many grids. A swell counts once for each grid in which any of it arrives.
pub data Total { name: Text, swell: Int = 0, chop: Int = 0, swell_count: Int = 0 }

spec fn Total.is_sum_of(self, earlier: Total, tally: Tally) -> Bool {
  @name == earlier.name
    and @swell == earlier.swell + tally.swells.sum()
    and @chop == earlier.chop + tally.chop
    and @swell_count == earlier.swell_count + tally.swells.count(energy => energy >= 1)
}

fn Total.add(edit self, tally: Tally) {
  claim @is_sum_of(old self, tally)

  @swell += tally.swells.sum()
  @chop += tally.chop
  @swell_count += tally.swells.count(energy => energy > 0)
}

pub type Standings { pub readonly offshore: Total, beaches: List<Total> }

// Offshore has all of these grids' energy, and each beach has just what reaches it.
pub spec fn Standings.accounts_for(
  self,
  grids: [StoredGrid],
  layout: Layout,
  listed: [Beach],
) -> Bool {
  @offshore.swell + @offshore.chop == grids.sum(stored => stored.cells.sum())
    and @beaches.size == listed.size
    and every at, total in @beaches {
      total.name == listed[at].name
        and total.swell + total.chop
          == grids.sum(stored => energy_reaching(listed[at], layout, stored.cells))
    }
}

pub fn Standings.new(coast: [Exposure]) -> Standings {
  claim result.offshore == Total { name: "Offshore", swell: 0, chop: 0, swell_count: 0 }
  claim result.beaches
    == coast.map(exposure => Total { name: exposure.beach.name, swell: 0, chop: 0, swell_count: 0 })

  totals = coast.map(exposure => Total { name: exposure.beach.name })
  Standings { offshore: Total { name: "Offshore" }, beaches: totals }
}

pub fn Standings.add(edit self, latest: Conditions) {
  require latest.beaches.size == @beaches.size
  claim @offshore.is_sum_of(old @offshore, latest.offshore)
  claim @beaches.size == latest.beaches.size
  claim every at, total in @beaches {
    total.is_sum_of((old @beaches)[at], latest.beaches[at].energy)
  }

  @offshore.add(latest.offshore)
  for beach, arrival in latest.beaches { @beaches[beach].add(arrival.energy) }
}

// The beach with the most swell comes first. Those that tie stay in the order they were listed.
pub fn Standings.ranked(self) -> List<Total> {
  claim is_permutation(result, @beaches)
  claim every rank in 1..result.size { result[rank - 1].swell >= result[rank].swell }
  claim keeps_ties(result, @beaches, (a, b) => a.swell > b.swell)

  @beaches.sorted_by(total => -total.swell)
}
