// What each beach gets from one grid.
part wrap_proofs

import ./beaches { Beach, Exposure, cell_reaches }
import ./grid { Energy, Grid, Layout }
import ./swells { Division, Tally, owned_by }

// `beaches` has what reaches each beach, in the order that they were listed.
pub data Conditions { division: Division, offshore: Tally, beaches: List<Arrival> }
pub data Arrival { name: Text, energy: Tally }

// The energy in the cells that are open to the beach or wrap into it, and aren't blocked.
pub spec fn energy_reaching(beach: Beach, layout: Layout, cells: [Int]) -> Int {
  range_list(0, cells.size).sum(cell => {
    if cell_reaches(beach, layout, cell) { cells.get(cell) else 0 } else { 0 }
  })
}

// Each swell, and the chop, has the energy of its own cells.
spec fn is_split_by(division: Division, energies: [Energy], tally: Tally) -> Bool {
  tally.chop == owned_by(:chop, division.owners, energies)
    and tally.swells.size == division.peaks.size
    and every swell, energy in tally.swells {
      energy == owned_by(:swell(swell), division.owners, energies)
    }
}

pub fn conditions(sea: Grid, coast: [Exposure]) -> Conditions {
  require every exposure in coast { exposure.layout.sectors == sea.layout.sectors }
  claim result.offshore.total() == sea.cells.sum()
  claim result.beaches.size == coast.size
  claim every at, arrival in result.beaches {
    arrival.name == coast[at].beach.name
      and arrival.energy.total() == energy_reaching(coast[at].beach, sea.layout, sea.cells)
  }

  // No energy moves between the swells, or to or from the chop.
  claim result.division == swells.divide(sea)
  claim is_split_by(result.division, sea.cells, result.offshore)
  claim every at, arrival in result.beaches {
    is_split_by(result.division, coast[at].arriving(sea), arrival.energy)
  }

  division = swells.divide(sea)
  var arrivals = List<Arrival>()
  for exposure in coast {
    energy = division.tally(exposure.arriving(sea))
    arrivals.push(Arrival { name: exposure.beach.name, energy })
  }

  Conditions { offshore: division.tally(sea.cells), division, beaches: arrivals }
}
