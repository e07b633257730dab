// Each grid's swells, in order of time. Only their figures are kept, so that the grids never all
// have to be in memory.
import ./comparison { Conditions }

// A beach is named by its index in the list of beaches.
pub type Place = offshore | beach(Size)

// `peak` is the swell's strongest cell, and `beaches` has the energy that reaches each beach.
pub data Swell { peak: Size, offshore: Int, beaches: List<Int> }

// Swells from one grid, in the order of their numbers.
pub data Sighting { time: u32, swells: List<Swell> }

pub fn Sighting.new(time: u32, found: Conditions) -> Sighting {
  swells = List.filled_by(found.division.peaks.size, swell => Swell {
    peak: found.division.peaks[swell],
    offshore: found.offshore.swells[swell],
    beaches: found.beaches.map(arrival => arrival.energy.swells[swell]),
  })

  Sighting { time, swells }
}

pub fn Sighting.energy_at(self, place: Place) -> Int {
  match place {
    :offshore => @swells.sum(swell => swell.offshore)
    :beach(at) => @swells.sum(swell => swell.beaches[at])
  }
}

// The earliest time that two grids share.
pub data RepeatedTime { time: u32 }

pub fn in_time_order(take sightings: List<Sighting>) -> List<Sighting> {
  sightings.sort_by(sighting => sighting.time)
  for at in 1..sightings.size {
    time = sightings[at].time
    if sightings[at - 1].time == time { fail RepeatedTime { time } }
  }

  sightings
}
