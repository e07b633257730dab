// Each grid's swells, in order of time. Only their figures are kept, so that the grids never all
// have to be in memory.
import ./comparison { Conditions }
import ./repeats { has_no_repeats }

// A beach is named by its index in the list of beaches.
pub type Place = offshore | beach(Size)

// `peak` is the swell's strongest cell, and `beaches` has the energy that reaches each beach.
pub data Swell { peak: Size, offshore: Int, beaches: List<Int> }

// Swells from one grid, in the order of their numbers.
pub data Sighting { time: u32, swells: List<Swell> }

pub spec fn Swell.energy(self, place: Place) -> Int {
  match place {
    :offshore => @offshore
    :beach(at) => @beaches.get(at) else 0
  }
}

pub spec fn Sighting.energy(self, place: Place) -> Int { @swells.sum(swell => swell.energy(place)) }

pub spec fn energy_in(sightings: [Sighting], place: Place) -> Int {
  sightings.sum(sighting => sighting.energy(place))
}

pub spec fn is_in_time_order(sightings: [Sighting]) -> Bool {
  every later in 0..sightings.size {
    every earlier in 0..later { sightings[earlier].time < sightings[later].time }
  }
}

// A grid's swell energy at this place, as `report`'s summary adds it up.
pub spec fn swell_in(found: Conditions, place: Place) -> Int {
  match place {
    :offshore => found.offshore.swells.sum()
    :beach(at) => if found.beaches.get(at) is some(arrival) {
      arrival.energy.swells.sum()
    } else {
      0
    }
  }
}

// It has the swells that `report` shows, in the same order and with the same figures.
pub spec fn Sighting.has_swells_of(self, found: Conditions) -> Bool {
  @swells.size == found.division.peaks.size and every number, swell in @swells {
    swell.peak == found.division.peaks[number]
      and found.offshore.swells.get(number) == swell.offshore
      and swell.beaches.size == found.beaches.size
      and every at, arrival in found.beaches {
        arrival.energy.swells.get(number) == swell.beaches[at]
      }
  }
}

pub fn Sighting.new(time: u32, found: Conditions) -> Sighting {
  require found.offshore.swells.size == found.division.peaks.size
  require every arrival in found.beaches { arrival.energy.swells.size == found.division.peaks.size }
  claim every place: Place { result.energy(place) == swell_in(found, place) }
  claim result.time == time and result.has_swells_of(found)

  swells = List.filled_by(found.division.peaks.size, swell => Swell {
    peak: found.division.peaks[swell],
    offshore: found.offshore.swells[swell],
    beaches: found.beaches.map(arrival => arrival.energy.swells[swell]),
  })

  Sighting { time, swells }
}

pub fn Sighting.energy_at(self, place: Place) -> Int {
  claim result == @energy(place)

  match place {
    :offshore => @swells.sum(swell => swell.offshore)
    :beach(at) => @swells.sum(swell => swell.beaches[at])
  }
}

pub fn in_time_order(take sightings: List<Sighting>) -> List<Sighting> {
  proved require has_no_repeats(sightings.map(sighting => sighting.time))
  claim is_permutation(result, old sightings) and is_in_time_order(result)

  sightings.sort_by(sighting => sighting.time)
  sightings
}

// The order of a file's grids doesn't change the timeline.
pub proof fn order_is_ignored(a: List<Sighting>, b: List<Sighting>) {
  require is_permutation(a, b) and has_no_repeats(a.map(sighting => sighting.time))
  claim if in_time_order(a) returns x {
    if in_time_order(b) returns y { x == y }
  }

  if in_time_order(a) returns x and in_time_order(b) returns y {
    permutation_sorted(x, y, (p, q) => p.time < q.time)
  }
}
