// When each event reached each place, and what all the events add up to there.
import ./events { Event, energy_of_all }
import ./timeline { Place, Sighting, energy_in }

pub type Least = Int where it >= 1

// An event at one place. `first`, `peak` and `last` are the times of grids.
pub data Passage { first: u32, peak: u32, last: u32, at_peak: Int, total: Int }

pub spec fn reaches_least(event: Event, place: Place, least: Int) -> Bool {
  any sighting in event.sightings { sighting.energy(place) >= least }
}

// No grid has more energy there, and no earlier one has as much.
spec fn peaks_in(event: Event, place: Place, time: u32, energy: Int) -> Bool {
  (any sighting in event.sightings { sighting.time == time and sighting.energy(place) == energy })
    and every other in event.sightings {
      other.energy(place) < energy or (other.energy(place) == energy and other.time >= time)
    }
}

spec fn has_least_at(event: Event, place: Place, least: Int, time: u32) -> Bool {
  any sighting in event.sightings { sighting.time == time and sighting.energy(place) >= least }
}

pub spec fn Passage.describes(self, event: Event, place: Place, least: Int) -> Bool {
  has_least_at(event, place, least, @first)
    and has_least_at(event, place, least, @last)
    and (every sighting in event.sightings {
      if sighting.energy(place) >= least { @first <= sighting.time <= @last }
    })
    and peaks_in(event, place, @peak, @at_peak)
    and @total == energy_in(event.sightings, place)
}

// Returns none if the event never has `least` there.
pub fn passage(event: Event, place: Place, least: Least) -> Passage? {
  claim (result is not none) == reaches_least(event, place, least)
  claim if result is some(found) { found.describes(event, place, least) }

  // Nobody is sent to a beach before the swell arrives, or after it has gone.
  claim if result is some(found) {
    found.first <= found.peak <= found.last and found.at_peak >= least
  }

  first = try event.sightings.first_where(sighting => sighting.energy_at(place) >= least)
  last = try event.sightings.last_where(sighting => sighting.energy_at(place) >= least)
  peak = peak_sighting(event, place)
  Passage {
    first: first.time,
    peak: peak.time,
    last: last.time,
    at_peak: peak.energy_at(place),
    total: total_at(event, place),
  }
}

// The earliest of the grids in which the event has the most energy there.
pub fn peak_sighting(event: Event, place: Place) -> read Sighting {
  claim event.sightings.has(result) and peaks_in(event, place, result.time, result.energy(place))

  event.sightings.max_by(sighting => sighting.energy_at(place)) else panic("an event has a swell")
}

fn total_at(event: Event, place: Place) -> Int {
  claim result == energy_in(event.sightings, place)

  event.sightings.sum(sighting => sighting.energy_at(place))
}

pub data BeachPassage { beach: Size, passage: Passage }

// The beaches where the event has `least`. The best comes first, and those that tie stay in order.
pub fn beaches_reached(event: Event, beach_count: Size, least: Least) -> List<BeachPassage> {
  claim every row in result {
    row.beach < beach_count and row.passage.describes(event, :beach(row.beach), least)
  }

  claim every beach in 0..beach_count {
    if reaches_least(event, :beach(beach), least) {
      any row in result { row.beach == beach }
    }
  }

  claim every rank in 1..result.size {
    (above, below) = (result[rank - 1], result[rank])
    above.passage.at_peak > below.passage.at_peak
      or (above.passage.at_peak == below.passage.at_peak and above.beach < below.beach)
  }

  var reached = List<BeachPassage>()
  for beach in 0..beach_count {
    invariant every row in reached { row.beach < beach }
    invariant every later in 0..reached.size {
      every earlier in 0..later { reached[earlier].beach < reached[later].beach }
    }

    if passage(event, :beach(beach), least) is some(found) {
      reached.push(BeachPassage { beach, passage: found })
    }
  }

  reached.sorted_by(row => -row.passage.at_peak)
}

// All the events' energy at one place. `shown` is that of the `event_count` that have a passage.
pub data Account { event_count: Int = 0, shown: Int = 0, left_out: Int = 0 }

pub fn Account.swell(self) -> Int { @shown + @left_out }

pub spec fn Account.is_of(self, all_events: [Event], place: Place, least: Int) -> Bool {
  @event_count == all_events.count(event => reaches_least(event, place, least))
    and @shown == all_events.sum(event => if reaches_least(event, place, least) {
      energy_in(event.sightings, place)
    } else {
      0
    })
    and @shown + @left_out == energy_of_all(all_events, place)
}

pub fn account(all_events: [Event], place: Place, least: Least) -> Account {
  claim result.is_of(all_events, place, least)

  var sums = Account {}
  for event in all_events {
    if passage(event, place, least) is some(found) {
      sums.event_count += 1
      sums.shown += found.total
    } else {
      sums.left_out += total_at(event, place)
    }
  }

  sums
}

pub data BeachAccount { beach: Size, account: Account }

// The beach with the most swell comes first. Those that tie stay in the order they were listed.
pub fn ranked_accounts(all_events: [Event], beach_count: Size, least: Least) -> List<BeachAccount> {
  claim result.size == beach_count
  claim every row in result {
    row.beach < beach_count and row.account.is_of(all_events, :beach(row.beach), least)
  }

  claim every rank in 1..result.size {
    above = energy_of_all(all_events, :beach(result[rank - 1].beach))
    below = energy_of_all(all_events, :beach(result[rank].beach))
    above > below or (above == below and result[rank - 1].beach < result[rank].beach)
  }

  List
    .filled_by(beach_count, beach => {
      BeachAccount { beach, account: account(all_events, :beach(beach), least) }
    })
    .sorted_by(row => -row.account.swell())
}
