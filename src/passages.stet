// When each event reached each place, and what all the events add up to there.
import ./events { Event }
import ./timeline { Place, Sighting }

pub type Least = Int where it >= 1

// An event at one place. `first`, `peak` and `last` are the times of grids.
pub data Passage { first: u32, peak: u32, last: u32, at_peak: Int, total: Int }

// Returns none if the event never has `least` there.
pub fn passage(event: Event, place: Place, least: Least) -> Passage? {
  first = try event.sightings.first_where(sighting => sighting.energy_at(place) >= least)
  last = try event.sightings.last_where(sighting => sighting.energy_at(place) >= least)
  peak = peak_sighting(event, place)
  Passage {
    first: first.time,
    peak: peak.time,
    last: last.time,
    at_peak: peak.energy_at(place),
    total: total_at(event, place),
  }
}

// The earliest of the grids in which the event has the most energy there.
pub fn peak_sighting(event: Event, place: Place) -> read Sighting {
  event.sightings.max_by(sighting => sighting.energy_at(place)) else panic("an event has a swell")
}

fn total_at(event: Event, place: Place) -> Int {
  event.sightings.sum(sighting => sighting.energy_at(place))
}

pub data BeachPassage { beach: Size, passage: Passage }

// The beaches where the event has `least`. The best comes first, and those that tie stay in order.
pub fn beaches_reached(event: Event, beach_count: Size, least: Least) -> List<BeachPassage> {
  var reached = List<BeachPassage>()
  for beach in 0..beach_count {
    if passage(event, :beach(beach), least) is some(found) {
      reached.push(BeachPassage { beach, passage: found })
    }
  }

  reached.sorted_by(row => -row.passage.at_peak)
}

// All the events' energy at one place. `shown` is that of the `event_count` that have a passage.
pub data Account { event_count: Int = 0, shown: Int = 0, left_out: Int = 0 }

pub fn Account.swell(self) -> Int { @shown + @left_out }

pub fn account(all_events: [Event], place: Place, least: Least) -> Account {
  var sums = Account {}
  for event in all_events {
    if passage(event, place, least) is some(found) {
      sums.event_count += 1
      sums.shown += found.total
    } else {
      sums.left_out += total_at(event, place)
    }
  }

  sums
}

pub data BeachAccount { beach: Size, account: Account }

// The beach with the most swell comes first. Those that tie stay in the order they were listed.
pub fn ranked_accounts(all_events: [Event], beach_count: Size, least: Least) -> List<BeachAccount> {
  List
    .filled_by(beach_count, beach => {
      BeachAccount { beach, account: account(all_events, :beach(beach), least) }
    })
    .sorted_by(row => -row.account.swell())
}
