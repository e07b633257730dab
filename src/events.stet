// Follows each swell from one grid to the next.
import ./grid { Layout, Seconds }
import ./timeline { Place, Sighting, Swell, energy_in, is_in_time_order }

const widest_turn = 30  // In degrees.
const widest_period_step: Seconds = 2.0

pub type GapHours = Int where 1 <= it <= 240

// An event's own swells in each grid that has given it one, in order of time.
pub type Event { pub readonly sightings: List<Sighting> }
  claim @sightings.size > 0 and is_in_time_order(@sightings)
  claim every sighting in @sightings { sighting.swells.size > 0 }

// How many times this swell is there, in the grid with this time.
pub spec fn occurrences(sightings: [Sighting], time: u32, swell: Swell) -> Int {
  sightings.sum(sighting => if sighting.time == time { sighting.swells.count_of(swell) } else { 0 })
}

pub spec fn energy_of_all(events: [Event], place: Place) -> Int {
  events.sum(event => energy_in(event.sightings, place))
}

spec fn occurrences_in_all(events: [Event], time: u32, swell: Swell) -> Int {
  events.sum(event => occurrences(event.sightings, time, swell))
}

fn Event.new(time: u32, take swell: Swell) -> Event {
  Event { sightings: [Sighting { time, swells: [swell] }] }
}

fn Event.lead_time(self) -> u32 { @sightings[@sightings.size - 1].time }
fn Event.lead(self) -> read Swell { @sightings[@sightings.size - 1].swells[0] }

fn Event.add(edit self, time: u32, take swell: Swell) {
  proved require time >= @lead_time()
  claim @lead_time() == time
  claim @lead() == if (old self).lead_time() == time { (old self).lead() } else { old swell }
  claim every place: Place {
    energy_in(@sightings, place) == energy_in(old @sightings, place) + (old swell).energy(place)
  }

  claim every then: u32, other: Swell {
    occurrences(@sightings, then, other)
      == occurrences(old @sightings, then, other)
        + if then == time and other == old swell { 1 } else { 0 }
  }

  if @lead_time() == time {
    @sightings[@sightings.size - 1].swells.push(swell)
  } else {
    @sightings.push(Sighting { time, swells: [swell] })
  }
}

// Returns the events in the order that they begin.
pub fn follow(layout: Layout, timeline: [Sighting], gap: GapHours) -> List<Event> {
  proved require is_in_time_order(timeline)

  // Every swell is in exactly one event, at its own time, and no event has any other.
  claim every time: u32, swell: Swell {
    occurrences_in_all(result, time, swell) == occurrences(timeline, time, swell)
  }

  claim every place: Place { energy_of_all(result, place) == energy_in(timeline, place) }

  var follower = Follower { layout, gap }
  for sighting in timeline { follower.add_grid(sighting) }

  follower.events
}

// `recent` has the indexes of the events whose leads are within the gap, from the lowest up, so
// that a long file's faded events aren't searched.
type Follower {
  layout: Layout,
  gap: GapHours,
  now: u32 = 0,
  events: List<Event> = [],
  recent: List<Size> = [],
}
  claim every event in @events { event.lead_time() <= @now }
  claim every at in @recent { at < @events.size }
  claim every later in 0..@recent.size {
    every earlier in 0..later { @recent[earlier] < @recent[later] }
  }
  claim every at, event in @events { @recent.has(at) == (@now - event.lead_time() <= 3600 * @gap) }

// README.md's rules, written out again so that a slip in the code's can't move the claims' too.
// They look at every event, and not just the recent ones.
spec fn Follower.is_near(self, event: Event, swell: Swell) -> Bool {
  sectors = @layout.sectors
  one_way = (event.lead().peak % sectors - swell.peak % sectors).abs()
  steps = min(one_way, sectors - one_way)
  @now - event.lead_time() <= 3600 * @gap and (steps * (360 / sectors) <= 30 or steps == 1)
}

spec fn Follower.tenths_of(self, swell: Swell) -> Int {
  @layout.periods.get(swell.peak / @layout.sectors) else 0
}

spec fn Follower.continues(self, event: Event, swell: Swell) -> Bool {
  rows = (event.lead().peak / @layout.sectors - swell.peak / @layout.sectors).abs()
  @is_near(event, swell)
    and ((@tenths_of(event.lead()) - @tenths_of(swell)).abs() <= 20 or rows == 1)
}

spec fn Follower.may_join(self, event: Event, swell: Swell) -> Bool {
  if any other in @events { @continues(other, swell) } { return @continues(event, swell) }
  @is_near(event, swell)
    and event.lead_time() == @now
    and @tenths_of(event.lead()) > @tenths_of(swell)
}

spec fn Follower.outranks(self, chosen: Int, other: Int) -> Bool {
  (energy, other_energy) = (@events[chosen].lead().offshore, @events[other].lead().offshore)
  energy > other_energy or (energy == other_energy and chosen <= other)
}

fn Follower.add_grid(edit self, sighting: Sighting) {
  proved require sighting.time >= @now
  claim @now == sighting.time
  claim every place: Place {
    energy_of_all(@events, place) == energy_of_all(old @events, place) + sighting.energy(place)
  }

  claim every time: u32, swell: Swell {
    occurrences_in_all(@events, time, swell)
      == occurrences_in_all(old @events, time, swell) + occurrences([sighting], time, swell)
  }

  @now = sighting.time
  @recent.retain(at => Int(sighting.time) - @events[at].lead_time() <= @gap * 3600)
  for at, swell in sighting.swells {
    invariant every place: Place {
      energy_of_all(@events, place)
        == energy_of_all(old @events, place)
          + sighting.swells[..at].sum(added => added.energy(place))
    }

    invariant every time: u32, other: Swell {
      occurrences_in_all(@events, time, other)
        == occurrences_in_all(old @events, time, other)
          + if time == @now { sighting.swells[..at].count_of(other) } else { 0 }
    }

    @add(swell)
  }
}

fn Follower.add(edit self, take swell: Swell) {
  // The swell goes to the event that the rules choose, or else to a new one with the next number.
  spec chosen = (old self).event_for(old swell) else (old @events).size
  claim @events.size == max((old @events).size, chosen + 1)
  claim @events[chosen].sightings.last() is some(latest)
    and latest.time == @now
    and latest.swells.last() == old swell
  claim every at, event in old @events {
    if at != chosen { @events[at] == event }
  }

  claim every place: Place {
    energy_of_all(@events, place) == energy_of_all(old @events, place) + (old swell).energy(place)
  }

  claim every time: u32, other: Swell {
    occurrences_in_all(@events, time, other)
      == occurrences_in_all(old @events, time, other)
        + if time == @now and other == old swell { 1 } else { 0 }
  }

  if @event_for(swell) is some(at) {
    @events[at].add(@now, swell)
  } else {
    @recent.push(@events.size)
    @events.push(Event.new(@now, swell))
  }
}

// Returns none if the swell begins an event.
fn Follower.event_for(self, swell: Swell) -> Size? {
  claim if result is some(chosen) { chosen < @events.size and @may_join(@events[chosen], swell) }
  claim every at, event in @events {
    if @may_join(event, swell) { result is some(chosen) and @outranks(chosen, at) }
  }

  near = @recent.filter(at => is_like_direction(@layout, @events[at].lead().peak, swell.peak))
  @strongest(near.filter(at => is_like_period(@layout, @events[at].lead().peak, swell.peak)))
    else @strongest(near.filter(at => @could_be_tail(swell, @events[at])))
}

// Noise often breaks off a swell's short tail.
fn Follower.could_be_tail(self, swell: Swell, event: Event) -> Bool {
  event.lead_time() == @now and @layout.period_of(event.lead().peak) > @layout.period_of(swell.peak)
}

// Of these events, the first whose lead has the most energy.
fn Follower.strongest(self, choices: [Size]) -> Size? {
  choices.max_by(at => @events[at].lead().offshore)
}

fn is_like_direction(layout: Layout, cell: Size, other: Size) -> Bool {
  one_way = (cell % layout.sectors - other % layout.sectors).abs()
  sectors_apart = min(one_way, layout.sectors - one_way)
  sectors_apart <= 1 or layout.bearing(sectors_apart) <= widest_turn
}

fn is_like_period(layout: Layout, cell: Size, other: Size) -> Bool {
  rows_apart = (cell / layout.sectors - other / layout.sectors).abs()
  rows_apart <= 1 or (layout.period_of(cell) - layout.period_of(other)).abs() <= widest_period_step
}
