// Follows each swell from one grid to the next.
import ./grid { Layout, Seconds }
import ./timeline { Sighting, Swell }

const widest_turn = 30  // In degrees.
const widest_period_step: Seconds = 2.0

pub type GapHours = Int where 1 <= it <= 240

// An event's own swells in each grid that has given it one, in order of time.
pub type Event { pub readonly sightings: List<Sighting> }

fn Event.new(time: u32, take swell: Swell) -> Event {
  Event { sightings: [Sighting { time, swells: [swell] }] }
}

fn Event.lead_time(self) -> u32 { @sightings[@sightings.size - 1].time }
fn Event.lead(self) -> read Swell { @sightings[@sightings.size - 1].swells[0] }

fn Event.add(edit self, time: u32, take swell: Swell) {
  if @lead_time() == time {
    @sightings[@sightings.size - 1].swells.push(swell)
  } else {
    @sightings.push(Sighting { time, swells: [swell] })
  }
}

// Returns the events in the order that they begin.
pub fn follow(layout: Layout, timeline: [Sighting], gap: GapHours) -> List<Event> {
  var follower = Follower { layout, gap }
  for sighting in timeline {
    follower.move_on_to(sighting.time)
    for swell in sighting.swells { follower.add(swell) }
  }

  follower.events
}

// `recent` has the indexes of the events whose leads are within the gap, from the lowest up, so
// that a long file's faded events aren't searched.
type Follower {
  layout: Layout,
  gap: GapHours,
  now: u32 = 0,
  events: List<Event> = [],
  recent: List<Size> = [],
}

fn Follower.move_on_to(edit self, time: u32) {
  @now = time
  @recent.retain(at => Int(time) - @events[at].lead_time() <= @gap * 3600)
}

fn Follower.add(edit self, take swell: Swell) {
  if @event_for(swell) is some(at) {
    @events[at].add(@now, swell)
  } else {
    @recent.push(@events.size)
    @events.push(Event.new(@now, swell))
  }
}

// Returns none if the swell begins an event.
fn Follower.event_for(self, swell: Swell) -> Size? {
  near = @recent.filter(at => is_like_direction(@layout, @events[at].lead().peak, swell.peak))
  @strongest(near.filter(at => is_like_period(@layout, @events[at].lead().peak, swell.peak)))
    else @strongest(near.filter(at => @could_be_tail(swell, @events[at])))
}

// Noise often breaks off a swell's short tail.
fn Follower.could_be_tail(self, swell: Swell, event: Event) -> Bool {
  event.lead_time() == @now and @layout.period_of(event.lead().peak) > @layout.period_of(swell.peak)
}

// Of these events, the first whose lead has the most energy.
fn Follower.strongest(self, choices: [Size]) -> Size? {
  choices.max_by(at => @events[at].lead().offshore)
}

fn is_like_direction(layout: Layout, cell: Size, other: Size) -> Bool {
  one_way = (cell % layout.sectors - other % layout.sectors).abs()
  sectors_apart = min(one_way, layout.sectors - one_way)
  sectors_apart <= 1 or layout.bearing(sectors_apart) <= widest_turn
}

fn is_like_period(layout: Layout, cell: Size, other: Size) -> Bool {
  rows_apart = (cell / layout.sectors - other / layout.sectors).abs()
  rows_apart <= 1 or (layout.period_of(cell) - layout.period_of(other)).abs() <= widest_period_step
}
