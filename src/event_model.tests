// A slow, plain `events`, written from its rules in words. It keeps one list of all the swells,
// each marked with its event's number, and searches the whole list for every answer.
import ./grid { Grid, Layout }
import ./model { ListedBeach, direction_text, offshore, period_text, time_text }
import ./swells

// The grids are in order of time.
pub data Season {
  layout: Layout,
  grids: List<Grid>,
  beaches: List<ListedBeach>,
  least: Int,
  gap: Int,
}

// `energies` has the swell's energy at each place, with Offshore first.
data Seen { event: Int, time: Int, row: Int, bearing: Int, energies: List<Int> }

fn Season.followed(self) -> List<Seen> {
  var seen = List<Seen>()
  for sea in @grids {
    energies = ([offshore] + @beaches).map(beach => beach.energies(sea))
    for number, peak in swells.divide(sea).peaks {
      swell = Seen {
        event: 0,
        time: sea.time,
        row: peak / @layout.sectors,
        bearing: peak % @layout.sectors * 360 / @layout.sectors,
        energies: energies.map(at_place => at_place[number]),
      }

      event = @event_for(swell, seen)
      seen.push(Seen { ..swell, event })
    }
  }

  seen
}

fn event_count(seen: [Seen]) -> Int { seen.map(swell => swell.event).max() else 0 }

fn Season.event_for(self, swell: Seen, seen: [Seen]) -> Int {
  leads = List.filled_by(event_count(seen), at => {
    own = seen.filter(other => other.event == at + 1)
    own.filter(other => other.time == own[own.size - 1].time)[0]
  })

  near = leads.filter(lead => {
    turn =
      min((lead.bearing - swell.bearing + 360) % 360, (swell.bearing - lead.bearing + 360) % 360)
    swell.time - lead.time <= @gap * 3600 and (turn <= 30 or turn == 360 / @layout.sectors)
  })

  var choices = near.filter(lead => {
    step = Int(@layout.periods[lead.row]) - @layout.periods[swell.row]
    -20 <= step <= 20 or lead.row == swell.row + 1 or lead.row == swell.row - 1
  })

  if choices.is_empty() {
    choices = near.filter(lead => lead.time == swell.time and lead.row > swell.row)
  }

  ranked = choices.sorted_by(lead => (-lead.energies[0], lead.event))
  if ranked.is_empty() { leads.size + 1 } else { ranked[0].event }
}

data Row { place: Int, first: Int, peak: Int, last: Int, at_peak: Int, total: Int }

// `own` is one event's swells.
fn Season.row(self, own: [Seen], place: Int) -> Row? {
  by_grid = @grids.map(sea => {
    (Int(sea.time), own.filter(swell => swell.time == sea.time).sum(swell => swell.energies[place]))
  })

  enough = by_grid.filter(((_, energy)) => energy >= @least)
  if enough.is_empty() { return none }
  (peak, at_peak) = by_grid.sorted_by(((time, energy)) => (-energy, time))[0]
  total = own.sum(swell => swell.energies[place])
  Row { place, first: enough[0].0, peak, last: enough[enough.size - 1].0, at_peak, total }
}

// The lines that are printed, with no blank ones, no commas and one space between words.
pub fn Season.events(self) -> List<Text> {
  seen = @followed()
  names = ([offshore] + @beaches).map(beach => beach.name)
  places = List.filled_by(names.size, place => place)
  var lines = List<Text>(), shown = List<Row>()
  for number in 1..=event_count(seen) {
    own = seen.filter(swell => swell.event == number)
    top = @row(own, 0) else continue
    first = own.filter(swell => swell.time == top.peak)[0]
    about = "{direction_text(first.bearing)} {period_text(@layout.periods[first.row])}"
    lines.push("Event {number}: {about} First Peak Last At peak Total")
    beaches = places[1..].filter_map(place => @row(own, place))
    for row in [top] + beaches.sorted_by(beach => (-beach.at_peak, beach.place)) {
      times = [row.first, row.peak, row.last].map(time_text).join(" ")
      lines.push("{names[row.place]} {times} {row.at_peak} {row.total}")
      shown.push(row)
    }
  }

  lines.push("All events Events Shown Left out Swell")
  wholes = places.map(place => seen.sum(swell => swell.energies[place]))
  for place in [0] + places[1..].sorted_by(beach => (-wholes[beach], beach)) {
    totals = shown.filter(row => row.place == place).map(row => row.total)
    whole = wholes[place]
    lines.push("{names[place]} {totals.size} {totals.sum()} {whole - totals.sum()} {whole}")
  }

  lines + [model.last_line(@grids)]
}
