import ./events
import ./grid { Layout }
import ./timeline { Swell }

// One event, in grids at the times 0, 1, 2 and so on. Each grid is given as its swells' energies at
// the beaches, which add up to their energy offshore.
fn event_of(grids: [List<List<Int>>]) -> Event {
  timeline = List.filled_by(grids.size, at => Sighting {
    time: u32(at),
    swells: grids[at].map(beaches => Swell { peak: 0, offshore: beaches.sum(), beaches }),
  })

  events.follow(Layout { sectors: 1, periods: [100] }, timeline, 1)[0]
}

fn swelling() -> Event {
  event_of([[[1, 0]], [[5, 0]], [[2, 3]], [[4, 1], [5, 0]], [[9, 2]], [[4, 0]]])
}

test "a passage spans its dips, peaks at the earliest of a tie, and totals every grid" {
  expect passage(swelling(), :beach(0), 5)
    == Passage { first: 1, peak: 3, last: 4, at_peak: 9, total: 30 }
}

test "each place goes by its own energy" {
  expect passage(swelling(), :offshore, 11)
    == Passage { first: 4, peak: 4, last: 4, at_peak: 11, total: 36 }
  expect passage(swelling(), :beach(1), 1)
    == Passage { first: 2, peak: 2, last: 4, at_peak: 3, total: 6 }
  expect passage(swelling(), :beach(1), 4) is none
}

test "beaches are ranked by their peaks in an event, and by their swell over all events" {
  event = event_of([[[3, 4, 0, 4, 2]], [[3, 0, 0, 1, 2]]])
  expect beaches_reached(event, 5, 3).map(row => row.beach) == [1, 3, 0]
  expect ranked_accounts([event], 5, 3).map(row => row.beach) == [0, 3, 1, 4, 2]
}

test "what isn't shown is left out" {
  both: List<Event> = [swelling(), event_of([[[0, 4]]])]
  expect account(both, :beach(1), 3) == Account { event_count: 2, shown: 10 }
  expect account(both, :beach(1), 4) == Account { event_count: 1, shown: 4, left_out: 6 }
  expect account(both, :beach(1), 5) == Account { left_out: 10 }
  expect account([], :offshore, 1) == Account {}
}
