import ./seas { cell_at }

const hour = 3600

// Sectors of 10°, and rows that are close enough for 2.0 s to be more than one row.
const fine = Layout { sectors: 36, periods: [80, 90, 100, 101, 110, 120, 200] }

// Each swell is its bearing, its period in tenths of a second and its energy. Returns the energies
// of each event's swells.
fn followed(
  grids: [(u32, List<(Int, u16, Int)>)],
  layout: Layout = fine,
  gap: GapHours = 6,
) -> List<List<Int>> {
  timeline = grids.map(((time, swells)) => Sighting {
    time,
    swells: swells.map(((bearing, tenths, offshore)) => {
      Swell { peak: cell_at(layout, bearing, tenths), offshore, beaches: [] }
    }),
  })

  follow(layout, timeline, gap).map(
    event => event.sightings.flat_map(sighting => sighting.swells.map(swell => swell.offshore))
  )
}

fn joins(lead: (Int, u16), next: (Int, u16), layout: Layout = fine) -> Bool {
  followed([(0, [(lead.0, lead.1, 1)]), (hour, [(next.0, next.1, 2)])], layout) == [[1, 2]]
}

test "a swell may turn by 30°, or by one sector, across north too" {
  expect joins((100, 100), (130, 100)) and joins((20, 100), (350, 100))
  expect not joins((100, 100), (140, 100)) and not joins((350, 100), (30, 100))

  coarse = Layout { sectors: 8, periods: [100] }
  expect joins((315, 100), (0, 100), coarse) and joins((0, 100), (315, 100), coarse)
  expect not joins((315, 100), (45, 100), coarse)
}

test "a swell's period may change by 2.0 s, or by one row" {
  expect joins((0, 80), (0, 100)) and joins((0, 100), (0, 80))
  expect not joins((0, 80), (0, 101)) and not joins((0, 101), (0, 80))
  expect joins((0, 120), (0, 200)) and not joins((0, 110), (0, 200))
}

test "the gap runs from the lead, to the second" {
  gap: GapHours = each(1, 6, 240)
  seconds = u32(gap * hour)
  times: List<u32> = [0, seconds, 2 * seconds, 3 * seconds + 1, 4_294_967_295]
  expect followed(times.map(time => (time, [(0, 100, 5)])), gap: gap) == [[5, 5, 5], [5], [5]]
}

test "the lead is an event's first swell in its latest grid, which may be this one" {
  expect followed([(0, [(0, 100, 9), (30, 100, 8), (60, 100, 7)])]) == [[9, 8], [7]]
  expect followed([(0, [(0, 100, 9)]), (hour, [(30, 100, 8), (330, 100, 7), (60, 100, 6)])])
    == [[9, 8, 6], [7]]
}

test "a short tail joins a lead in its own grid, if it can join nothing else" {
  expect followed([(0, [(0, 120, 9), (10, 80, 8)])]) == [[9, 8]]
  expect followed([(0, [(0, 120, 9), (40, 80, 8)])]) == [[9], [8]]
  expect followed([(0, [(0, 80, 9), (10, 120, 8)])]) == [[9], [8]]
  expect followed([(0, [(0, 120, 9)]), (1, [(10, 80, 8)])]) == [[9], [8]]
  expect followed([(0, [(0, 80, 1)]), (hour, [(0, 120, 9), (10, 80, 8)])]) == [[1, 8], [9]]
}

test "a swell takes the strongest lead, and on a tie the lowest number" {
  expect followed([(0, [(0, 100, 8)]), (1, [(60, 100, 9)]), (2, [(30, 100, 1)])]) == [[8], [9, 1]]
  expect followed([(0, [(0, 100, 9)]), (1, [(60, 100, 9)]), (2, [(30, 100, 1)])]) == [[9, 1], [9]]
  expect followed([(0, [(0, 120, 1)]), (1, [(60, 120, 9), (0, 120, 8), (30, 80, 7)])])
    == [[1, 8], [9, 7]]

  // It's the lead's own energy that counts, and not its event's.
  expect followed([(0, [(0, 100, 9), (60, 100, 8), (80, 100, 7)]), (1, [(30, 100, 1)])])
    == [[9, 1], [8, 7]]
}
