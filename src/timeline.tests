import ./beach_text
import ./beaches { Exposure }
import ./comparison
import ./seas { drawn }

test "a sighting has each swell's peak and energies, and no chop" {
  sea = drawn(["0 0 9 0 0 0 0 0", "0 0 0 0 0 0 0 0", "90 30 0 0 50 10 0 20"])
  listed = beach_text.parse("South: open 90-180\nNorth: open 300-180, blocked 40")
  coast = listed.map(beach => Exposure.new(beach, sea.layout))
  sighting = Sighting.new(7, comparison.conditions(sea, coast))
  expect sighting.swells == [
    Swell { peak: 16, offshore: 140, beaches: [0, 110] },
    Swell { peak: 20, offshore: 60, beaches: [50, 50] },
  ]

  expect sighting.energy_at(:offshore) == 200
  expect sighting.energy_at(:beach(0)) == 50
  expect sighting.energy_at(:beach(1)) == 160
}

fn calm_at(times: [u32]) -> List<Sighting> { times.map(time => Sighting { time, swells: [] }) }

expect in_time_order([]) == []
expect in_time_order(calm_at([4_294_967_295, 0, 1])) == calm_at([0, 1, 4_294_967_295])
