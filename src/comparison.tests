import ./beach_text
import ./seas { drawn }

// Chop from the east, a swell across north, and a smaller one from the south.
pub fn mixed_sea() -> Grid {
  drawn(["0 0 9 0 0 0 0 0", "0 0 0 0 0 0 0 0", "90 30 0 0 50 10 0 20"])
}

pub fn coast() -> List<Exposure> {
  text = "South: open 90-180\nNorth: open 300-60, blocked 40\nWest: open 270\nHarbour: open 135"
  beach_text.parse(text).map(beach => Exposure.new(beach, mixed_sea().layout))
}

test "each beach gets its own part of each swell" {
  found = conditions(mixed_sea(), coast())
  expect found.offshore == Tally { swells: [140, 60], chop: 9 }
  expect found.beaches[..3] == [
    Arrival { name: "South", energy: Tally { swells: [0, 50], chop: 9 } },
    Arrival { name: "North", energy: Tally { swells: [110, 0], chop: 0 } },
    Arrival { name: "West", energy: Tally { swells: [0, 0], chop: 0 } },
  ]
}
