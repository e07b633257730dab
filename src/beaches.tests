import ./seas { sea_of }

fn arcs(ends: [(Bearing, Bearing)]) -> List<Arc> { ends.map(((from, to)) => Arc { from, to }) }

// The middles of the 30-degree sectors from which the beach gets energy, or none if it's refused.
fn reaching(open: [(Bearing, Bearing)], blocked: [(Bearing, Bearing)] = []) -> List<Int> {
  sea = sea_of(12, List.filled(12, 5))
  beach = Beach { name: "Test", open: arcs(open), blocked: arcs(blocked) }
  exposure = Exposure.new(beach, sea.layout) catch Unreachable(_) { return [] }
  var bearings = List<Int>()
  for sector, energy in exposure.arriving(sea) {
    if energy > 0 { bearings.push(30 * sector) }
  }

  bearings
}

test "an arc includes its ends, and may cross north" {
  expect reaching([(90, 150)]) == [90, 120, 150]
  expect reaching([(91, 149)]) == [120]
  expect reaching([(320, 40)]) == [0, 30, 330]
}

test "north is both 0 and 360" {
  expect reaching([(330, 360)]) == [0, 330] and reaching([(330, 0)]) == [0, 330]
  expect reaching([(360, 30)]) == [0, 30]
  expect reaching([(0, 360)]).size == 12
}

test "one blocked degree shuts its sector, or both if it's on their edge" {
  expect reaching([(90, 150)], [(134, 134)]) == [90, 150]
  expect reaching([(90, 150)], [(135, 135)]) == [90]
  expect reaching([(320, 40)], [(346, 350)]) == [30, 330]
  expect reaching([(320, 40)], [(355, 20)]) == [330]
}

test "blocking what's open leaves nothing" (open: List<(Bearing, Bearing)>) {
  expect reaching(open, open).is_empty()
}

test "it matches a walk along the blocked arc" (from: Bearing, length: u8) {
  var expected = List.filled_by(12, sector => 30 * sector)
  for degree in from..=from + length {
    expected.retain(middle => [0, 360, 720].all(lap => (middle + lap - degree).abs() > 15))
  }

  expect reaching([(0, 360)], [(from, (from + length) % 360)]) == expected
}
