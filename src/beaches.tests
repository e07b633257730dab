fn arcs(ends: [(Bearing, Bearing)]) -> List<Arc> { ends.map(((from, to)) => Arc { from, to }) }

// The middles of the 30-degree sectors from which the beach gets energy, or none if it's refused.
fn reaching(
  open: [(Bearing, Bearing)],
  blocked: [(Bearing, Bearing)] = [],
  wrap: Wrap? = none,
  tenths: u16 = 120,
) -> List<Int> {
  sea = Grid {
    layout: Layout { sectors: 12, periods: [tenths] },
    time: 0,
    cells: List.filled(12, 5),
  }

  beach = Beach { name: "Test", open: arcs(open), blocked: arcs(blocked), wrap }
  exposure = Exposure.new(beach, sea.layout) catch Unreachable(_) { return [] }
  var bearings = List<Int>()
  for sector, energy in exposure.arriving(sea) {
    if energy > 0 { bearings.push(30 * sector) }
  }

  bearings
}

test "an arc includes its ends, and may cross north" {
  expect reaching([(90, 150)]) == [90, 120, 150]
  expect reaching([(91, 149)]) == [120]
  expect reaching([(320, 40)]) == [0, 30, 330]
}

test "north is both 0 and 360" {
  expect reaching([(330, 360)]) == [0, 330] and reaching([(330, 0)]) == [0, 330]
  expect reaching([(360, 30)]) == [0, 30]
  expect reaching([(0, 360)]).size == 12
}

test "one blocked degree shuts its sector, or both if it's on their edge" {
  expect reaching([(90, 150)], [(134, 134)]) == [90, 150]
  expect reaching([(90, 150)], [(135, 135)]) == [90]
  expect reaching([(320, 40)], [(346, 350)]) == [30, 330]
  expect reaching([(320, 40)], [(355, 20)]) == [330]
}

test "blocking what's open leaves nothing" (open: List<(Bearing, Bearing)>) {
  expect reaching(open, open).is_empty()
}

test "it matches a walk along the blocked arc" (from: Bearing, length: u8) {
  var expected = List.filled_by(12, sector => 30 * sector)
  for degree in from..=from + length {
    expected.retain(middle => [0, 360, 720].all(lap => (middle + lap - degree).abs() > 15))
  }

  expect reaching([(0, 360)], [(from, (from + length) % 360)]) == expected
}

test "a wrap reaches just that far beyond each end, across north too" {
  expect reaching([(90, 150)], wrap: 29) == [90, 120, 150]
  expect reaching([(90, 150)], wrap: 30) == [60, 90, 120, 150, 180]
  expect reaching([(10, 15)], wrap: 40) == [0, 30, 330]
  expect reaching([(345, 350)], wrap: 40) == [0, 30, 330]
  expect reaching([each((0, 0), (360, 360), (360, 0))], wrap: 30) == [0, 30, 330]
}

test "an arc whose wraps meet or overlap is open all round" {
  expect reaching([(0, each(180, 181, 270, 360))], wrap: 90).size == 12
}

test "only waves of 12.0 s or longer wrap" {
  expect reaching([(90, 90)], wrap: 30, tenths: each(1, 119)) == [90]
  expect reaching([(90, 90)], wrap: 30, tenths: each(120, 65_535)) == [60, 90, 120]
}

test "a wrap opens no blocked sector, but reaches past one" {
  expect reaching([(90, 150)], [(170, 170)], wrap: 60) == [30, 60, 90, 120, 150, 210]
  expect reaching([(90, 150)], [(195, 195)], wrap: 60) == [30, 60, 90, 120, 150]
}

test "an end gives no wrap just when its own degree is blocked" {
  expect reaching([(90, 150)], [(90, 150)], wrap: 30) == []
  expect reaching([(90, 150)], [(90, 149)], wrap: 30) == [180]
  expect reaching([(90, 150)], [(91, 150)], wrap: 30) == [60]
  expect reaching([(90, 150)], [(89, 89), (151, 151)], wrap: 30) == [60, 120, 180]
}

test "an end at north is blocked by 0 or 360, whichever way it's written" {
  (end, block) = (each(0, 360), each(0, 360))
  expect reaching([(end, 30)], [(block, block)], wrap: 30) == [30, 60]
  expect reaching([(330, end)], [(block, block)], wrap: 30) == [300, 330]
}
