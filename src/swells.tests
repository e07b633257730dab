import random
import ./grid { max_energy }
import ./packed { Reader }
import ./samples { packed_by_old_packer }
import ./seas { Low, drawn, patchy_sea, random_sea, sea_of, turned }

fn tally_of(rows: [Str]) -> Tally {
  sea = drawn(rows)
  divide(sea).tally(sea.cells)
}

test "overlapping swells are separated, with the largest first" {
  expect tally_of(["0 0 0 0 0 0", "0 90 10 60 70 0"]) == Tally { swells: [130, 100], chop: 0 }
}

test "swells that tie are numbered by their first cells" {
  expect divide(drawn(["0 0 0 0 0 0", "0 0 50 0 50 0", "50 0 0 0 0 0"])).peaks == [8, 10, 12]
}

test "swells from one direction are separated by their periods" {
  expect tally_of(["0 0", "0 50", "0 10", "0 80"]) == Tally { swells: [90, 50], chop: 0 }
}

test "a mound that peaks at a short period is chop, but a swell's short tail isn't" {
  expect tally_of(["90 0 10 0", "20 0 50 0"]) == Tally { swells: [60], chop: 110 }
  expect is_swell(7.0, 1, 1) and not is_swell(6.9, 1, 1)
}

test "a mound that peaks equally at a short period and a long one is a swell" {
  expect tally_of(["0 90 80 0 0 0", "0 0 0 90 0 0"]) == Tally { swells: [260], chop: 0 }
  expect tally_of(["0 90 0 0 0 0", "0 0 80 90 0 0"]) == Tally { swells: [260], chop: 0 }
}

test "a mound with under 2% of the energy is chop" {
  expect tally_of(["0 0 0 0", "98 0 2 0"]) == Tally { swells: [98, 2], chop: 0 }
  expect tally_of(["0 0 0 0", "99 0 2 0"]) == Tally { swells: [99], chop: 2 }
}

test "a small swell beside a much larger one is chop, in part or whole" {
  expect tally_of(["0 0 0 0 0 0", "10000 0 90 300 90 0"])
    == Tally { swells: [10_000, 300], chop: 180 }
  expect tally_of(["0 0 0 0 0 0", "10000 0 90 150 90 0"]) == Tally { swells: [10_000], chop: 330 }
}

test "a faint fringe, and a floor under the whole grid, are chop" {
  expect tally_of(["0 0 0 0", "2 200 3 0"]) == Tally { swells: [203], chop: 2 }
  expect tally_of(["5 5 5 5", "5 50 6 5"]) == Tally { swells: [56], chop: 30 }
}

test "the background is 1% of the strongest cell, however strong that is" {
  strongest = each(1_000, 20_099, 65_536, 1_000_000, 16_711_425)
  fringe = strongest / 100
  expect tally_of(["0 0 0 0", "{fringe} {strongest} {fringe + 1} 0"])
    == Tally { swells: [strongest + fringe + 1], chop: fringe }
}

test "the background reaches 1% of the strongest cell above the weakest, and no further" {
  strongest = each(1_000, 1_099, 65_536, max_energy)
  weakest = each(1, 20, strongest / 2)
  fringe = weakest + strongest / 100
  expect tally_of(["{weakest} {weakest} {weakest}", "{fringe} {strongest} {fringe + 1}"])
    == Tally { swells: [strongest + fringe + 1], chop: 3 * weakest + fringe }
}

test "a sea that's all within the margin is chop, even at the greatest energy" {
  weakest = max_energy - each(0, 1, 65_535, max_energy / 100)
  expect tally_of(["{weakest} {weakest}", "{weakest} {max_energy}"])
    == Tally { swells: [], chop: 3 * weakest + max_energy }
}

fn packed_and_unpacked(sea: Grid) -> Grid {
  file = packed_by_old_packer(sea.layout, [sea])
  var reader = Reader.open(file)
  reader.next_grid() else panic("the file has a grid")
}

test "a floor that was flat before packing is all chop afterwards" (seed: u64) {
  var rng = random.new(seed)
  for limit in [300, 600, 2_000, 100_000, max_energy] {
    floor = rng.below(limit)
    var measured = List<Int>()
    for _ in 0..4 {
      // Each row rises to its own height, and so gets its own scale.
      rise = rng.below(limit - floor + 1)
      for _ in 0..8 {
        measured.push(floor + if rng.below(4) == 0 { rng.below(rise + 1) } else { 0 })
      }
    }

    sea = packed_and_unpacked(sea_of(8, measured))
    for cell, owner in divide(sea).owners {
      if measured[cell] == floor and sea.cells[cell] > 0 { expect owner == :chop }
    }
  }
}

test "a calm or featureless sea has no swell" {
  expect tally_of(["0 0", "0 0"]) == Tally { swells: [], chop: 0 }
  expect tally_of(["3 3", "3 3"]) == Tally { swells: [], chop: 12 }
}

test "a swell is one swell from whichever direction it comes" {
  shape = each([10, 50, 90, 50, 10], [10, 90, 90, 90, 10], [10, 90, 80, 85, 10])
  (first, scale) = (each(0..36), each(1, 185_000))
  var cells = List.filled(72, 0)
  for offset, energy in shape { cells[36 + (first + offset) % 36] = scale * energy }
  sea = sea_of(36, cells)
  expect divide(sea).tally(sea.cells) == Tally { swells: [scale * shape.sum()], chop: 0 }
}

test "every cell with energy has an owner, and the totals agree" (cells: [Low; 24]) {
  sea = sea_of(8, cells.map(cell => Int(cell)))
  division = divide(sea)
  for cell, energy in cells { expect (division.owners[cell] is :calm) == (energy == 0) }
  tally = division.tally(sea.cells)
  expect tally.swells.sum() + tally.chop == cells.sum()
  for swell, peak in division.peaks { expect division.owners[peak] == :swell(swell) }
}

test "wherever north is, a sea has the same swells and chop" (seed: u64) {
  var rng = random.new(seed)
  expect_same_when_turned(random_sea(edit rng))
  for _ in 0..10 { expect_same_when_turned(patchy_sea(edit rng)) }
}

fn expect_same_when_turned(sea: Grid) {
  expected = divide(sea).tally(sea.cells)
  for turn in 1..sea.layout.sectors {
    moved = turned(sea, turn)
    expect divide(moved).tally(moved.cells) == expected
  }
}
