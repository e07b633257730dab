// What counts as swell, and what as chop.
import server/scenarios { CommandResult }
import ./inputs { north_and_south, packed_grid }
import ./running { run_swell }

test "a beach that faces away from a swell over a flat floor gets none of it" with scenarios {
  sea = packed_grid(
    1_799_366_400,
    [80, 100, 120],
    ["17 17 17 17 17 17 17 17", "17 17 17 304 888 304 17 17", "17 17 17 17 17 17 17 17"],
  )
  stdout = """
    2027-01-08T00:00:00Z  Swell 1  Chop  Total
    Peak direction         180° S
    Peak period            10.0 s
    Offshore                1,496   352  1,848
      North                     0   150    150
      South                 1,496   102  1,598

    All grids  Swell  Share  Swells arriving  Chop
    Offshore   1,496   100%                1   352
      South    1,496   100%                1   102
      North        0     0%                0   150

    The old unpacker agrees on every cell: 24 in 1 grid.

    """
  expect run_swell("report sea beaches", sea, north_and_south) == CommandResult { stdout }
}

test "over a floor of 20 and under a peak of 1,000, 30 is chop and 31 isn't" with scenarios {
  sea = packed_grid(
    1_799_553_600,
    [80, 100, 120],
    ["20 30 20 20 20 20 20 31", "1000 20 20 20 20 20 20 20", "20 20 20 20 20 20 20 20"],
  )
  stdout = """
    2027-01-10T04:00:00Z  Swell 1  Chop  Total
    Peak direction           0° N
    Peak period            10.0 s
    Offshore                1,031   450  1,481
      North                 1,031   150  1,181
      South                     0   180    180

    All grids  Swell  Share  Swells arriving  Chop
    Offshore   1,031   100%                1   450
      North    1,031   100%                1   150
      South        0     0%                0   180

    The old unpacker agrees on every cell: 24 in 1 grid.

    """
  expect run_swell("report sea beaches", sea, north_and_south) == CommandResult { stdout }
}

test "with a zero in the grid and a peak of 1,000, 10 is chop and 11 isn't" with scenarios {
  sea = packed_grid(
    1_799_377_200,
    [80, 100, 120],
    ["0 10 0 0 0 0 0 11", "1000 0 0 0 0 0 0 0", "0 0 0 0 0 0 0 0"],
  )
  stdout = """
    2027-01-08T03:00:00Z  Swell 1  Chop  Total
    Peak direction           0° N
    Peak period            10.0 s
    Offshore                1,011    10  1,021
      North                 1,011    10  1,021
      South                     0     0      0

    All grids  Swell  Share  Swells arriving  Chop
    Offshore   1,011   100%                1    10
      North    1,011   100%                1    10
      South        0     0%                0     0

    The old unpacker agrees on every cell: 24 in 1 grid.

    """
  expect run_swell("report sea beaches", sea, north_and_south) == CommandResult { stdout }
}
