// What counts as one swell, as two, or as chop.
import server/scenarios { CommandResult }
import ../grid { Layout }
import ./inputs { north_and_south, packed_cells, packed_grid }
import ./running { run_swell }

test "a beach that faces away from a swell over a flat floor gets none of it" with scenarios {
  sea = packed_grid(
    1_799_366_400,
    [80, 100, 120],
    ["17 17 17 17 17 17 17 17", "17 17 17 304 888 304 17 17", "17 17 17 17 17 17 17 17"],
  )
  stdout = """
    2027-01-08T00:00:00Z  Swell 1  Chop  Total
    Peak direction         180° S
    Peak period            10.0 s
    Offshore                1,496   352  1,848
      North                     0   150    150
      South                 1,496   102  1,598

    All grids  Swell  Share  Swells arriving  Chop
    Offshore   1,496   100%                1   352
      South    1,496   100%                1   102
      North        0     0%                0   150

    The old unpacker agrees on every cell: 24 in 1 grid.

    """
  expect run_swell("report sea beaches", sea, north_and_south) == CommandResult { stdout }
}

test "over a floor of 20 and under a peak of 1,000, 30 is chop and 31 isn't" with scenarios {
  sea = packed_grid(
    1_799_553_600,
    [80, 100, 120],
    ["20 30 20 20 20 20 20 31", "1000 20 20 20 20 20 20 20", "20 20 20 20 20 20 20 20"],
  )
  stdout = """
    2027-01-10T04:00:00Z  Swell 1  Chop  Total
    Peak direction           0° N
    Peak period            10.0 s
    Offshore                1,031   450  1,481
      North                 1,031   150  1,181
      South                     0   180    180

    All grids  Swell  Share  Swells arriving  Chop
    Offshore   1,031   100%                1   450
      North    1,031   100%                1   150
      South        0     0%                0   180

    The old unpacker agrees on every cell: 24 in 1 grid.

    """
  expect run_swell("report sea beaches", sea, north_and_south) == CommandResult { stdout }
}

test "with a zero in the grid and a peak of 1,000, 10 is chop and 11 isn't" with scenarios {
  sea = packed_grid(
    1_799_377_200,
    [80, 100, 120],
    ["0 10 0 0 0 0 0 11", "1000 0 0 0 0 0 0 0", "0 0 0 0 0 0 0 0"],
  )
  stdout = """
    2027-01-08T03:00:00Z  Swell 1  Chop  Total
    Peak direction           0° N
    Peak period            10.0 s
    Offshore                1,011    10  1,021
      North                 1,011    10  1,021
      South                     0     0      0

    All grids  Swell  Share  Swells arriving  Chop
    Offshore   1,011   100%                1    10
      North    1,011   100%                1    10
      South        0     0%                0     0

    The old unpacker agrees on every cell: 24 in 1 grid.

    """
  expect run_swell("report sea beaches", sea, north_and_south) == CommandResult { stdout }
}

test "a mound is a swell from 7.0 s and 2% of the grid's energy" with scenarios {
  sea = packed_cells(Layout { sectors: 8, periods: [69, 70] }, [
    ("2027-01-10T04:00:00Z", [(90, 69, 48), (0, 70, 50), (180, 70, 2)]),
    ("2027-01-10T05:00:00Z", [(90, 69, 49), (0, 70, 50), (180, 70, 2)]),
    ("2027-01-10T06:00:00Z", [(0, 70, 120)]),
  ])
  stdout = """
    2027-01-10T04:00:00Z  Swell 1  Swell 2  Chop  Total
    Peak direction           0° N   180° S
    Peak period             7.0 s    7.0 s
    Offshore                   50        2    48    100
      North                    50        0     0     50
      South                     0        2     0      2
      East                      0        0    48     48

    2027-01-10T05:00:00Z  Swell 1  Chop  Total
    Peak direction           0° N
    Peak period             7.0 s
    Offshore                   50    51    101
      North                    50     0     50
      South                     0     2      2
      East                      0    49     49

    2027-01-10T06:00:00Z  Swell 1  Chop  Total
    Peak direction           0° N
    Peak period             7.0 s
    Offshore                  120     0    120
      North                   120     0    120
      South                     0     0      0
      East                      0     0      0

    All grids  Swell  Share  Swells arriving  Chop
    Offshore     222   100%                4    99
      North      220    99%                3     0
      South        2    <1%                1     2
      East         0     0%                0    97

    The old unpacker agrees on every cell: 48 in 3 grids.

    """
  beach_list = "{north_and_south}East: open 90-90\n"
  expect run_swell("report sea beaches", sea, beach_list) == CommandResult { stdout }
}

test "a pass at three quarters of the lower peak joins two swells, and one under it doesn't"
    with scenarios {
  sea = packed_cells(Layout { sectors: 8, periods: [100] }, [
    ("2027-01-08T17:00:00Z", [(45, 100, 120), (90, 100, 75), (135, 100, 100)]),
    ("2027-01-08T16:00:00Z", [(45, 100, 120), (90, 100, 74), (135, 100, 100)]),
  ])
  stdout = """
    2027-01-08T17:00:00Z  Swell 1  Chop  Total
    Peak direction         45° NE
    Peak period            10.0 s
    Offshore                  295     0    295
      East                    195     0    195
      South                   100     0    100

    2027-01-08T16:00:00Z  Swell 1  Swell 2  Chop  Total
    Peak direction         45° NE  135° SE
    Peak period            10.0 s   10.0 s
    Offshore                  194      100     0    294
      East                    194        0     0    194
      South                     0      100     0    100

    All grids  Swell  Share  Swells arriving  Chop
    Offshore     589   100%                3     0
      East       389    66%                2     0
      South      200    33%                2     0

    The old unpacker agrees on every cell: 16 in 2 grids.

    """
  beach_list = "East: open 45-90\nSouth: open 135-225\n"
  expect run_swell("report sea beaches", sea, beach_list) == CommandResult { stdout }
}
