// Long waves that wrap into a beach. unreachable.tests has the beaches that a wrap does or
// doesn't save from being refused.
import server/scenarios { CommandResult }
import ../grid { Layout }
import ./inputs { easterly, packed_cells, packed_grid }
import ./running { refusal, run_swell }

test "a wrap includes its last degree, and the row of 12.0 s" with scenarios {
  sea = packed_cells(Layout { sectors: 36, periods: [80, 119, 120] }, [
    (
      "2027-01-08T06:00:00Z",
      [
        (160, 119, 10),
        (170, 119, 50),
        (180, 119, 30),
        (160, 120, 40),
        (170, 120, 100),
        (180, 120, 60),
        (190, 120, 20),
      ],
    ),
  ])
  beach_list = """
    Plain: open 40-160
    Nearly: open 40-160, wrap 19
    Main Beach: open 40-160, wrap 20
    """
  stdout = """
    2027-01-08T06:00:00Z  Swell 1  Chop  Total
    Peak direction         170° S
    Peak period            12.0 s
    Offshore                  310     0    310
      Plain                    50     0     50
      Nearly                  150     0    150
      Main Beach              210     0    210

    All grids     Swell  Share  Swells arriving  Chop
    Offshore        310   100%                1     0
      Main Beach    210    67%                1     0
      Nearly        150    48%                1     0
      Plain          50    16%                1     0

    The old unpacker agrees on every cell: 108 in 1 grid.

    """
  expect run_swell("report sea beaches", sea, beach_list) == CommandResult { stdout }
}

test "each cell wraps by its own period, chop too, and across north" with scenarios {
  sea = packed_cells(Layout { sectors: 36, periods: [100, 125] }, [
    (
      "2027-01-13T13:00:00Z",
      [
        (0, 100, 120),
        (10, 100, 50),
        (100, 100, 1),
        (0, 125, 70),
        (10, 125, 25),
        (100, 125, 1),
        (340, 125, 10),
        (350, 125, 30),
      ],
    ),
  ])
  beach_list = """
    Point: wrap 20, open 10-80
    Corner: open 300-350, wrap 10
    """
  stdout = """
    2027-01-13T13:00:00Z  Swell 1  Chop  Total
    Peak direction           0° N
    Peak period            10.0 s
    Offshore                  305     2    307
      Point                   175     1    176
      Corner                  110     0    110

    All grids  Swell  Share  Swells arriving  Chop
    Offshore     305   100%                1     2
      Point      175    57%                1     1
      Corner     110    36%                1     0

    The old unpacker agrees on every cell: 72 in 1 grid.

    """
  expect run_swell("report sea beaches", sea, beach_list) == CommandResult { stdout }
}

test "a cell counts once, however many arcs wrap to it" with scenarios {
  sea = packed_grid(1_799_388_000, [120], ["5 20 100 40 10 4 3 2"])
  beach_list = """
    Two Gaps: open 30-60, wrap 30, open 120-150
    Island: open 45-270, wrap 90
    Slot: open 90, wrap 45
    """
  stdout = """
    All grids   Swell  Share  Swells arriving  Chop
    Offshore      179   100%                1     5
      Island      179   100%                1     5
      Two Gaps    175    97%                1     0
      Slot        160    89%                1     0

    The old unpacker agrees on every cell: 8 in 1 grid.

    """
  expect run_swell("report --summary sea beaches", sea, beach_list) == CommandResult { stdout }
}

test "wrapped energy counts in a beach's times and totals for an event" with scenarios {
  sea = packed_cells(Layout { sectors: 36, periods: [100, 120] }, [
    ("2027-01-09T12:00:00Z", [(170, 120, 30), (180, 120, 80)]),
    ("2027-01-09T13:00:00Z", [(170, 100, 60), (160, 120, 40), (170, 120, 120)]),
    ("2027-01-09T14:00:00Z", [(160, 100, 70), (170, 100, 50), (170, 120, 20)]),
  ])
  beach_list = """
    Plain: open 40-160
    Main Beach: open 40-160, wrap 20
    """
  stdout = """
    Event 1: 170° S, 12.0 s                 First                  Peak                  Last  At peak  Total
    Offshore                 2027-01-09T12:00:00Z  2027-01-09T13:00:00Z  2027-01-09T14:00:00Z      220    470
      Main Beach             2027-01-09T12:00:00Z  2027-01-09T13:00:00Z  2027-01-09T14:00:00Z      160    360
      Plain                  2027-01-09T14:00:00Z  2027-01-09T14:00:00Z  2027-01-09T14:00:00Z       70    110

    All events    Events  Shown  Left out  Swell
    Offshore           1    470         0    470
      Main Beach       1    360         0    360
      Plain            1    110         0    110

    The old unpacker agrees on every cell: 216 in 3 grids.

    """
  expect run_swell("events --least 50 sea beaches", sea, beach_list) == CommandResult { stdout }
}

test "long waves don't wrap from a blocked end, but do from any other" with scenarios {
  sea = packed_cells(Layout { sectors: 36, periods: [120] }, [
    (
      "2027-01-10T07:00:00Z",
      [(190, 120, 100), (200, 120, 80), (330, 120, 20), (340, 120, 30), (350, 120, 40)],
    ),
  ])
  beach_list = """
    Headland: open 0-180, blocked 130-180, wrap 20
    Island: open 0-180, blocked 130-179, wrap 20
    Reef: open 0-180, blocked 190, wrap 20
    Jetty: open 0-180, blocked 360, wrap 20
    Two Arcs: open 0-180, open 220-260, blocked 130-180, wrap 20
    """
  stdout = """
    2027-01-10T07:00:00Z  Swell 1  Swell 2  Chop  Total
    Peak direction         190° S   350° N
    Peak period            12.0 s   12.0 s
    Offshore                  180       90     0    270
      Headland                  0       70     0     70
      Island                  180       70     0    250
      Reef                     80       70     0    150
      Jetty                   180        0     0    180
      Two Arcs                 80       70     0    150

    All grids   Swell  Share  Swells arriving  Chop
    Offshore      270   100%                2     0
      Island      250    92%                2     0
      Jetty       180    66%                1     0
      Reef        150    55%                2     0
      Two Arcs    150    55%                2     0
      Headland     70    25%                1     0

    The old unpacker agrees on every cell: 36 in 1 grid.

    """
  expect run_swell("report sea beaches", sea, beach_list) == CommandResult { stdout }
}

test "a narrow arc's clear end doesn't wrap back past its blocked one" with scenarios {
  sea = packed_grid(1_799_427_600, [120], ["{"0 ".repeat(7)}20 30 40 50 60 70 80{" 0".repeat(22)}"])
  stdout = """
    Event 1: 130° SE, 12.0 s                 First                  Peak                  Last  At peak  Total
    Offshore                  2027-01-08T17:00:00Z  2027-01-08T17:00:00Z  2027-01-08T17:00:00Z      350    350
      Nook                    2027-01-08T17:00:00Z  2027-01-08T17:00:00Z  2027-01-08T17:00:00Z      140    140

    All events  Events  Shown  Left out  Swell
    Offshore         1    350         0    350
      Nook           1    140         0    140

    The old unpacker agrees on every cell: 36 in 1 grid.

    """
  expect run_swell("events sea beaches", sea, "Nook: open 100-110, blocked 110, wrap 30\n")
    == CommandResult { stdout }
}

test "a wrong wrap, or a second one, is reported with its line" with scenarios {
  (beach_list, message) = each(
    (
      "Point: open 320-80\nMain Beach: open 40-160, wrap 91\n",
      "expected 'wrap' and whole degrees from 1 to 90",
    ),
    (
      "Point: open 320-80, wrap 10\nMain Beach: wrap 20, open 40-160, wrap 20\n",
      "a beach can have only one wrap",
    ),
  )
  command = each("report sea beaches", "events sea beaches")
  expect run_swell(command, easterly(), beach_list) == refusal("beaches: line 2: {message}")
}
