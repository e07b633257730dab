// Chop that touches no swell never changes how a tie is settled.
import server/scenarios { CommandResult }
import ../grid { Energy, Layout }
import ./inputs { packed_cells, packed_grid }
import ./running { plain_lines, run_swell }

test "distant chop doesn't change whether a valley floor is a beach's swell" with scenarios {
  at_east = ["0 0 0 0 0 0 0 0", "0 0 0 1 0 0 0 0"].map(shortest => {
    rows = [shortest, "0 0 0 0 0 0 0 0", "200 0 0 0 0 0 0 0", "0 60 60 60 200 0 0 0"]
    sea = packed_grid(1_799_128_800, [40, 50, 60, 80], rows)
    plain_lines(run_swell("report --summary sea beaches", sea, "East: open 80-100").stdout)[2]
  })

  expect at_east[0] == "East 0 0% 0 60" or at_east[0] == "East 60 18% 1 0"
  expect at_east[1] == at_east[0]
}

test "distant chop doesn't split an unchanged swell into two events" with scenarios {
  swell: List<(Int, u16, Energy)> = [(0, 120, 180), (30, 120, 180), (60, 120, 200), (330, 120, 200)]
  sea = packed_cells(Layout { sectors: 12, periods: [40, 80, 120] }, [
    ("2027-01-05T06:00:00Z", swell),
    ("2027-01-05T07:00:00Z", swell + [(30, 40, 1)]),
  ])
  expect plain_lines(run_swell("events sea beaches", sea).stdout).has("Offshore 1 1520 0 1520")
}

test "a swell whose top becomes a tie stays one event when chop appears" with scenarios {
  tied: List<(Int, u16, Energy)> = [
    (0, 120, 80),
    (15, 120, 80),
    (30, 120, 100),
    (330, 120, 100),
    (345, 120, 90),
  ]
  sea = packed_cells(Layout { sectors: 24, periods: [40, 80, 120] }, [
    (
      "2027-01-24T20:00:00Z",
      [(0, 120, 120), (15, 120, 110), (30, 120, 80), (330, 120, 90), (345, 120, 100)],
    ),
    ("2027-01-24T21:00:00Z", tied),
    ("2027-01-24T22:00:00Z", tied + [(15, 40, 9)]),
  ])
  stdout = """
    Event 1: 0° N, 12.0 s                 First                  Peak                  Last  At peak  Total
    Offshore               2027-01-24T20:00:00Z  2027-01-24T20:00:00Z  2027-01-24T22:00:00Z      500  1,400
      Point                2027-01-24T20:00:00Z  2027-01-24T20:00:00Z  2027-01-24T22:00:00Z      500  1,400

    All events  Events  Shown  Left out  Swell
    Offshore         1  1,400         0  1,400
      Point          1  1,400         0  1,400

    The old unpacker agrees on every cell: 216 in 3 grids.

    """
  expect run_swell("events sea beaches", sea, "Point: open 320-80\n") == CommandResult { stdout }
}
