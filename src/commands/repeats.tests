// Two grids with the same time.
import server/scenarios
import ../grid { Energy, Layout }
import ./inputs { north_and_south, packed_cells, three_beaches }
import ./running { repeat_at, run_swell }

const point_and_back = "Point: open 320-80\nBack Beach: open 110-220\n"

test "report names the earliest time that two grids share, and prints nothing" with scenarios {
  sea = packed_cells(Layout { sectors: 4, periods: [120] }, [
    ("2027-01-14T03:00:00Z", [(0, 120, 100)]),
    ("2027-01-14T03:00:00Z", [(0, 120, 100)]),
    ("2027-01-14T02:00:00Z", []),
    ("2027-01-14T01:00:00Z", [(180, 120, 120)]),
    ("2027-01-14T02:00:00Z", []),
  ])
  command = each("report sea beaches", "events sea beaches")
  expect run_swell(command, sea, point_and_back) == repeat_at("2027-01-14T02:00:00Z")
}

test "a summary doesn't rank a beach first by a grid that's there twice" with scenarios {
  sea = packed_cells(Layout { sectors: 4, periods: [120] }, [
    ("2027-01-13T10:00:00Z", [(180, 120, 120)]),
    ("2027-01-13T11:00:00Z", [(0, 120, 100)]),
    ("2027-01-13T11:00:00Z", [(0, 120, 100)]),
  ])
  expect run_swell("report --summary sea beaches", sea, point_and_back)
    == repeat_at("2027-01-13T11:00:00Z")
}

test "the earliest time that two grids share is named, and nothing is printed" with scenarios {
  sea = packed_cells(Layout { sectors: 8, periods: [80, 120] }, [
    ("2027-01-08T21:00:00Z", [(180, 120, 300)]),
    ("2027-01-08T18:00:00Z", [(180, 120, 100)]),
    ("2027-01-08T21:00:00Z", [(135, 120, 200)]),
    ("2027-01-08T18:00:00Z", [(180, 120, 100)]),
  ])
  expect run_swell("events sea beaches", sea, three_beaches) == repeat_at("2027-01-08T18:00:00Z")
}

test "calm grids with the same time are refused too" with scenarios {
  calm = ("2106-02-07T06:28:15Z", List<(Int, u16, Energy)>())
  sea = packed_cells(Layout { sectors: 4, periods: [120] }, [calm, calm])
  expect run_swell("events sea beaches", sea, north_and_south) == repeat_at("2106-02-07T06:28:15Z")
}
