// Beaches that no sector reaches, with or without a wrap.
import server/scenarios { CommandResult }
import ../grid { Layout }
import ../samples { packed_by_old_packer }
import ./inputs { easterly, packed_cells }
import ./running { run_swell, unreached }

test "the first beach that no sector reaches is named, and nothing is printed" with scenarios {
  (beach_list, name) = each(
    ("Harbour: blocked 180-360\n", "Harbour"),
    ("Main: open 40-160\nKeyhole: open 91-99\nHarbour: blocked 180-360\n", "Keyhole"),
    ("Gully: open 85-94, blocked 95-120\n", "Gully"),
    ("Main: open 40-160\nCafé Cove: open 0-360, blocked 0-360\n", `"Café Cove"`),
  )
  command = each("report sea beaches", "report --summary sea beaches")
  expect run_swell(command, easterly(), beach_list) == unreached(name)
}

test "the file's own sectors decide whether a beach is refused, even with no grids" with scenarios {
  coarse = packed_by_old_packer(Layout { sectors: 36, periods: [120] }, [])
  fine = packed_by_old_packer(Layout { sectors: 72, periods: [120] }, [])
  expect run_swell("report sea beaches", coarse, "Keyhole: open 91-99") == unreached("Keyhole")
  expect run_swell("report sea beaches", fine, "Keyhole: open 91-99").exit_code == 0
}

const keyhole = "Keyhole: open 91-99, wrap 1\n"

test "a beach that only wrapping waves reach is accepted with a row of 12.0 s" with scenarios {
  sea = packed_cells(Layout { sectors: 36, periods: [100, 120] }, [
    ("2027-01-08T23:00:00Z", [(90, 100, 60), (90, 120, 100), (100, 120, 40), (110, 120, 10)]),
  ])
  stdout = """
    All grids  Swell  Share  Swells arriving  Chop
    Offshore     210   100%                1     0
      Keyhole    140    66%                1     0

    The old unpacker agrees on every cell: 72 in 1 grid.

    """
  expect run_swell("report --summary sea beaches", sea, keyhole) == CommandResult { stdout }
}

test "a beach that only wrapping waves reach is refused if every row is shorter" with scenarios {
  sea = packed_cells(Layout { sectors: 36, periods: [100, 119] }, [
    ("2027-01-08T22:00:00Z", [(90, 100, 60), (90, 119, 100)]),
  ])
  command = each("report sea beaches", "events sea beaches")
  expect run_swell(command, sea, keyhole) == unreached("Keyhole")
}

test "a beach with a wrap is refused if it has no open arc, or all is blocked" with scenarios {
  clauses = each("wrap 90", "blocked 180-200, wrap 90", "open 91-99, wrap 1, blocked 95")
  command = each("report sea beaches", "events sea beaches")
  expect run_swell(command, easterly(), "Harbour: {clauses}") == unreached("Harbour")
}

test "a beach whose open arc is blocked from end to end is refused, even with a wrap"
    with scenarios {
  beach_list = "Main Beach: open 40-160\nCove: open 100-120, blocked 100-120, wrap 30\n"
  command = each("report sea beaches", "events sea beaches")
  expect run_swell(command, easterly(), beach_list) == unreached("Cove")
}
