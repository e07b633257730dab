// What `pack` and `unpack` print.
import server/scenarios { CommandResult }
import ../samples { sealed }
import ./running { refusal, run_swell }

test "unpack prints every cell" with scenarios {
  stdout = """
    sectors 4
    periods 5.0 10.0 30.0

    grid 1970-01-01T01:00:00Z
    7 0 0 255
    0 0 0 0
    0 1000 12 0

    """
  expect run_swell("unpack sea") == CommandResult { stdout }
}

const three_grids: List<u8> = concat([
  "SWG1",
  [
    4, 0, 2, 50, 0, 125, 0,  // Four sectors, and rows for 5 and 12.5 seconds.
    0x70, 0x6a, 0x41, 0x6b, 1, 0, 7, 0, 2, 90, 8, 0, 0, 1, 125, 2, 0, 1,
    0x60, 0x5c, 0x41, 0x6b, 0, 0, 1, 0, 0, 3, 5,
    0x60, 0x5c, 0x41, 0x6b, 0, 0, 0, 0,
    0x50, 0x1f, 0x66, 0x7e,  // The checksum.
  ],
])

test "unpack keeps the file's order, even if its times go back or repeat" with scenarios {
  stdout = """
    sectors 4
    periods 5.0 12.5

    grid 2027-01-08T23:00:00Z
    7 0 0 90
    0 1000 16 0

    grid 2027-01-08T22:00:00Z
    0 0 0 0
    0 0 0 5

    grid 2027-01-08T22:00:00Z
    0 0 0 0
    0 0 0 0

    """
  expect run_swell("unpack sea", three_grids) == CommandResult { stdout }
}

test "unpack prints nothing if one cell has been changed" with scenarios {
  var changed = copy three_grids
  changed[17] = 8
  expect run_swell("unpack sea", changed)
    == refusal("sea: its checksum is wrong, so it's damaged or cut short")
}

test "pack stores a local time as UTC" with scenarios {
  text = "sectors 4\nperiods 8 12.5\ngrid 2027-01-09T05:00:00+11:00\n0 0 0 0\n127 0 0 3\n"
  outcome = run_swell("pack sea", text)
  expect outcome.exit_code == 0 and outcome.stderr == ""
  expect outcome.stdout.bytes == sealed([
    4, 0, 2, 80, 0, 125, 0,
    0x20, 0x24, 0x41, 0x6b,  // 2027-01-08T18:00:00Z
    0, 0,
    1, 0, 127, 0, 2, 3,
  ])
}
