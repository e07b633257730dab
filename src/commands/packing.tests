// What `pack` and `unpack` print.
import server/scenarios { CommandResult }
import ./running { run_swell }

test "unpack prints every cell" with scenarios {
  stdout = """
    sectors 4
    periods 5.0 10.0 30.0

    grid 1970-01-01T01:00:00Z
    7 0 0 255
    0 0 0 0
    0 1000 12 0

    """
  expect run_swell("unpack sea") == CommandResult { stdout }
}
