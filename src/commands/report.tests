// What `report` prints.
import random
import server/scenarios { CommandResult }
import ../grid { Layout }
import ../model { listing, time_text }
import ../random_input { random_survey }
import ../report_model { Survey }
import ../samples { packed_exactly, sealed }
import ./inputs { easterly, north_and_south, packed_cells }
import ./running { plain_lines, repeat_at, run_swell, unreached }

const summary = """
  All grids  Swell  Share  Swells arriving  Chop
  Offshore   1,012   100%                1   262
    East     1,000    98%                1     7
    West        12     1%                1   262

  The old unpacker agrees on every cell: 12 in 1 grid.

  """

test "report prints each grid, and then the beaches in order" with scenarios {
  stdout = """
    1970-01-01T01:00:00Z  Swell 1  Chop  Total
    Peak direction          90° E
    Peak period            30.0 s
    Offshore                1,012   262  1,274
      West                     12   262    274
      East                  1,000     7  1,007

    {summary}
    """
  expect run_swell("report sea beaches") == CommandResult { stdout }
  expect run_swell("report --summary sea beaches") == CommandResult { stdout: summary }
}

test "a grid with only chop has no peak's rows, and no shares" with scenarios {
  sea = packed_cells(Layout { sectors: 4, periods: [50, 120] }, [
    ("2027-01-08T19:00:00Z", [(180, 50, 40)]),
  ])
  stdout = """
    2027-01-08T19:00:00Z  Chop  Total
    Offshore                40     40
      North                  0      0
      South                 40     40

    All grids  Swell  Share  Swells arriving  Chop
    Offshore       0      -                0    40
      North        0      -                0     0
      South        0      -                0    40

    The old unpacker agrees on every cell: 8 in 1 grid.

    """
  expect run_swell("report sea beaches", sea, north_and_south) == CommandResult { stdout }
}

test "a calm sea, or a file with no grids, has no shares" with scenarios {
  grids: List<u8> = each([], [0, 0, 0, 0, 0, 0])
  outcome = run_swell("report sea beaches", sealed(concat([[4, 0, 1, 50, 0], grids])))
  expect outcome.exit_code == 0
  expect outcome.stdout.contains("  East         0      -                0     0\n")
}

test "a blocked degree on a sector's edge shuts it, and empty sectors give 0" with scenarios {
  beach_list = """
    Edge: open 40-160, blocked 95-120
    Clear: open 40-160, blocked 96-120
    Slot: open 90-99

    """
  stdout = """
    2027-01-07T12:00:00Z  Swell 1  Chop  Total
    Peak direction          90° E
    Peak period            12.0 s
    Offshore                  100     0    100
      Edge                      0     0      0
      Clear                   100     0    100
      Slot                    100     0    100

    All grids  Swell  Share  Swells arriving  Chop
    Offshore     100   100%                1     0
      Clear      100   100%                1     0
      Slot       100   100%                1     0
      Edge         0     0%                0     0

    The old unpacker agrees on every cell: 36 in 1 grid.

    """
  expect run_swell("report sea beaches", easterly(), beach_list) == CommandResult { stdout }
}

fn run_on(survey: Survey, command: Str) -> CommandResult {
  run_swell(command, packed_exactly(survey.layout, survey.grids), listing(survey.beaches))
}

test "the whole report is what a plain model works out" (seed: u64, is_summary: Bool)
    with scenarios {
  var rng = random.new(seed)
  var survey = random_survey(edit rng)
  command = "report sea beaches{if is_summary { " --summary" } else { "" }}"
  var outcome = run_on(survey, command)

  // Each beach that nothing reaches is refused in turn, until the list is good.
  while survey.mend_unreached() is some(name) {
    expect outcome == unreached(name)
    outcome = run_on(survey, command)
  }

  // Then so is each time that two grids share.
  while survey.mend_repeated() is some(seconds) {
    expect outcome == repeat_at(time_text(seconds))
    outcome = run_on(survey, command)
  }

  expect outcome.exit_code == 0 and outcome.stderr == ""
  expect plain_lines(outcome.stdout) == survey.report(is_summary)
}
