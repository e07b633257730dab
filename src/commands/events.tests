// What `events` prints, and its options.
import random
import server/scenarios { CommandResult }
import ../grid { Layout }
import ../model { listing }
import ../random_input { random_season }
import ../samples { packed_exactly }
import ./inputs { north_and_south, packed_cells, three_beaches }
import ./running { plain_lines, run_swell }

test "a swell that swings across north reaches one beach and then another" with scenarios {
  sea = packed_cells(Layout { sectors: 12, periods: [50, 80, 100, 120] }, [
    ("2027-01-25T09:00:00Z", [(300, 120, 40), (330, 120, 200)]),
    ("2027-01-25T11:00:00Z", [(180, 50, 70), (0, 120, 900), (30, 120, 100), (330, 120, 300)]),
    ("2027-01-25T13:00:00Z", [(0, 100, 50), (30, 100, 600), (60, 100, 200), (90, 100, 100)]),
    ("2027-01-25T15:00:00Z", [(60, 100, 120), (90, 100, 60)]),
  ])
  stdout = """
    Event 1: 0° N, 12.0 s                 First                  Peak                  Last  At peak  Total
    Offshore               2027-01-25T09:00:00Z  2027-01-25T11:00:00Z  2027-01-25T15:00:00Z    1,300  2,670
      The Point            2027-01-25T09:00:00Z  2027-01-25T11:00:00Z  2027-01-25T13:00:00Z    1,200  1,450
      Main Beach           2027-01-25T11:00:00Z  2027-01-25T13:00:00Z  2027-01-25T15:00:00Z      800  1,020

    All events    Events  Shown  Left out  Swell
    Offshore           1  2,670         0  2,670
      The Point        1  1,450         0  1,450
      Main Beach       1  1,020         0  1,020
      Back Beach       0      0         0      0

    The old unpacker agrees on every cell: 192 in 4 grids.

    """
  expect run_swell("events sea beaches", sea, three_beaches) == CommandResult { stdout }
}

test "events are followed in order of time, side by side" with scenarios {
  sea = packed_cells(Layout { sectors: 12, periods: [50, 80, 100, 120] }, [
    ("2027-07-31T05:00:00Z", [(60, 80, 300), (150, 120, 500)]),
    ("2027-07-31T01:00:00Z", [(150, 120, 400)]),
    ("2027-07-31T07:00:00Z", [(60, 80, 300), (180, 100, 100)]),
    ("2027-07-31T03:00:00Z", [(60, 80, 200), (270, 120, 50)]),
  ])
  stdout = """
    Event 1: 150° SSE, 12.0 s                 First                  Peak                  Last  At peak  Total
    Offshore                   2027-07-31T01:00:00Z  2027-07-31T05:00:00Z  2027-07-31T07:00:00Z      500  1,000
      Main Beach               2027-07-31T01:00:00Z  2027-07-31T05:00:00Z  2027-07-31T05:00:00Z      500    900
      Back Beach               2027-07-31T01:00:00Z  2027-07-31T05:00:00Z  2027-07-31T07:00:00Z      500  1,000

    Event 2: 60° ENE, 8.0 s                 First                  Peak                  Last  At peak  Total
    Offshore                 2027-07-31T03:00:00Z  2027-07-31T05:00:00Z  2027-07-31T07:00:00Z      300    800
      Main Beach             2027-07-31T03:00:00Z  2027-07-31T05:00:00Z  2027-07-31T07:00:00Z      300    800

    Event 3: 270° W, 12.0 s                 First                  Peak                  Last  At peak  Total
    Offshore                 2027-07-31T03:00:00Z  2027-07-31T03:00:00Z  2027-07-31T03:00:00Z       50     50

    All events    Events  Shown  Left out  Swell
    Offshore           3  1,850         0  1,850
      Main Beach       2  1,700         0  1,700
      Back Beach       1  1,000         0  1,000
      The Point        0      0         0      0

    The old unpacker agrees on every cell: 192 in 4 grids.

    """
  expect run_swell("events sea beaches", sea, three_beaches) == CommandResult { stdout }
}

test "the limits of 30°, 2.0 s and the gap include their ends, and a tail needs its own grid"
    with scenarios {
  sea = packed_cells(Layout { sectors: 36, periods: [80, 90, 100, 101, 110, 120] }, [
    ("2027-09-02T08:00:00Z", [(20, 80, 100), (200, 120, 50)]),
    ("2027-09-02T14:00:00Z", [(350, 100, 110)]),
    ("2027-09-02T14:00:01Z", [(200, 120, 60)]),
    ("2027-09-02T15:00:00Z", [(310, 100, 120)]),
    ("2027-09-02T15:00:01Z", [(310, 80, 90)]),
    ("2027-09-02T15:00:02Z", [(310, 101, 80)]),
  ])
  stdout = """
    Event 1: 350° N, 10.0 s                 First                  Peak                  Last  At peak  Total
    Offshore                 2027-09-02T08:00:00Z  2027-09-02T14:00:00Z  2027-09-02T14:00:00Z      110    210
      All                    2027-09-02T08:00:00Z  2027-09-02T14:00:00Z  2027-09-02T14:00:00Z      110    210

    Event 2: 200° SSW, 12.0 s                 First                  Peak                  Last  At peak  Total
    Offshore                   2027-09-02T08:00:00Z  2027-09-02T08:00:00Z  2027-09-02T08:00:00Z       50     50
      All                      2027-09-02T08:00:00Z  2027-09-02T08:00:00Z  2027-09-02T08:00:00Z       50     50

    Event 3: 200° SSW, 12.0 s                 First                  Peak                  Last  At peak  Total
    Offshore                   2027-09-02T14:00:01Z  2027-09-02T14:00:01Z  2027-09-02T14:00:01Z       60     60
      All                      2027-09-02T14:00:01Z  2027-09-02T14:00:01Z  2027-09-02T14:00:01Z       60     60

    Event 4: 310° NW, 10.0 s                 First                  Peak                  Last  At peak  Total
    Offshore                  2027-09-02T15:00:00Z  2027-09-02T15:00:00Z  2027-09-02T15:00:01Z      120    210
      All                     2027-09-02T15:00:00Z  2027-09-02T15:00:00Z  2027-09-02T15:00:01Z      120    210

    Event 5: 310° NW, 10.1 s                 First                  Peak                  Last  At peak  Total
    Offshore                  2027-09-02T15:00:02Z  2027-09-02T15:00:02Z  2027-09-02T15:00:02Z       80     80
      All                     2027-09-02T15:00:02Z  2027-09-02T15:00:02Z  2027-09-02T15:00:02Z       80     80

    All events  Events  Shown  Left out  Swell
    Offshore         5    610         0    610
      All            5    610         0    610

    The old unpacker agrees on every cell: 1,296 in 6 grids.

    """
  expect run_swell("events sea beaches", sea, "All: open 0-360\n") == CommandResult { stdout }
}

test "a swell takes the strongest lead, and a tail that broke off joins its own" with scenarios {
  sea = packed_cells(Layout { sectors: 36, periods: [70, 80, 90, 100, 110, 120] }, [
    ("2027-01-08T00:00:00Z", [(100, 100, 100)]),
    ("2027-01-08T01:00:00Z", [(160, 70, 30), (100, 100, 90), (150, 120, 300)]),
    ("2027-01-08T02:00:00Z", [(120, 100, 200)]),
    ("2027-01-08T03:00:00Z", [(100, 90, 40), (120, 120, 180), (150, 120, 160)]),
  ])
  stdout = """
    Event 1: 100° E, 10.0 s                 First                  Peak                  Last  At peak  Total
    Offshore                 2027-01-08T00:00:00Z  2027-01-08T00:00:00Z  2027-01-08T03:00:00Z      100    230
      East                   2027-01-08T00:00:00Z  2027-01-08T00:00:00Z  2027-01-08T03:00:00Z      100    230

    Event 2: 120° ESE, 12.0 s                 First                  Peak                  Last  At peak  Total
    Offshore                   2027-01-08T01:00:00Z  2027-01-08T03:00:00Z  2027-01-08T03:00:00Z      340    870
      South                    2027-01-08T01:00:00Z  2027-01-08T01:00:00Z  2027-01-08T03:00:00Z      330    490
      East                     2027-01-08T02:00:00Z  2027-01-08T02:00:00Z  2027-01-08T03:00:00Z      200    380

    All events  Events  Shown  Left out  Swell
    Offshore         2  1,100         0  1,100
      East           2    610         0    610
      South          1    490         0    490

    The old unpacker agrees on every cell: 864 in 4 grids.

    """
  expect run_swell("events sea beaches", sea, "East: open 60-120\nSouth: open 130-220\n")
    == CommandResult { stdout }
}

test "a file with no swells has just the closing table" with scenarios {
  sea = packed_cells(Layout { sectors: 12, periods: [50, 80, 100, 120] }, [
    ("2027-01-16T06:00:00Z", [(60, 50, 100)]),
    ("2027-01-16T07:00:00Z", []),
  ])
  stdout = """
    All events    Events  Shown  Left out  Swell
    Offshore           0      0         0      0
      Main Beach       0      0         0      0
      The Point        0      0         0      0
      Back Beach       0      0         0      0

    The old unpacker agrees on every cell: 96 in 2 grids.

    """
  expect run_swell("events sea beaches", sea, three_beaches) == CommandResult { stdout }
}

test "a file with no grids has just the closing table" with scenarios {
  stdout = """
    All events  Events  Shown  Left out  Swell
    Offshore         0      0         0      0
      North          0      0         0      0
      South          0      0         0      0

    The old unpacker agrees on every cell: 0 in 0 grids.

    """
  sea = packed_cells(Layout { sectors: 4, periods: [120] }, [])
  expect run_swell("events sea beaches", sea, north_and_south) == CommandResult { stdout }
}

test "what never reaches --least is left out, and the other events keep their numbers"
    with scenarios {
  sea = packed_cells(Layout { sectors: 12, periods: [50, 80, 100, 120] }, [
    ("2027-01-25T08:00:00Z", [(240, 80, 90)]),
    ("2027-01-25T09:00:00Z", [(300, 120, 40), (330, 120, 200)]),
    ("2027-01-25T11:00:00Z", [(180, 50, 70), (0, 120, 900), (30, 120, 100), (330, 120, 300)]),
    ("2027-01-25T13:00:00Z", [(0, 100, 50), (30, 100, 600), (60, 100, 200), (90, 100, 100)]),
    ("2027-01-25T15:00:00Z", [(60, 100, 120), (90, 100, 60)]),
  ])
  stdout = """
    Event 2: 0° N, 12.0 s                 First                  Peak                  Last  At peak  Total
    Offshore               2027-01-25T09:00:00Z  2027-01-25T11:00:00Z  2027-01-25T13:00:00Z    1,300  2,670
      The Point            2027-01-25T09:00:00Z  2027-01-25T11:00:00Z  2027-01-25T11:00:00Z    1,200  1,450
      Main Beach           2027-01-25T13:00:00Z  2027-01-25T13:00:00Z  2027-01-25T13:00:00Z      800  1,020

    All events    Events  Shown  Left out  Swell
    Offshore           1  2,670        90  2,760
      The Point        1  1,450         0  1,450
      Main Beach       1  1,020         0  1,020
      Back Beach       0      0         0      0

    The old unpacker agrees on every cell: 240 in 5 grids.

    """
  expect run_swell("events --least 200 sea beaches", sea, three_beaches) == CommandResult { stdout }
}

test "--gap sets how long a swell can go unseen" with scenarios {
  sea = packed_cells(Layout { sectors: 8, periods: [80, 120] }, [
    ("2027-01-08T19:00:00Z", [(180, 120, 300)]),
    ("2027-01-09T11:00:00Z", [(135, 80, 500)]),
    ("2027-01-10T04:00:00Z", [(135, 80, 100)]),
  ])
  stdout = """
    Event 1: 135° SE, 8.0 s                 First                  Peak                  Last  At peak  Total
    Offshore                 2027-01-08T19:00:00Z  2027-01-09T11:00:00Z  2027-01-09T11:00:00Z      500    800
      Main Beach             2027-01-09T11:00:00Z  2027-01-09T11:00:00Z  2027-01-09T11:00:00Z      500    500
      Back Beach             2027-01-08T19:00:00Z  2027-01-09T11:00:00Z  2027-01-09T11:00:00Z      500    800

    Event 2: 135° SE, 8.0 s                 First                  Peak                  Last  At peak  Total
    Offshore                 2027-01-10T04:00:00Z  2027-01-10T04:00:00Z  2027-01-10T04:00:00Z      100    100
      Main Beach             2027-01-10T04:00:00Z  2027-01-10T04:00:00Z  2027-01-10T04:00:00Z      100    100
      Back Beach             2027-01-10T04:00:00Z  2027-01-10T04:00:00Z  2027-01-10T04:00:00Z      100    100

    All events    Events  Shown  Left out  Swell
    Offshore           2    900         0    900
      Back Beach       2    900         0    900
      Main Beach       2    600         0    600
      The Point        0      0         0      0

    The old unpacker agrees on every cell: 48 in 3 grids.

    """
  expect run_swell("events --gap 16 sea beaches", sea, three_beaches) == CommandResult { stdout }
}

test "the options take whole numbers from 1, and --gap at most 240" with scenarios {
  for option in ["--least 1", "--least 9223372036854775807", "--gap 1", "--gap 240"] {
    expect run_swell("events sea beaches {option}").exit_code == 0
  }

  wrong = ["0", "-1", "1.5", "6h", ""].flat_map(value => ["--least {value}", "--gap {value}"])
  for option in wrong + ["--gap 241", "--summary"] {
    outcome = run_swell("events sea beaches {option}")
    expect outcome.exit_code == 2 and outcome.stdout == ""
  }
}

// The name and one figure from each row of the closing table, whose heading begins with "All".
fn closing_column(output: Str, column: Size) -> List<Text> {
  lines = plain_lines(output)
  heading = lines.find_where(line => line.starts_with("All ")) else panic("it's always printed")
  lines[heading + 1..lines.size - 1].map(line => {
    words = line.words().list()
    "{words[0]} {words[column]}"
  })
}

test "events is what a plain model works out, in any order of grids, with report's Swell" (
  seed: u64,
) with scenarios {
  var rng = random.new(seed)
  var season = random_season(edit rng)
  command = "events sea beaches --least {season.least} --gap {season.gap}"
  (sea, beach_list) = (packed_exactly(season.layout, season.grids), listing(season.beaches))
  outcome = run_swell(command, sea, beach_list)
  expect outcome.exit_code == 0 and outcome.stderr == ""
  expect plain_lines(outcome.stdout) == season.events()

  reported = run_swell("report sea beaches --summary", sea, beach_list)
  expect closing_column(outcome.stdout, 4) == closing_column(reported.stdout, 1)

  rng.shuffle(edit season.grids)
  expect run_swell(command, packed_exactly(season.layout, season.grids), beach_list) == outcome
}
