# swell
This command tells a surf club which of its beaches get the swell. It reads the club's packed wave
records, separates the swells that overlap in them, and works out how much of each one reaches each
beach. It can also follow each swell from its arrival until it fades.

It replaces the club's old reader, which is written in C. It still runs that reader too, and prints
no results unless the two agree on every figure in the file.

## The words that it uses
- A **grid** is a record of the sea at one time. It has a column for each sector and a row for each
  period, and each of its **cells** holds the energy of those waves as a whole number.
- A **sector** is one of the equal parts that the compass is cut into. The first is centred on north,
  and the rest follow clockwise. A direction is always the one that the waves come from.
- A **period** is the number of seconds between one crest and the next.
- A **swell** is a group of neighbouring cells around a peak of energy, with a long enough period.
- **Chop** is all the other energy, such as short waves and the faint background.
- **Offshore** is the whole grid, before any beach's shelter is counted.

## Comparing the beaches
The program needs a packed file of grids, and a list of beaches. If you have no packed file, `pack`
makes one from text like examples/morning.txt:

    # The columns are N, NE, E, SE, S, SW, W and NW.
    sectors 8
    periods 5 10 14

    grid 2027-01-05T06:00:00Z
      0   0   0  20   0   0   0   0
     90  40   0   0   0   0   0  30
      0   0  60 200  50   0   0   0

The number of sectors has to divide 360, and the periods have to rise. Any number of grids may follow,
each with its time and then a line for each period. In this one, the 200 is the energy of waves from
the south-east that are 14 seconds apart.

The list in examples/beaches.txt says which directions each beach is open to:

    # Made-up beaches. Arcs run clockwise, in degrees that the waves come from.
    Main Beach: open 40-160, blocked 85-95
    Lighthouse Point: open 320-80
    Back Beach: open 110-220, blocked 190-200
    Kiddies Corner: open 300-20, blocked 340-10

Run these commands from the project's top folder. Building needs Stet and a C compiler. It writes the
program to tmp/main, which needs tmp/main.foreign beside it.

    stet build
    tmp/main pack examples/morning.txt > tmp/morning.swg
    tmp/main report tmp/morning.swg examples/beaches.txt

The last command prints this:

    2027-01-05T06:00:00Z  Swell 1  Swell 2  Chop  Total
    Peak direction        135° SE     0° N
    Peak period            14.0 s   10.0 s
    Offshore                  310      160    20    490
      Main Beach              200       40    20    260
      Lighthouse Point          0      130     0    130
      Back Beach              200        0    20    220
      Kiddies Corner            0       30     0     30

    All grids           Swell  Share  Swells arriving  Chop
    Offshore              470   100%                2    20
      Main Beach          240    51%                2    20
      Back Beach          200    42%                1    20
      Lighthouse Point    130    27%                1     0
      Kiddies Corner       30     6%                1     0

    The old unpacker agrees on every cell: 24 in 1 grid.

There's a table for each grid, in the file's order, unless you add `--summary`. Its time is in UTC, and
its swells are numbered by their energy, with the largest first.

The last table ranks the beaches by their swell energy over all the grids. Share is a beach's part of
the offshore swell energy. Beaches don't compete for energy, so their shares can add up to more than
100%. `report` doesn't follow a swell from one grid to the next, so Swells arriving counts it once for
each grid in which any of it arrives.

## The commands
| Command | What it does |
|-|-|
| `report GRIDS BEACHES` | It compares the beaches, as above. |
| `events GRIDS BEACHES` | It follows each swell until it fades (see [Events](#events)). |
| `pack TEXT` | It packs grids that are written as text, by calling the old C packer. |
| `unpack GRIDS` | It prints a packed file's grids as text again. |

A file's times may go back, but `report` and `events` refuse one in which two grids have the same
time, even with `--summary`. If nothing else is wrong, they name the earliest such time, print no
results and exit with 1. `pack` and `unpack` accept repeats, so that you can take one out.

Each command exits with 1 for damaged or mistaken input, 2 for a wrong argument or a file that can't
be read, 3 if output was lost, 4 if the two unpackers disagree, and 101 if the old C's process dies or
the program meets a bug of its own. A closed pipe, as with `| head`, ends it quietly with 141.

## Beaches
The list of beaches has a line for each, with one or more open or blocked arcs:

    Main Beach: open 40-160, blocked 85-95

Directions are whole degrees that the waves come from. An arc runs clockwise, includes both ends and
may cross north, as `320-80` does. North is both 0 and 360, so `0-360` is the whole compass, and one
number is an arc of just that degree. A beach gets all of a sector's energy if the sector's middle is
open and no part of it is blocked. Otherwise it gets none, apart from long waves that wrap in.

`report` refuses a list with a beach that none of the file's sectors can reach, even with `--summary`
or a file that has no grids. It names the first such beach, prints no results and exits with 1.
`Harbour: blocked 180-360` is one, since it has no open arc, and with 36 sectors so is
`Keyhole: open 91-99`. A beach whose sectors just happen to be empty is shown 0.

**Wrapping.** Long waves bend as they near the shore. To allow for that, a line may have one `wrap`,
anywhere among its arcs, with a whole number of degrees from 1 to 90:

    Main Beach: open 40-160, blocked 85-95, wrap 20

In rows of 12.0 s or longer, the beach then also gets each sector whose middle is at most that far
beyond either end of an open arc, across north too. What's blocked stays blocked. So apart from its
blocked arc, this beach gets long waves from 20° to 180°, and shorter ones from 40° to 160°. With the
grids in examples/buoy.txt, that raises its Swell from 3,135 to 6,692.
- An end gives no wrap if its own degree is in one of the beach's blocked arcs, where north is both 0
  and 360. So `open 0-180, blocked 130-180, wrap 20` gets nothing from 190° or 200°. Every other end
  wraps outwards, even past a block.
- Each cell goes by its own row's period, whatever its swell's peak period, and chop wraps too. A cell
  counts once, however many arcs bring it in. This holds for all of the beach's figures, in `report`
  and in `events`.
- A beach that only wrapping waves can reach is refused as above, unless the file has a row of 12.0 s
  or longer. One with no open arc is always refused.
- Any other value, a missing one or a second wrap is a mistake in the list. Its line is named, no
  results are printed, and the exit code is 1.

## Swells and chop
Think of a grid as a landscape in which energy is height. Cells are neighbours if they touch at a side
or a corner, across north too. The program divides that landscape into hills, which it calls *mounds*.
- Background cells are chop. A cell is background when its energy, less that of the grid's weakest
  cell, is at most 1% of the strongest cell's, with nothing rounded. With a weakest of 20 and a
  strongest of 1,000, a cell of 30 is background and one of 31 isn't.
- Every other cell goes uphill to a peak. Two peaks are one mound unless the pass between them falls
  into the background, or under three quarters of the lower peak.
- A mound is a swell if it peaks at 7 seconds or longer, and has at least 2% of the grid's energy.
  Other mounds are chop. If its strongest cells tie, the longest of their periods counts.
- Cells above the background that are joined by touching, across north too, are a *patch*. Its mounds
  and their peaks depend on that patch alone, even where cells tie. Other cells count only towards
  the background's level, the 2% limit and the swells' numbers.

## Events
`events` follows each swell from its arrival until it fades. That whole run is an *event*, and the
*gap* is how long the swell can go unseen. The two grids in examples/buoy.txt are a day apart, so they
need a longer gap than the usual 6 hours:

    tmp/main pack examples/buoy.txt > tmp/buoy.swg
    tmp/main events --gap 24 --least 1000 tmp/buoy.swg examples/beaches.txt

It prints a table for each event, and then their totals. These are its first table and its last:

    Event 1: 165° SSE, 14.0 s                 First                  Peak                  Last  At peak  Total
    Offshore                   2027-01-05T06:00:00Z  2027-01-05T06:00:00Z  2027-01-06T06:00:00Z    4,268  5,297
      Back Beach               2027-01-05T06:00:00Z  2027-01-05T06:00:00Z  2027-01-05T06:00:00Z    4,092  5,064
      Main Beach               2027-01-05T06:00:00Z  2027-01-05T06:00:00Z  2027-01-05T06:00:00Z    1,268  1,399

    All events          Events   Shown  Left out   Swell
    Offshore                 3  11,876         0  11,876
      Back Beach             1   5,064       713   5,777
      Lighthouse Point       1   4,206       222   4,428
      Main Beach             2   3,126         9   3,135
      Kiddies Corner         0       0       608     608

    The old unpacker agrees on every cell: 384 in 2 grids.

`--least ENERGY` is the least energy that counts as arriving, and is 1 unless given. `--gap HOURS` is
6 unless given. Each takes a whole number from 1, and `--gap` at most 240. `events` refuses the same
files and lists as `report`.

**Following.** The grids are taken in order of time, and each grid's swells in the order of their
numbers. Each swell joins one event or begins one, and chop is in none. Events are numbered as they
begin. An event's *lead* is its first swell in the latest grid that has given it one, which may be
this grid.
1. An event is *near* a swell if its lead is at most the gap earlier, and their peak directions are at
   most 30° apart or in neighbouring sectors.
2. The swell may join a near event if its peak period and the lead's are at most 2.0 s apart, or in
   neighbouring rows.
3. Only if there's no such event, it may join a near one whose lead is in this same grid and has a
   longer period, since noise often breaks off a swell's short tail.
4. Of those that it may join, it takes the one whose lead has the most offshore energy, and on a tie
   the lowest number.

**An event's table** is headed by the direction and period of its first swell in the grid where it
peaks offshore. Its energy in a grid is the sum of its swells', and each row goes by its own energy.
- First and Last are the first and last grids with at least `--least`, whatever dips lie between.
- Peak is the grid with the most, the earliest on a tie. Beaches are ranked by that energy, At peak.
- Total is over all the event's grids, also those under `--least`.
- A row that never reaches `--least` is left out. If that's Offshore, so is the table, and the other
  events keep their numbers.

In **All events**, Events counts the tables that show the row, and Shown adds up its Totals in them.
Left out is the rest of its swell energy, and Swell is the two together, the same as in `report`.

## Limits
- Two real swells with a like direction and period can be shown as one event.
- A peak that jumps across a broad swell can begin a new event.
- `events` keeps about 200 bytes for each swell in the file, and more with many beaches. It compares
  each swell with every event that's within the gap. Ten years of hourly grids with 30 swells each
  take ten seconds, but ten days of noisy grids a second apart take minutes with `--gap 240`.
- The background's margin covers the packer's rounding of a flat floor. A floor that's rougher than
  that margin can still join a swell, and then a beach that faces away is shown some of that swell.
- One cell below a floor can turn that floor into swell.
- The limits of 7 seconds, 2%, 1% and three quarters are fixed. So a small swell beside a much larger
  one can count as chop, in part or whole. In an otherwise empty grid with a cell of 10,000, a swell
  of `90 300 90` keeps only its 300, and one of `90 150 90` is all chop.
- A blocked degree shuts its whole sector, even on the very edge, since a grid can't say where in a
  sector its energy came from. This can understate a beach. With 36 sectors, `blocked 95-120` shuts
  the sector at 90°, and `blocked 96-120` doesn't.
- Wrapped energy isn't weakened, however far it has bent, so a wrap can overstate a beach.
- A flat-topped swell's direction is that of one of its strongest cells, which may be at the top's
  edge: a top from 330° to 30° can be shown as 30°. No energy in `report` depends on this, but
  `events` follows the swell by that direction.
- The packed format rounds the cells of any row with one over 255. Its checksum is a CRC-32, which
  guards against accidents, but not against a file that's changed on purpose.
- A text file that's cut partway through a line may be accepted.
- A beach's name can't begin with `#`, since its line is then a comment.

## What's proved
The compiler proves these for every file and every beach. They don't promise that a command finishes.
For the tables of `report` and `events`, they stop at the text of each entry. The parts that they
leave out are listed under [What's only tested](#whats-only-tested).

**Unpacking.** src/format.stet restates FORMAT.md for these proofs.
- The new unpacker reads exactly the times and cells that the format gives, and accepts a file just
  when it follows the format.
- A good file with any one byte changed is refused. Wider damage is refused if it breaks the checksum
  or the format. About one random change in four billion passes the checksum, and a change that's
  made on purpose can too.

**The check against the old unpacker.**
- A file only passes if the old unpacker was given the same bytes, and read the same layout, the same
  number of grids, and the same time and cells in every grid.
- `report`, `events` and `unpack` print nothing to standard output until then. The grids that they go
  on to read are the ones that were compared: all of them, once each and in order.

**Swells.**
- Each cell with energy belongs to exactly one swell or to chop. Each of those has the energy of its
  own cells, and together they add up to the grid's total.
- North doesn't cut a swell, since cells on either side of it are neighbours like any others:
  - Two neighbours above the background are in one mound, unless the weaker is under three quarters
    of both mounds' peaks.
  - A cell above the background that has a stronger neighbour is in the same mound as its strongest
    neighbour, or one of them if they tie.
  - No swell's peak has a stronger neighbour.
- Separate mounds stay apart. From each cell above the background, there's a way to its mound's peak
  that never goes into the background, or under three quarters of that cell's energy.
- The limits of 1%, 7 seconds and 2% are the ones above. Each mound that meets them is one whole
  swell, the rest is chop, and swells are numbered by their energy.
- A floor that was flat before packing, with nothing under it, is all chop afterwards, so long as
  packing moves no cell by more than half its row's scale.

**Beaches.**
- If a list is accepted, each line that's read as a beach gives it just the arcs and the wrap that are
  written there. A line with two wraps is refused.
- A beach gets nothing from a sector that has a blocked degree in it, even with a wrap. Otherwise it
  gets all the energy of its open sectors, the waves of 12.0 s or longer within its wrap beyond each
  end that isn't blocked, and no more. That holds in each grid and over the whole file.
- In any grid, adding a wrap never lowers a beach's part of a swell or of the chop, and never takes it
  above Offshore's. The swells, Offshore's figures and the other beaches' stay as they were.
- A beach is found unreachable just when none of the file's sectors can reach it, at any of the file's
  periods. So adding a wrap never makes a beach unreachable. Neither `report` nor `events` shows such
  a beach.

**Repeated times.**
- No ranking counts a time twice: if two grids have the same time, `report` and `events` print no
  results.
- The search for a repeat finds the earliest, whatever the file's order, and never finds one where
  there's none.

**The report.**
- Each grid's table is made from that grid's own figures. Each energy is in its own row and column,
  under its swell's number, bearing and period.
- Each grid adds its swell energy, its chop and its count of arriving swells to the summary, whose
  offshore swell and chop add up to all the file's cells. Beaches are ranked by swell, and those that
  tie stay in order.

**Events.**
- Every swell is in exactly one event, with the peak and the energies that `report` gives it. So a
  beach gets nothing from a blocked direction here either. Whatever the options, the events add up to
  the same swell energy as `report`'s summary, offshore and at each beach.
- The grids are put in the same order of time, whatever their order in the file.
- Each swell goes to the event that the four rules give, or begins the next if they give none. That's
  proved for one swell at a time, with the gap, sectors and periods that the rules are given.
- An event has a row just where it reaches the least energy that its table is given. Each row's First,
  Peak, Last, At peak and Total are as above, and so are the closing table's figures, and the order of
  the beaches in both.
- Each energy and count is in its own row and column.

## What's checked on every run
The program checks that the old unpacker reads the same cells as the new one. Nothing is proved about
the C.

## What's only tested
- **The C.** The old packer and unpacker are only tested, as is the code that calls them. So it's only
  tested that packing moves no cell by more than half its row's scale, and that the check passes when
  the two unpackers agree.
- **Files and options.** Reading the files and the options is only tested, and so is reading and
  writing grids as text.
- **The list of beaches.** Tests cover telling the beaches' lines from comments and from each other,
  their names, refusing one that's listed twice, a wrap's limits of 1 and 90, and that a good list is
  accepted.
- **Ties.** It's only tested that cells outside a patch never change its mounds or their peaks, and
  that turning a sea leaves the energies of its swells and chop the same.
- **Events.** It's only tested that the four rules are given your `--gap`, the file's sectors and
  periods, and each grid's swells in the order of their numbers, and that the tables are given your
  `--least`. It's also only tested that a wrap leaves each swell in the same event, and that the
  printed text is the same in any order of grids.
- **The tables.** Tests cover lining the entries up and printing them, the times' text and columns,
  the compass points, shares and headings, and the order of the tables of `events`.
- **Refusals.** All messages and exit codes are only tested, as is which refusal comes first.

On made-up seas, the mounds are compared with a plain search by flooding and climbing, and all that
`report` and `events` print is compared with slow, plain models. test/large.sh runs a year of hourly
grids, and the largest grids that the format holds.

## Working on it
src/main.stet has the commands, and each other module in src/ begins by saying what it's for. A
module's tests are beside it, and the tests of whole commands are in src/commands/, with a file for
each subject. The old C is in legacy/, and runs in a sandbox. [FORMAT.md](FORMAT.md) describes the
packed files, and [NOTES.md](NOTES.md) has the rules that a change has to keep.

A change has to pass `stet prove --thorough`, and then `stet test --thorough --scripts`.
