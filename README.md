# swell
Reads a surf club's packed wave records, separates overlapping swells, and compares the beaches that
they reach. It replaces the club's C reader, and checks every cell against that reader before it
prints anything.

## Running it
Building needs a C compiler. The program is tmp/main, and needs tmp/main.foreign beside it.

    stet build
    tmp/main pack examples/buoy.txt > tmp/buoy.swg
    tmp/main unpack tmp/buoy.swg
    tmp/main report tmp/buoy.swg examples/beaches.txt

`pack` passes grids that are written as text to the old C packer, and `unpack` prints them as text
again. `report` prints a table for each grid, unless you add `--summary`, and then ranks the beaches
by their swell energy. The example ends like this:

    2027-01-06T06:00:00Z  Swell 1   Swell 2  Chop  Total
    Peak direction           0° N  165° SSE
    Peak period            12.0 s    12.0 s
    Offshore                4,298     1,029   324  5,651
      Main Beach                9       131    21    161
      Lighthouse Point      4,206         0    24  4,230
      Back Beach                0       972    62  1,034
      Kiddies Corner          608         0    16    624

    All grids            Swell  Share  Swells arriving  Chop
    Offshore            11,876   100%                4   753
      Back Beach         5,777    48%                3    99
      Lighthouse Point   4,428    37%                2   382
      Main Beach         3,135    26%                4   273
      Kiddies Corner       608     5%                1    17

    The old unpacker agrees on every cell: 384 in 2 grids.

It exits with 1 for damaged or mistaken input, 2 for a wrong argument or a file that can't be read,
3 if output was lost, and 4 if the two unpackers disagree. A closed pipe, as with `| head`, ends it
quietly with 141.

[FORMAT.md](FORMAT.md) describes the packed files. The old C is in legacy/, and runs in a sandbox.

## Beaches
The list of beaches has a line for each, with one or more open or blocked arcs:

    Main Beach: open 40-160, blocked 85-95

Directions are whole degrees that the waves come from. An arc runs clockwise, includes both ends and
may cross north, as `320-80` does. A beach gets all of a sector's energy if the sector's middle is
open and no part of it is blocked. Otherwise it gets none.

`report` refuses a list with a beach that none of the file's sectors can reach, even with `--summary`
or a file that has no grids. It names the first such beach, prints no results and exits with 1.
`Harbour: blocked 180-360` is one, since it has no open arc, and with 36 sectors so is
`Keyhole: open 91-99`. A beach whose sectors just happen to be empty is shown 0.

## Swells and chop
- Background cells are chop. A cell is background when its energy, less that of the grid's weakest
  cell, is at most 1% of the strongest cell's, with nothing rounded. With a weakest of 20 and a
  strongest of 1,000, a cell of 30 is background and one of 31 isn't.
- Every other cell goes uphill to a peak. Two peaks are one mound unless the pass between them falls
  into the background, or under three quarters of the lower peak.
- A mound is a swell if it peaks at 7 seconds or longer, and has at least 2% of the grid's energy.
  Other mounds are chop. If its strongest cells tie, the longest of their periods counts.

## Limits
- The background's margin covers the packer's rounding of a flat floor. A floor that's rougher than
  that margin can still join a swell, and then a beach that faces away is shown some of that swell.
- The limits of 7 seconds, 2%, 1% and three quarters are fixed. So a small swell beside a much larger
  one can count as chop, in part or whole. In an otherwise empty grid with a cell of 10,000, a swell
  of `90 300 90` keeps only its 300, and one of `90 150 90` is all chop.
- A blocked degree shuts its whole sector, even on the very edge, since a grid can't say where in a
  sector its energy came from. This can understate a beach. With 36 sectors, `blocked 95-120` shuts
  the sector at 90°, and `blocked 96-120` doesn't.
- A flat-topped swell's direction is that of one of its strongest cells, which may be at the top's
  edge: a top from 330° to 30° can be shown as 30°. No energy depends on this.
- The packed format rounds the cells of any row with one over 255. Its checksum is a CRC-32, which
  guards against accidents, but not against a file that's changed on purpose.

## What's proved
These hold for every file and every beach. They don't promise that a command finishes.

**Unpacking.** src/format.stet restates FORMAT.md for these proofs.
- The new unpacker reads exactly the times and cells that the format gives, and accepts a file just
  when it follows the format.
- A good file with any one byte changed is refused. Wider damage is refused if it breaks the checksum
  or the format, so about one random change in four billion could pass the checksum, and a change
  that's made on purpose can.

**The check against the old unpacker.**
- A file only passes if the old unpacker was given the same bytes, and read the same layout, the same
  number of grids, and the same time and cells in every grid.
- `report` and `unpack` print nothing to standard output until then. The grids that they go on to use
  are the ones that were compared: all of them, once each and in order.

**Swells.**
- Each cell with energy belongs to exactly one swell or to chop. Each of those has the energy of its
  own cells, and together they add up to the grid's total.
- North doesn't cut a swell. Two cells above the background that touch, across north or anywhere else,
  are in one mound unless the weaker is under three quarters of both mounds' peaks. A cell above the
  background that has stronger neighbours is in the mound of the strongest, or of one that ties for
  that, across north too. No swell's peak has a stronger neighbour.
- Separate mounds stay apart. From each cell above the background, there's a way to its mound's peak
  that never goes into the background, or under three quarters of that cell's energy.
- The limits of 1%, 7 seconds and 2% are the ones above. Each mound that meets them is one whole
  swell, the rest is chop, and swells are numbered by their energy.
- A floor that was flat before packing, with nothing under it, is all chop afterwards, so long as
  packing moves no cell by more than half its row's scale. That the C packer keeps to that is only
  tested.

**Beaches.**
- A beach has just the open and blocked arcs that are written after the colon on its line, or the
  list is refused. Splitting the file into lines, and that a good list is accepted, are only tested.
- A beach gets nothing from a sector that has a blocked degree in it. It gets exactly the energy of
  its other open sectors, in each grid and over the whole file.
- Every beach in a report has at least one of the file's sectors that it can get energy from, and no
  beach that has one is called unreachable. The refusal's message and exit code are only tested.

**The report.**
- Each grid's table is made from that grid's own figures. Each energy is in its own row and column,
  under its swell's number, bearing and period.
- Each grid adds its swell energy, its chop and its count of arriving swells to the summary, whose
  offshore swell and chop add up to all the file's cells. Beaches are ranked by swell, and those that
  tie stay in order.
- The proofs stop at the text of each entry. Lining the entries up and printing them are only tested.

## What's checked on every run
That the old unpacker reads the same cells as the new one. Nothing is proved about the C.

## What's only tested
Besides the parts named above: the C packer and unpacker, and the code that calls them; reading the
files; that the check passes when the unpackers agree; reading and writing grids as text; which kind
of damage a message names; beaches' names, and refusing one that's listed twice; that turning a sea
leaves its swells and chop the same; the times, compass points, shares and headings in the report; and
exit codes.

The mounds are compared with a plain search by flooding and climbing, and the whole report with a
plain model (src/model.tests), on made-up seas. test/large.sh runs a year of hourly grids, and the
largest grids that the format holds.
