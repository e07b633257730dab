# swell
Reads a surf club's packed wave records, separates overlapping swells, and compares the beaches that
they reach. It replaces the club's C reader, and checks every cell against that reader before it
prints anything.

## Running it
Building needs a C compiler. The program is tmp/main, and needs tmp/main.foreign beside it.

    stet build
    tmp/main pack examples/buoy.txt > tmp/buoy.swg
    tmp/main unpack tmp/buoy.swg
    tmp/main report tmp/buoy.swg examples/beaches.txt

`pack` passes grids that are written as text to the old C packer, and `unpack` prints them as text
again. `report` prints a table for each grid, unless you add `--summary`, and then ranks the beaches
by their swell energy. The example ends like this:

    2027-01-06T06:00:00Z  Swell 1   Swell 2  Chop  Total
    Peak direction           0° N  165° SSE
    Peak period            12.0 s    12.0 s
    Offshore                4,298     1,029   324  5,651
      Main Beach                9       131    21    161
      Lighthouse Point      4,206         0    24  4,230
      Back Beach                0       972    62  1,034
      Kiddies Corner          608         0    16    624

    All grids            Swell  Share  Swells arriving  Chop
    Offshore            11,876   100%                4   753
      Back Beach         5,777    48%                3    99
      Lighthouse Point   4,428    37%                2   382
      Main Beach         3,135    26%                4   273
      Kiddies Corner       608     5%                1    17

    The old unpacker agrees on every cell: 384 in 2 grids.

It exits with 1 for damaged or mistaken input, 2 for a wrong argument or a file that can't be read,
3 if output was lost, and 4 if the two unpackers disagree.

[FORMAT.md](FORMAT.md) describes the packed files. The old C is in legacy/, and runs in a sandbox.

## Beaches
The list of beaches has a line for each, with one or more open or blocked arcs:

    Main Beach: open 40-160, blocked 85-95

Directions are whole degrees that the waves come from. An arc runs clockwise, includes both ends and
may cross north, as `320-80` does. A beach gets all of a sector's energy if the sector's middle is
open and no part of it is blocked. Otherwise it gets none.

## Swells and chop
- Background cells are chop. Those are a grid's weakest cells, and any with at most 1% of the energy
  of its strongest.
- Every other cell goes uphill to a peak. Two peaks are one mound unless the pass between them falls
  under three quarters of the lower peak.
- A mound is a swell if it peaks at 7 seconds or longer, and has at least 2% of the grid's energy.
  Other mounds are chop.

## What's proved
These hold for every grid and beach, whenever the calculation returns an answer.
- Each cell with energy belongs to exactly one swell or to chop. Each of those has the energy of its
  own cells, and together they add up to the grid's total.
- North doesn't cut a swell. A cell that touches a swell, across north or anywhere else, is only left
  out if it's background, or if the energy where they touch is under three quarters of the swell's
  peak. No swell's peak has a stronger neighbour.
- A beach gets nothing from a sector that has a blocked degree in it. Its total for a grid is exactly
  the energy of its other open sectors.
- Comparing a grid with the old unpacker's misses no differing cell. `report` and `unpack` only begin
  their output after the file's check has passed.

## What's checked on every run
That the new unpacker reads the same cells as the old one. Neither is proved to follow the format.

## What's only tested
The C code; unpacking, and refusing damage; that the check visits every grid; that distinct swells
are kept apart, and the limits for background and chop; that turning a sea only turns its mounds;
reading the text files; and adding up over grids, ranking and printing. test/large.sh runs a year of
hourly grids, and the largest grids that the format holds.
