# Reviews

## 2027-01-08, of 1fce53f
Two small bugs. Neither loses energy or gives a beach any from a blocked direction.

**What I tried,** all on the built program:
- 2,500 made-up files and lists against a separate model, written from README.md and FORMAT.md: the
  packed bytes, `unpack`, each beach's total with arcs and wraps, unreachable beaches, the swells of
  grids without ties, the tables of `events`, and each sea turned past north. All agreed.
- The edges of wraps, arcs, periods, times and options. Odd names, line endings and byte order marks.
- A file cut at each byte and changed at each byte, with and without a mended checksum. Joined files,
  a link to the program, and `pack | unpack | pack` through /dev/stdin.
- Thirty years of hourly grids of 36 by 30 cells: `report` and `events` take 18 s each, and `pack`
  takes 12 s and 5 GB. The largest grids with 1,000 beaches.

### Bugs
**1. One unit of chop can split an unchanged swell into two events.** Pack this, and run `events`
with `Point: open 320-80`:

    sectors 12
    periods 4 8 12
    grid 2027-01-05T06:00:00Z
    0 0 0 0 0 0 0 0 0 0 0 0
    0 0 0 0 0 0 0 0 0 0 0 0
    180 180 200 0 0 0 0 0 0 0 0 200
    grid 2027-01-05T07:00:00Z
    0 1 0 0 0 0 0 0 0 0 0 0
    0 0 0 0 0 0 0 0 0 0 0 0
    180 180 200 0 0 0 0 0 0 0 0 200

- Right: one event, from 06:00 to 07:00, with a Total of 1,520. The swell is the same in both grids,
  cell for cell, and the `1` is chop that doesn't touch it. README.md lets either of the strongest
  cells give the direction, but says that "No energy depends on this."
- Seen: Event 1 from 60° and Event 2 from 330°, each with one grid and a Total of 760, and no warning.
  With `0` in place of the `1`, it's one event of 1,520.
- It needs strongest cells that tie and are over 30° apart, so it's rare. With 36 sectors and moving
  chop, it split 2 of 300 broad, noisy swells with peaks of about 8 or 20, and none of 150 at 200.

**2. A beach that's commented out is ranked, if an invisible character is before its `#`.** That
happens when two lists that were saved with byte order marks are joined:

    printf '\357\273\277Main Beach: open 40-160\r\n' > north.txt
    printf '\357\273\277# Closed: open 0-360\r\nBack Beach: open 110-220\r\n' > south.txt
    cat north.txt south.txt > all.txt
    tmp/main report --summary tmp/buoy.swg all.txt

- Right: just Back Beach and Main Beach, or else a refusal. NOTES.md says that lines that begin with
  `#` are skipped, and this one is when south.txt is read alone.
- Seen: `# Closed` is ranked first, with 11,876 and 100%, and the exit code is 0. A comment that's
  indented with a no-break space does the same, though one that's indented with spaces is skipped.

### For the owner to decide
These follow README.md or NOTES.md, but could mislead a user. I ran each.
- **Should a wrap start from a blocked end, or pass a block?** `open 40-160, blocked 100-160, wrap 20`
  gets all the long waves from 170° and 180°, though its nearest clear sector is at 90°. This goes
  with the open question in NOTES.md.
- **Should one empty cell turn a floor into swell?** With 12 sectors, rows of 8 and 12 s, a floor of
  20 and a cell of 1,000 from the north, `open 150-210` gets 120 of chop and no swell. Set one floor
  cell at 270° to 0, as a dropout would, and it gets 120 of the north swell.
- **Should a groundswell be chop when it's joined to a slightly stronger wind sea?** One sector with
  `200 150 150 170 199` at 6, 8, 10, 12 and 14 s is all chop, so its beach is shown no swell.
- **Should a small swell be chop because of a large one elsewhere?** `90 150 90` at 12 s from the
  south is chop beside a cell of 10,000 from the north, so a south beach is shown no swell.
- **Should a separate, shorter swell count as a tail?** One of 150 at 8 s, with empty rows between it
  and one of 200 at 16 s from the same direction, is added to the 16 s event. When the long one fades,
  the short one is shown as newly arriving.
- **Should a beach's name be able to begin with `#`?** `#1 Beach: open 40-160` is a comment, so that
  beach is left out with no warning.

## 2027-01-08, a second review, of 14472ee
No new bug. The code hasn't changed since the review above, so I looked where it didn't.

**What I tried,** on the built program unless it says otherwise:
- 30,000 grids full of ties, with 1 to 36 sectors and passes on either side of three quarters. Their
  peaks agreed with a search by flooding, their totals agreed in each sector, and turning them changed
  no offshore energy. Also the numbering of equal swells, and noisy swells that last three days.
- A scratch build whose old unpacker is off by one in a later grid. `unpack`, `report` and `events`
  each name the cell, print no results and exit with 4.
- The old C alone, with address and undefined-behaviour checks, on 100,000 grids and a damaged copy of
  each. No fault.
- The C's process killed during a run (a message, no results and exit code 101), main.foreign missing
  (a message and 2), closed standard streams, slow named pipes, and a file overwritten under eight runs.
- A time on every day from 1970 to 2106, a leap second, an offset of +10:30, all 360 bearings' compass
  points, and names with control or wide characters.
- A packed file of 4.4 GB, which passes the check in 75 s. Calm and sparse grids of 360 by 255 cells.
  Ten years of hourly grids with 30 swells each take `events` 3 s and 509 MB, within README.md's figures.

### For the owner to decide
Nothing in README.md or NOTES.md rules these out, but they could mislead a user. I ran each.
- **Should `report` warn of a grid that's there twice?** Repeat the last grid of examples/buoy.txt, as
  overlapping downloads would. Lighthouse Point goes from second, with 4,428, to first, with 8,634,
  and there's no warning. NOTES.md has `events` refuse a repeated time.
- **Should a text file that ends partway through a line be accepted?** If a last row of `0 100 0 250`
  is cut to `0 100 0 25`, `pack` stores the 25 under a good checksum. A list that's cut after
  `Main Beach: open 40-160` loses its block, and the example's 3,135 becomes 3,689. The only sign is
  the missing line ending, which a file that's typed by hand may lack too.
- **Should the packer's rounding be able to turn a whole swell into chop?** With 1,782 at 6 s and 1,787
  at 8 s in one sector, the peak is at 8 s. The rows get different scales, so they're stored as 1,785
  and 1,784, and all 3,569 is chop. It takes a near tie on either side of 7 s.
- **Should chop elsewhere decide who gets a flat valley floor?** With the grid below,
  `East: open 80-100` gets 60 of chop and no swell. Make the first row `0 0 0 1 0 0 0 0`, which touches
  neither mound, and it gets 60 of swell and no chop. NOTES.md allows either answer. It resembles
  bug 1 above, but moves energy in `report`. One such unit changed the offshore swell in none of 3,000
  smooth seas.

      sectors 8
      periods 4 5 6 8
      grid 2027-01-05T06:00:00Z
      0 0 0 0 0 0 0 0
      0 0 0 0 0 0 0 0
      200 0 0 0 0 0 0 0
      0 60 60 60 200 0 0 0

- **Should a broad swell become a new event when its peak moves across its top?** With 12 sectors,
  `199 190 200` from 330° to 30°, and `200 190 199` an hour later, are two events of 589. That follows
  the four rules and has no tie, so it will remain when bug 1 is fixed.
- **Should `events` say when the grids are further apart than the gap?** If a buoy reports every six
  hours and one grid is a second late, an unchanged swell begins a new event there, with no warning.
