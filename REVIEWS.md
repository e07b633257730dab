# Reviews

## 2027-01-08, of 1fce53f
Two small bugs. Neither loses energy or gives a beach any from a blocked direction.

**What I tried,** all on the built program:
- 2,500 made-up files and lists against a separate model, written from README.md and FORMAT.md: the
  packed bytes, `unpack`, each beach's total with arcs and wraps, unreachable beaches, the swells of
  grids without ties, the tables of `events`, and each sea turned past north. All agreed.
- The edges of wraps, arcs, periods, times and options. Odd names, line endings and byte order marks.
- A file cut at each byte and changed at each byte, with and without a mended checksum. Joined files,
  a link to the program, and `pack | unpack | pack` through /dev/stdin.
- Thirty years of hourly grids of 36 by 30 cells: `report` and `events` take 18 s each, and `pack`
  takes 12 s and 5 GB. The largest grids with 1,000 beaches.

### Bugs
**1. One unit of chop can split an unchanged swell into two events.** Pack this, and run `events`
with `Point: open 320-80`:

    sectors 12
    periods 4 8 12
    grid 2027-01-05T06:00:00Z
    0 0 0 0 0 0 0 0 0 0 0 0
    0 0 0 0 0 0 0 0 0 0 0 0
    180 180 200 0 0 0 0 0 0 0 0 200
    grid 2027-01-05T07:00:00Z
    0 1 0 0 0 0 0 0 0 0 0 0
    0 0 0 0 0 0 0 0 0 0 0 0
    180 180 200 0 0 0 0 0 0 0 0 200

- Right: one event, from 06:00 to 07:00, with a Total of 1,520. The swell is the same in both grids,
  cell for cell, and the `1` is chop that doesn't touch it. README.md lets either of the strongest
  cells give the direction, but says that "No energy depends on this."
- Seen: Event 1 from 60° and Event 2 from 330°, each with one grid and a Total of 760, and no warning.
  With `0` in place of the `1`, it's one event of 1,520.
- It needs strongest cells that tie and are over 30° apart, so it's rare. With 36 sectors and moving
  chop, it split 2 of 300 broad, noisy swells with peaks of about 8 or 20, and none of 150 at 200.

**2. A beach that's commented out is ranked, if an invisible character is before its `#`.** That
happens when two lists that were saved with byte order marks are joined:

    printf '\357\273\277Main Beach: open 40-160\r\n' > north.txt
    printf '\357\273\277# Closed: open 0-360\r\nBack Beach: open 110-220\r\n' > south.txt
    cat north.txt south.txt > all.txt
    tmp/main report --summary tmp/buoy.swg all.txt

- Right: just Back Beach and Main Beach, or else a refusal. NOTES.md says that lines that begin with
  `#` are skipped, and this one is when south.txt is read alone.
- Seen: `# Closed` is ranked first, with 11,876 and 100%, and the exit code is 0. A comment that's
  indented with a no-break space does the same, though one that's indented with spaces is skipped.

### For the owner to decide
These follow README.md or NOTES.md, but could mislead a user. I ran each.
- **Should a wrap start from a blocked end, or pass a block?** `open 40-160, blocked 100-160, wrap 20`
  gets all the long waves from 170° and 180°, though its nearest clear sector is at 90°. This goes
  with the open question in NOTES.md.
- **Should one empty cell turn a floor into swell?** With 12 sectors, rows of 8 and 12 s, a floor of
  20 and a cell of 1,000 from the north, `open 150-210` gets 120 of chop and no swell. Set one floor
  cell at 270° to 0, as a dropout would, and it gets 120 of the north swell.
- **Should a groundswell be chop when it's joined to a slightly stronger wind sea?** One sector with
  `200 150 150 170 199` at 6, 8, 10, 12 and 14 s is all chop, so its beach is shown no swell.
- **Should a small swell be chop because of a large one elsewhere?** `90 150 90` at 12 s from the
  south is chop beside a cell of 10,000 from the north, so a south beach is shown no swell.
- **Should a separate, shorter swell count as a tail?** One of 150 at 8 s, with empty rows between it
  and one of 200 at 16 s from the same direction, is added to the 16 s event. When the long one fades,
  the short one is shown as newly arriving.
- **Should a beach's name be able to begin with `#`?** `#1 Beach: open 40-160` is a comment, so that
  beach is left out with no warning.
