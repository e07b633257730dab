# Notes

## Open questions
None.

## Rules that always hold
1. Every cell that I'm shown is the one that the old unpacker reads. If the two readers differ
   anywhere in a file, I'm told so and get no results.
2. Each cell with energy belongs to exactly one swell or to background chop.
3. The swells and the chop add up to the grid's total, to the last unit.
4. A swell straddling north stays one swell.
5. A beach gets no energy from directions listed as blocked, even with a wrap, and none by wrapping
   from a blocked end.
6. A file that breaks the format or its checksum is refused, and never read as a different sea.
7. A floor that was flat before packing, with nothing under it, is all chop afterwards.
8. Every beach in a report has at least one sector that it can get energy from, in one of the
   file's rows.
9. Every swell is in exactly one event, so `events` gives the same Swell as `report`, offshore and at
   each beach, whatever the options.
10. The order of a file's grids changes nothing that `events` prints.
11. Adding a wrap never lowers a beach's energy, never takes it above Offshore's, and changes no other
    beach's. The swells, the events and Offshore's figures stay as they are.
12. A beach without a wrap gets just its open sectors that aren't blocked, at every period.
13. No ranking counts a time twice, or includes a comment.
14. With the background's level unchanged, cells outside a patch never change its mounds or their
    peaks.
15. Turning a sea changes none of its offshore energies, for any swell or for the chop.

## Other rules
- Times are in UTC, and each grid counts equally in the totals. `report` keeps the file's order, where
  times may go back. `events` takes the grids in order of time.
- `report` and `events` refuse two grids with the same time, even if they're calm or alike.
- Swells are numbered by energy within each grid. `report` doesn't follow them from one grid to the
  next, so its "Swells arriving" counts a swell once for each grid in which any of it arrives.
- In `events`, the gap is measured to the second, and the sectors on either side of north are
  neighbours.
- `--least` is a 64-bit number, so one above 9,223,372,036,854,775,807 exits with 2. If an option is
  given twice, only the last is read.
- Swells with equal energy are numbered by their first cells, going from the shortest period to the
  longest, and clockwise from north within each.
- A ripple in the valley between two swells joins just one of them. A flat valley floor isn't split
  down its middle, so nearly all of it may go to one.
- If a patch runs all round the compass and looks the same from several directions, north decides
  between its matching peaks. So when that sea is turned, the peak may not turn with it, and the swell
  may go to another event.
- A beach's share is of the offshore swell energy, rounded down. It's `<1%` for a trace, and `-` if
  there's no swell. Beaches don't compete for energy, so their shares can add up to more than 100%.
- Beaches that tie stay in the order that they were listed.
- North is both 0 and 360, so `0-360` is the whole compass. One number is an arc of just that degree.
- An open arc that's too narrow to include any sector's middle lets nothing in by itself, but a wrap
  still counts from its ends.
- A wrap is measured from the ends of the open arcs as they're written, and never from a block's edge.
  An end whose own degree is clear still wraps, even if a block shuts the sector that it's in.
- A beach with a wrap and no open arc is refused by its name, as one that no sector reaches, and not
  as a mistake on its line.
- A damaged file, or unpackers that disagree, are reported ahead of a beach that no sector reaches.
- A list with no beaches, or with the same name twice, is refused. Case, the kind or number of spaces
  between words, and invisible characters don't make a name different.
- In both kinds of text file, a line is skipped if it's blank or begins with # once spaces of any kind
  and invisible characters are set aside, control characters among them. It still counts in line
  numbers. Other lines only lose the ASCII spaces and tabs at their ends.
- A line may end with LF, CR LF, CR or any other of Unicode's line endings.
