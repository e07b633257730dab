# Notes

## Open questions
None.

## Rules that always hold
1. Every cell that's shown is the one that the old unpacker reads. If the two readers differ anywhere
   in a file, the user is told so and gets no results.
2. A file that breaks the format or its checksum is refused, and never read as a different sea.
3. Each cell with energy belongs to exactly one swell or to background chop, and together they add up
   to the grid's total, to the last unit.
4. A swell straddling north stays one swell, and turning a sea changes none of its offshore energies,
   for any swell or for the chop.
5. With the background's level unchanged, cells outside a patch never change its mounds or their
   peaks.
6. A floor that was flat before packing, with nothing under it, is all chop afterwards.
7. A beach gets no energy from directions listed as blocked, even with a wrap.
8. Adding a wrap never lowers a beach's energy, never takes it above Offshore's, and brings in nothing
   from a blocked end. It changes no other beach's figures, nor the swells, the events or Offshore's.
9. Every beach in a report has at least one sector that it can get energy from, in one of the file's
   rows.
10. No ranking counts a time twice: `report` and `events` refuse two grids with the same time, even if
    they're calm or alike.
11. No ranking includes a comment.
12. Every swell is in exactly one event, so `events` gives the same Swell as `report`, offshore and at
    each beach, whatever the options.
13. The order of a file's grids changes nothing that `events` prints.

## Other rules
**Swells**
- Swells with equal energy are numbered by their first cells, going from the shortest period to the
  longest, and clockwise from north within each.
- A ripple in the valley between two swells joins just one of them. A flat valley floor isn't split
  down its middle, so nearly all of it may go to one.
- If a patch runs all round the compass and looks the same from several directions, north decides
  between its matching peaks. So when that sea is turned, the peak may not turn with it, and the swell
  may go to another event.

**Beaches**
- A list with no beaches, or with the same name twice, is refused. Case, the kind or number of spaces
  between words, and invisible characters don't make a name different.
- A wrap is measured from the ends of the open arcs as they're written, and never from a block's edge.
  So a clear end still wraps if a block shuts the sector that it's in, or if its arc is too narrow to
  include any sector's middle. A beach with a wrap and no open arc is refused by its name, as one that
  no sector reaches, and not as a mistake on its line.
- A damaged file, or unpackers that disagree, are reported ahead of a beach that no sector reaches.

**Tables and options**
- Each grid counts equally in the totals.
- A beach's share is rounded down. It's `<1%` for a trace, and `-` if there's no swell.
- Beaches that tie stay in the order that they were listed.
- In `events`, the gap is measured to the second, and the sectors on either side of north are
  neighbours.
- `--least` is a 64-bit number, so one above 9,223,372,036,854,775,807 exits with 2. If an option is
  given twice, only the last is read.

**Text files**
- In both kinds of text file, a line is skipped if it's blank or begins with # once spaces of any kind
  and invisible characters are set aside, control characters among them. It still counts in line
  numbers. Other lines only lose the ASCII spaces and tabs at their ends.
- A line may end with LF, CR LF, CR or any other of Unicode's line endings.
