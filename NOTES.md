# Notes

## Open questions
- **What if only part of a grid's sector is blocked?** A grid can't say where in a sector its energy
  came from. So one blocked degree, even on the sector's edge, shuts the whole sector. This can
  understate a beach, but never gives it energy from a blocked direction.
- **What is a separate swell, and what is chop?** The spec gives no thresholds. The ones in README.md
  are our choice, and haven't been tried on a real buoy's records.

## Rules that always hold
1. Every cell that I'm shown is the one that the old unpacker reads. If the two readers differ
   anywhere in a file, I'm told so and get no results.
2. Each cell with energy belongs to exactly one swell or to background chop.
3. The swells and the chop add up to the grid's total, to the last unit.
4. A swell straddling north stays one swell.
5. A beach gets no energy from directions listed as blocked.
6. A damaged file is refused, and never read as a different sea.
