# The packed grid format
A `.swg` file holds any number of grids with one layout. A grid has a row for each wave period, and
a column for each sector of the compass. Column 0 is centred on north, and the rest follow
clockwise. Directions are where the waves come from. Numbers are unsigned and little-endian.

| Bytes | Field |
|-|-|
| 4 | `SWG1` |
| 2 | The number of sectors, which divides 360 |
| 1 | The number of rows, at least 1 |
| 2 for each row | Its period in tenths of a second: above 0, and above the row before |
| any | The grids, one after another |
| 4 | The CRC-32, as in zip, of all the bytes before it |

A grid is its time, as 4 bytes of seconds since 1970 in UTC, and then its rows. A row begins with a
2-byte scale. A scale of 0 means that the whole row is zeros, and nothing follows. Otherwise these
codes follow, until the row is full:

| Code | Meaning |
|-|-|
| A byte from 1 to 255 | One cell, whose energy is that byte times the scale |
| 0, and then a byte from 1 to 255 | That many cells of zero, which can't pass the row's end |

So a cell holds at most 255 × 65,535 = 16,711,425.

The packer gives a row the smallest scale at which its strongest cell fits in a byte, and rounds each
cell to the nearest multiple of it, with halves going up. A row whose cells are all 255 or less is
kept exactly. In any other, a cell can move by half the scale, and a faint one can become zero.
