# Made-up records. Each line is a period, and its columns run clockwise from north, 15 degrees apart.
sectors 24
periods 4 6 8 10 12 14 16 18

grid 2027-01-05T06:00:00Z
 14  34  58  70  58  34  14   4   1   0   0   0   0   0   0   0   0   0   0   0   0   0   1   4
  3   8  15  18  15  11  12  13   9   3   1   0   0   0   0   0   0   0   0   0   0   0   0   1
  0   0   0   1   8  43 122 173 122  43   8   1   0   0   0   0   0   0   0   0   0   0   0   0
  0   0   0   2  18 105 297 420 297 109  41  41  22   4   0   0   0   0   0   0   0   0   0   0
  0   0   0   1   8  43 122 173 124  85 240 413 232  41   2   0   0   0   0   0   0   0   0   0
  0   0   0   0   1   3   8  12  14  94 507 900 507  91   5   0   0   0   0   0   0   0   0   0
  0   0   0   0   0   0   0   0   2  42 232 412 232  41   2   0   0   0   0   0   0   0   0   0
  0   0   0   0   0   0   0   0   0   4  22  40  22   4   0   0   0   0   0   0   0   0   0   0

grid 2027-01-06T06:00:00Z
  0   0   0   0   0   0   0   0   0   0   0   1   3  10  24  42  50  42  24  10   3   1   0   0
  1   0   0   0   0   0   0   0   0   0   0   0   1   2   6  10  12  10   6   2   1   0   0   1
 32  17   4   0   0   0   0   0   0   0   1   5   4   1   0   0   0   0   0   0   0   2  11  28
333 174  42   5   0   0   0   0   0   2  27  99  76  12   0   0   0   0   0   0   2  22 118 293
728 380  91  10   1   0   0   0   0   4  75 275 212  34   1   0   0   0   0   0   4  48 258 639
333 174  42   5   0   0   0   0   0   2  27  99  76  12   0   0   0   0   0   0   2  22 118 293
 32  17   4   0   0   0   0   0   0   0   1   5   4   1   0   0   0   0   0   0   0   2  11  28
  1   0   0   0   0   0   0   0   0   0   0   0   0   0   0   0   0   0   0   0   0   0   0   1
