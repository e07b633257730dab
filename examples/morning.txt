# The columns are N, NE, E, SE, S, SW, W and NW.
sectors 8
periods 5 10 14

grid 2027-01-05T06:00:00Z
  0   0   0  20   0   0   0   0
 90  40   0   0   0   0   0  30
  0   0  60 200  50   0   0   0
