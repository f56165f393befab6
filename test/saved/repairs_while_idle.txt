Production bonus for the week from 2027-01-04 06:00
Amounts are in pesos. Minutes are added up over a team's workers.

Team A
Minutes earned             0
Minutes available          0
  Attended            14,400
  Excused repair     -14,400  caused by Supplier, repaired by A
  Not excused                 2027-01-04 06:00 for 6,240 min, caused by A
Own idle minutes      14,400
  Own stoppage        14,400  2027-01-04 06:00 for 6,240 min, caused by A
Minutes running      -14,400  0 available - 14,400 own idle
Minutes of rework          0
Pesos per hour         30.00  the top of the curve, as every minute was excused
Before quality      7,200.00  30.00 x 14,400 minutes attended / 60
Quality multiplier       1.1  0 defects
Team bonus          7,920.00  7,200.00 x 1.1
  A1 Worker A1      1,320.00  2,400 of 14,400 minutes
  A2 Worker A2      1,320.00  2,400 of 14,400 minutes
  A3 Worker A3      1,320.00  2,400 of 14,400 minutes
  A4 Worker A4      1,320.00  2,400 of 14,400 minutes
  A5 Worker A5      1,320.00  2,400 of 14,400 minutes
  A6 Worker A6      1,320.00  2,400 of 14,400 minutes

Team B
Minutes earned             0
Minutes available          0
  Attended            14,400
  Excused stoppage   -14,400  2027-01-04 06:00 for 6,240 min, caused by A
Minutes of rework          0
Pesos per hour         30.00  the top of the curve, as every minute was excused
Before quality      7,200.00  30.00 x 14,400 minutes attended / 60
Quality multiplier       1.1  0 defects
Team bonus          7,920.00  7,200.00 x 1.1
  B1 Worker B1      1,320.00  2,400 of 14,400 minutes
  B2 Worker B2      1,320.00  2,400 of 14,400 minutes
  B3 Worker B3      1,320.00  2,400 of 14,400 minutes
  B4 Worker B4      1,320.00  2,400 of 14,400 minutes
  B5 Worker B5      1,320.00  2,400 of 14,400 minutes
  B6 Worker B6      1,320.00  2,400 of 14,400 minutes

Workers
A1 Worker A1   1,320.00  1,320.00 from A
A2 Worker A2   1,320.00  1,320.00 from A
A3 Worker A3   1,320.00  1,320.00 from A
A4 Worker A4   1,320.00  1,320.00 from A
A5 Worker A5   1,320.00  1,320.00 from A
A6 Worker A6   1,320.00  1,320.00 from A
B1 Worker B1   1,320.00  1,320.00 from B
B2 Worker B2   1,320.00  1,320.00 from B
B3 Worker B3   1,320.00  1,320.00 from B
B4 Worker B4   1,320.00  1,320.00 from B
B5 Worker B5   1,320.00  1,320.00 from B
B6 Worker B6   1,320.00  1,320.00 from B
Total         15,840.00
