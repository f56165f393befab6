Production bonus for the week from 2027-01-04 06:00
Amounts are in pesos. Minutes are added up over a team's workers.

Team A
Minutes earned        12,960
  Sedan               12,960  2,160 built x 6 standard minutes
Minutes available     14,400
  Attended            14,400
  Not excused                 2027-01-05 06:00 for 240 min, caused by A
Own idle minutes       1,440
  Own stoppage         1,440  2027-01-05 06:00 for 240 min, caused by A
Minutes running       12,960  14,400 available - 1,440 own idle
Minutes of rework          0
Efficiency            90.00%
  Pace                90.00%  (12,960 earned / 12,960 running) x (14,400 attended - 1,440 own idle) / 14,400
  Less rework          0.00%  rework / attended
Pesos per hour         10.00  the curve at 90.00%
Before quality      2,400.00  10.00 x 14,400 minutes attended / 60
Quality multiplier       1.1  0 defects
Team bonus          2,640.00  2,400.00 x 1.1
  A1 Worker A1        440.00  2,400 of 14,400 minutes
  A2 Worker A2        440.00  2,400 of 14,400 minutes
  A3 Worker A3        440.00  2,400 of 14,400 minutes
  A4 Worker A4        440.00  2,400 of 14,400 minutes
  A5 Worker A5        440.00  2,400 of 14,400 minutes
  A6 Worker A6        440.00  2,400 of 14,400 minutes

Team B
Minutes earned        12,960
  Sedan               12,960  2,160 built x 6 standard minutes
Minutes available     12,960
  Attended            14,400
  Excused stoppage    -1,440  2027-01-05 06:00 for 240 min, caused by A
Minutes of rework          0
Efficiency           100.00%
  Pace               100.00%  earned / available
  Less rework          0.00%  rework / attended
Pesos per hour         20.00  the curve at 100.00%
Before quality      4,800.00  20.00 x 14,400 minutes attended / 60
Quality multiplier       1.1  0 defects
Team bonus          5,280.00  4,800.00 x 1.1
  B1 Worker B1        880.00  2,400 of 14,400 minutes
  B2 Worker B2        880.00  2,400 of 14,400 minutes
  B3 Worker B3        880.00  2,400 of 14,400 minutes
  B4 Worker B4        880.00  2,400 of 14,400 minutes
  B5 Worker B5        880.00  2,400 of 14,400 minutes
  B6 Worker B6        880.00  2,400 of 14,400 minutes

Workers
A1 Worker A1    440.00  440.00 from A
A2 Worker A2    440.00  440.00 from A
A3 Worker A3    440.00  440.00 from A
A4 Worker A4    440.00  440.00 from A
A5 Worker A5    440.00  440.00 from A
A6 Worker A6    440.00  440.00 from A
B1 Worker B1    880.00  880.00 from B
B2 Worker B2    880.00  880.00 from B
B3 Worker B3    880.00  880.00 from B
B4 Worker B4    880.00  880.00 from B
B5 Worker B5    880.00  880.00 from B
B6 Worker B6    880.00  880.00 from B
Total         7,920.00
