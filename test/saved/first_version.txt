Production bonus for the week from 2027-01-04 00:00
Amounts are in pesos. Minutes are added up over a team's workers.

Team Trim
Minutes earned      1,612.75
  Sedan                  949  130 built x 7.3 standard minutes
  SUV                 663.75  75 built x 8.85 standard minutes
Minutes available      1,625
  Attended             1,800
  Excused stoppage       -90  2027-01-04 09:00 for 45 min, caused by Supplier: No wire harnesses
  Excused stoppage       -40  2027-01-05 10:00 for 20 min, caused by Chassis: Jammed axle lift
  Excused stoppage       -20  2027-01-05 07:00 for 10 min, caused by Power
  Excused repair         -25  caused by Chassis, repaired by Trim: Loose brake line
Minutes of rework          0
Efficiency            99.25%
  Pace                99.25%  earned / available
  Less rework          0.00%  rework / attended
Pesos per hour         19.25  the curve at 99.25%
Before quality        577.50  19.25 x 1,800 minutes attended / 60
Quality multiplier       1.1  0 defects
Team bonus            635.25  577.50 x 1.1
  1041 Ana Ríos       338.80  960 of 1,800 minutes
  1187 Beto Núñez     296.45  840 of 1,800 minutes

Team Chassis
Minutes earned          992
  Sedan                 572  130 built x 4.4 standard minutes
  SUV                   420  75 built x 5.6 standard minutes
Minutes available     1,035
  Attended            1,080
  Excused stoppage      -45  2027-01-04 09:00 for 45 min, caused by Supplier: No wire harnesses
  Not excused                2027-01-05 10:00 for 20 min, caused by Chassis: Jammed axle lift
Minutes of rework        40
  Defect                 25  caused by Chassis, repaired by Trim: Loose brake line
  Defect                 15  caused by Chassis: Missed torque
Efficiency           92.15%
  Pace               95.85%  earned / available
  Less rework         3.70%  rework / attended
Pesos per hour        12.15  the curve at 92.15%
Before quality       218.70  12.15 x 1,080 minutes attended / 60
Quality multiplier      0.9  2 defects
Team bonus           196.83  218.70 x 0.9
  1187 Beto Núñez     21.87  120 of 1,080 minutes
  1230 Carmen Solís  174.96  960 of 1,080 minutes

Workers
1041 Ana Ríos      338.80  338.80 from Trim
1187 Beto Núñez    318.32  296.45 from Trim + 21.87 from Chassis
1230 Carmen Solís  174.96  174.96 from Chassis
Total              832.08
