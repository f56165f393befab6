Production bonus for the week from 2027-01-04 00:00
Amounts are in pesos. Minutes are added up over a team's workers.

Team Trim 1, shift Day
Minutes earned      1,910.25
  Sedan              1,423.5  195 built x 7.3 standard minutes
  SUV                 486.75  55 built x 8.85 standard minutes
Minutes available      1,920
  Attended             1,920
  Excused stoppage         0  2027-01-04 16:00 for 60 min, caused by Trim 2: Jammed door hoist
Minutes of rework         20
  Defect                  20  caused by Trim 1, repaired by Trim 2: Loose seat bolt
Efficiency            98.45%
  Pace                99.49%  earned / available
  Less rework          1.04%  rework / attended
Pesos per hour         18.45  the curve at 98.45%
Before quality        590.40  18.45 x 1,920 minutes attended / 60
Quality multiplier         1  1 defect
Team bonus            590.40  590.40 x 1
  1041 Ana Ríos       295.20  960 of 1,920 minutes
  1187 Beto Núñez     295.20  960 of 1,920 minutes

Team Trim 2, shift Evening
Minutes earned        1,813
  Sedan               839.5  115 built x 7.3 standard minutes
  SUV                 973.5  110 built x 8.85 standard minutes
Minutes available     1,900
  Attended            1,920
  Excused repair        -20  caused by Trim 1, repaired by Trim 2: Loose seat bolt
  Not excused                2027-01-04 16:00 for 60 min, caused by Trim 2: Jammed door hoist
Own idle minutes        120
  Own stoppage          120  2027-01-04 16:00 for 60 min, caused by Trim 2: Jammed door hoist
Minutes running       1,780  1,900 available - 120 own idle
Minutes of rework         0
Efficiency           95.49%
  Pace               95.49%  (1,813 earned / 1,780 running) x (1,920 attended - 120 own idle) / 1,920
  Less rework         0.00%  rework / attended
Pesos per hour        15.49  the curve at 95.49%
Before quality       495.68  15.49 x 1,920 minutes attended / 60
Quality multiplier      1.1  0 defects
Team bonus           545.25  495.68 x 1.1
  1187 Beto Núñez     34.08  120 of 1,920 minutes
  1230 Carmen Solís  272.62  960 of 1,920 minutes
  1305 Diego Lara    238.55  840 of 1,920 minutes

Team Audit
Minutes earned          952
  Sedan                 589  310 built x 1.9 standard minutes
  SUV                   363  165 built x 2.2 standard minutes
Minutes available       900
  Attended              960
  Excused stoppage      -60  2027-01-04 16:00 for 60 min, caused by Trim 2: Jammed door hoist
Minutes of rework         0
Efficiency          105.78%
  Pace              105.78%  earned / available
  Less rework         0.00%  rework / attended
Pesos per hour        23.85  the curve at 105.78%
Before quality       381.60  23.85 x 960 minutes attended / 60
Quality multiplier      1.1  0 defects
Team bonus           419.76  381.60 x 1.1
  1422 Elena Mora    419.76  960 of 960 minutes

Shifts
Day       590.40  Trim 1
  Report          2027-01-04 06:00 for 480 min: 95 Sedan, 30 SUV
  Report          2027-01-05 06:00 for 480 min: 100 Sedan, 25 SUV
Evening   545.25  Trim 2
  Report          2027-01-04 14:00 for 480 min: 55 Sedan, 50 SUV
  Report          2027-01-05 14:00 for 480 min: 60 Sedan, 60 SUV
No shift  419.76  Audit

Workers
1041 Ana Ríos        295.20  295.20 from Trim 1
1187 Beto Núñez      329.28  295.20 from Trim 1 + 34.08 from Trim 2
1230 Carmen Solís    272.62  272.62 from Trim 2
1305 Diego Lara      238.55  238.55 from Trim 2
1422 Elena Mora      419.76  419.76 from Audit
Total              1,555.41
