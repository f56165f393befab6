# Notes

## Open questions for the owner
SPEC.md gives no formulas, so these are decisions that the plant should confirm.

1. **Is the bonus a rate per hour attended?** Here the curve gives pesos per hour, and they're paid
   on every minute attended, excused or not. Paying only on the minutes available would make a team
   lose money for another team's stoppage.
2. **May rework and defects be measured against something that a stoppage can't shrink?** Here
   rework is a percentage of the minutes attended, and the quality multiplier goes by the number of
   defects in the week. Per minute available or per vehicle, the same defects would cost more in a
   week that another team cut short.
3. **What does a team get when every minute that it attended is excused?** There's no pace to
   measure. Here it gets the top of the curve, times its quality multiplier, since any less could be
   a loss. So a plant-wide stoppage for a whole attended week pays the top rate.
4. **Should a team that repairs its own defect bear both the time and the deduction?** Here it does.
   Excusing that time would let a team raise its pace by reporting rework.
5. **Is one count of vehicles enough?** Here every team earns on all of the line's vehicles. Crews
   that share stations on different shifts need a week's records each, and then nothing compares a
   worker's attendance across them.

## Rules that must always hold
1. My team never loses bonus for a stoppage or a defect that's assigned to somebody else, even if we
   stood idle for it or repaired it.
2. Rework is charged to the team where the defect began, and a team never gains by its own defects
   or stoppages.
3. None of my minutes is counted twice, in one team or in two.
4. I share in each team that I worked in, by my minutes there.
5. The shares add up to the team's bonus, to the centavo.
6. No bonus and no share is negative.

## Other rules that a user would notice
- Pace and rework are each rounded to 0.01%, and the hourly rate, the amount before quality and the
  bonus to the centavo. A half rounds up, and each step uses the rounded figure before it.
- Shares are rounded down, and leftover centavos go to those who lost the most by that. A tie goes to
  the id that sorts first as text, so "10" comes before "9".
- Overlapping attendance for a worker is refused, even within one team. Nothing is merged or guessed.
- A break that shouldn't count is left out of attendance. To pay it without counting it as available,
  enter it as a stoppage with an outside cause.
- Attendance and stoppages must lie within the week, so one that crosses its end has to be split.
- Times are whole minutes on the plant's clock, with no time zone. A plant near the border has to
  write a week in which its clocks change in just one of the two offsets.
- A stoppage is excused for the workers who were in the team at the time, even if the team's own
  stoppage overlaps it. A minute in several is shown under the first in the records.
- A stoppage is made good by excusing its minutes, and no vehicles are credited for it. So `stopped`
  has to list each team that was starved or blocked, and the times have to cover the restart.
- A repair has minutes but no time of day, so one that was done during an excused stoppage should be
  entered without `repaired_by`, or its minutes are excused again. The week is refused if a team's
  repairs for others exceed the minutes that it attended outside excused stoppages.
- Each defect entry counts as one defect, even with 0 minutes of rework.
- Names and ids must match exactly. An unknown worker, team, cause or JSON field is refused, and so
  are a repeated team, cause or station.
- Every station needs a standard for each model that was built. It may be 0.
- A curve that falls, or a multiplier that rises with defects, is refused.
- Standards and multipliers take up to three decimals, and pesos and percentages two. More are
  refused, not rounded. So is a figure too large to hold, which takes about 17 digits.
- A team that nobody attended has no bonus. Amounts are before tax, and the statement is in English.
