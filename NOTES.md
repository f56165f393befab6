# Notes

## Open questions for the owner
SPEC.md gives no formulas, so these are decisions that the plant should confirm.

1. **Is the bonus a rate per hour attended?** Here the curve gives pesos per hour, and they're paid
   on every minute attended, excused or not. Paying only on the minutes available would make a team
   lose money for another team's stoppage.
2. **May rework and defects be measured against something that a stoppage can't shrink?** Here
   rework is a percentage of the minutes attended, and the quality multiplier goes by the number of
   defects in the week. Per minute available or per vehicle, the same defects would cost more in a
   week that another team cut short.
3. **What does a team get when every minute that it attended is excused?** There's no pace to
   measure. Here it gets the top of the curve, times its quality multiplier, since any less could be
   a loss. So a plant-wide stoppage for a whole attended week pays the top rate.
4. **Should a team that repairs its own defect bear both the time and the deduction?** Here it does.
   Excusing that time would let a team raise its pace by reporting rework.
5. **Is one count of vehicles enough?** Here every team earns on all of the line's vehicles. Crews
   that share stations on different shifts need a week's records each, and then nothing compares a
   worker's attendance across them.

## Rules that must always hold
1. My team never loses bonus for a stoppage or a defect that's assigned to somebody else, even if we
   stood idle for it or repaired it.
2. Rework is charged to the team where the defect began, and a team never gains by its own defects
   or stoppages.
3. None of my minutes is counted twice, in one team or in two.
4. I share in each team that I worked in, by my minutes there.
5. The shares add up to the team's bonus, to the centavo.
6. No bonus and no share is negative.
