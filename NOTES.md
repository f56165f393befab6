# Notes

## Open questions for the owner
None.

## Rules that must always hold
1. My team never loses bonus for a stoppage or a defect that's assigned to somebody else, even if we
   stood idle for it or repaired it. That holds when it costs vehicles too, as long as we still run,
   at the same running pace and with no more idle minutes, repairs, rework or defects of our own.
   We're measured on the hours that are left, even if the lost ones would have been our best. If we're
   sent home, we have to be entered as attending the part of the stoppage that we were due to work.
2. Rework is charged to the team where the defect began. At the same running pace, a team never
   gains by its own stoppage, or by its own defect, whoever repairs it. Nor does it gain by its own
   defect with the same vehicles, unless it repaired that itself in a week with excused minutes.
3. A team bears its own idle minutes. Another team's stoppage never changes them, and a team that has
   any is never paid as wholly excused.
4. No vehicle is earned twice at one station. Where the plant has shifts, their vehicles add up to
   the week's, model by model, and what another shift built never changes my shift's bonuses.
5. I share in each team that I worked in, by my minutes there. None of my minutes is counted twice, in
   one team or in two, whether attended or credited by grace.
6. If I get to work within the grace, everyone is paid just as if I'd come at the start. Adding an
   overtime report never changes who's credited, or by how much.
7. The money adds up to the centavo. A team's shares add up to its bonus, and my shares to my total.
   The teams' bonuses add up to the grand total. So do the workers' totals, and where the plant has
   shifts, so do the lines for them and for "No shift".
8. No bonus and no share is negative.
9. A week is refused only for a reason that README.md or these notes give, whoever's stoppages and
   defects it has, and the refusal names the entry that's wrong. It's always refused if:
   - a team's repairs for others exceed the minutes that it attended outside excused stoppages and its
     own idle minutes, whoever's stoppage shows it
   - a report's vehicles were all built within one stoppage that has no `stopped`
10. The printed statement lists every record behind a team's figures, and each figure in it is the
    statement's own.
11. A statement that's saved and read back is the same statement, and one that an earlier version
    saved still opens and prints as it did.
12. The JSON's size grows with the entries that it lists and the size of the records, and not with the
    square of the number of teams.
13. If I use the library as README.md shows, I can release my program on a machine that has never built
    it, with no edit to the library and no proof of mine, or README.md tells me why not.

## Other rules that a user would notice
- Each attendance entry is a clocking in, so a worker who leaves and is back within the grace is
  credited with the gap.
- An entry in overtime that's within the grace of a start is credited from that start, even for minutes
  between them that no report covers.
- Grace is credited even where it lowers a bonus, as coming at the start would have.
- A team earns on all of its shift's reports, even those for hours in which nobody attended it.
- A shared station's standards are the same if they have the same models with the same minutes, in any
  order. A model that only one team lists is a difference, even if none was built.
- A team's lines for models are in the order of the week's `vehicles`, without those that its shift
  didn't build. A report's counts are printed as they were entered, even a 0.
- Any text names a shift, even "" or "No shift". Only a team whose `shift` is left out or null has none.
- Pace and rework are each rounded once, to 0.01%, and the hourly rate, the amount before quality and
  the bonus to the centavo. A half rounds up, and each step uses the rounded figure before it.
- Shares are rounded down, and leftover centavos go to those who lost the most by that. A tie goes to
  the id that sorts first as text, so "10" comes before "9".
- A break that shouldn't count is left out of attendance. To pay it without counting it as available,
  enter it as a stoppage with an outside cause.
- Times are whole minutes on the plant's clock, with no time zone. A plant near the border has to
  write a week in which its clocks change in just one of the two offsets.
- A stoppage is excused for the workers who were in the team at the time. An excused minute is shown
  under the first stoppage of somebody else's that stopped the team then, even if only a later one's
  outside cause excuses it. An own idle minute is shown under the first of the team's own.
- A stoppage is made good by excusing its minutes, and no vehicles are credited for it. So `stopped`
  has to list each team that was starved or blocked, and the times have to cover the restart.
- A repair that was made while the team was stopped, but is entered with `repaired_by` and fits, comes
  off running twice.
- Each defect entry counts as one defect, even with 0 minutes of rework.
- The command refuses an unknown JSON field.
- A station's standard for a model may be 0. A team with no stations earns no minutes.
- Standards and multipliers take up to three decimals, and pesos and percentages two. More are
  refused, not rounded. So is a figure too large to hold, which takes about 17 digits.
- A saved statement is refused if somebody has a share but isn't among its workers. Its figures aren't
  checked again.
- A statement from the first version opens with no own idle minutes, and every available minute running.
- A team that nobody attended has no bonus. Amounts are before tax, and the statement is in English.
