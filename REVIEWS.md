# Reviews
Each describes the program as it was then. Nothing in these two is still open: the bug is fixed, and the
other matters are settled by the rules in README.md and NOTES.md.

## 2027-01-08, at 084b955
One small bug, in opening old statements. No week was paid other than as the written rules say.

### What I tried
- 4,000 random weeks against a separate minute-by-minute model, with grace, touching and overlapping
  reports, moves, stoppages, repairs, both ends of the week and odd names. Every bonus, share and credit
  agreed, as did which weeks were refused, and the printed shares and total matched the JSON.
- Odd numbers and times; repeated keys and entries; files that were cut short, doubled, swapped,
  linked, piped or not in UTF-8; and the program's own output as its input.
- The library from another project: 291 saved statements read back and printed the same. I also built
  six earlier versions, and opened what each had saved.
- Size: 140,000 attendance entries with 2,000 stoppages of five days and 50,000 defects; a team of
  30,000; 2,000 models; and ten workers with an entry for every minute. None took over six seconds.

### Bug
**A statement that the first version saved doesn't open.**
- Input: build c2284ec, the first finished version, and save what it prints for `examples/plant.json
  examples/week.json --json`. Read that with today's library, by `json.decode_strict<Statement>` or
  `json.decode<Statement>`.
- Right answer: it opens, and `explain` prints that version's examples/statement.txt. Rule 11 of
  NOTES.md says that a statement "that an earlier version saved still opens and prints as it did".
- What happened: both refuse it, with `"teams[0].assessment.tally.own_idle_minutes": is needed`.
  Statements from the five later versions, beginning with 8c21d95, open and print as they did.

### For the owner to decide
Each of these follows the rules as written, but could hurt somebody. The plant and week are those of
the ticket on grace: A1 and B1 on Day, 06:00 to 14:00, A2 and B2 on Evening, six workers each, and a
grace of 10. An ordinary week pays a team 5,280.00 and a worker 880.00.

1. **One early arrival moves the start, and so the grace, for the whole shift.** README.md says to
   enter times as they were clocked, but an entry at 05:58 gets the week refused until a report covers
   it, and that report is then the start. Say that a worker of B1 comes at 05:50 on Monday, with a Day
   report for 05:50 to 06:00. The eleven who came at 06:00 are each credited 10 minutes, and A1, which
   did nothing different, gets 5,193.31. Somebody who comes at 06:05 is credited nothing. With an hour
   of early overtime, nobody who's due at 06:00 has grace. Should the start be the scheduled one?
2. **A team that's sent home for another's stoppage loses bonus.** B1 stops the line on Monday, 10:00
   to 14:00, and that report has 240. If the crews stay, A1 gets 5,280.00 and B1 2,640.00. If they
   clock out at 10:00, each gets 4,752.00. SPEC.md says that A1 never loses for B1's stoppage.
3. **A stoppage outside a team's own hours costs it nothing.** If A1 causes one that takes all of
   Monday evening and its 480 vehicles, A1 still gets 5,280.00.
4. **A stoppage isn't compared with the vehicles built in it.** A supplier's stoppage from Monday 06:00
   to 07:00, mistyped as ending on Tuesday, covers a report of 480 vehicles. It's accepted, and A1 and
   B1 get the top rate, 7,920.00.
5. **Missing attendance and a repeated defect pass without warning.** With one worker's entries left
   out, A1 gets 6,600.00. With all left out, it earns 14,400 minutes and gets 0.00, as "nobody attended".
   A 60-minute defect that's entered twice, note and all, takes A1 from 4,699.20 to 4,140.72.
6. **Grace has two more side effects.** With a grace of 60, a worker who attends from 06:00 to 06:01
   and is back at 07:00 is credited 59 minutes. And a shift that's split at the week's beginning has
   grace there, which is NOTES.md's open question: an entry at 00:05 is credited 5 minutes.

I also tried these gaps, which README.md or NOTES.md already give as rules:
- A supplier's stoppage of the whole week, with no vehicles, pays A1 7,920.00. If it begins at 06:01 on
  Monday, A1 gets 0.00.
- Repairs are taken at their word. After four hours' own stoppage A1 gets 2,640.00, but 7,920.00 if it
  also records 12,959 minutes of repairs for a supplier. An hour's repair by the whole team during an
  excused hour is excused twice if it has `repaired_by`, and pays 5,742.00.
- A loss isn't made good unless a further stoppage is entered. B1 gets 4,620.00 if it waits an hour for
  A1's repair, and the ticket's team C, with no shift, gets 660.00 in place of 880.00.

## 2027-01-08, second review, at 06c0f99
No new bug. The code hasn't changed since the review above, so its bug and its questions are still open.

### What I tried
- 3,000 random weeks through six earlier versions, 500 each, from 74bed0a on. All 2,162 statements
  that they saved open today and print as they did. The last versions before shifts and before grace
  print and refuse exactly as today's does. From de6cc21 on, a week that's still paid prints the same.
- Redoing the team bonuses of 2,123 printed statements from their own lines, as a supervisor would, with
  random curves, multipliers and standards. Every step and sum came out as printed.
- 2,800 edits of the two-shift example, each of which removed one value or made it null, mistyped or
  extreme. There was no crash, and no refusal gave the wrong position in a list.
- Numbers in quotes or with commas, time zones, "24:00", the years 0000 and 9999, a byte-order mark,
  wrong command lines, and output that's closed or hits a limit on file size.
- From another project, saving generated plants and weeks, and reading them back.
- Size: 480,000 attendance entries; 2,000 teams; 500 shifts; a report of 500 models for every minute;
  and 100,000 stoppages with 200,000 defects. Each took 11 seconds or less. 1,500 teams with 2,000
  stoppages that name nearly all of them took 23. A statement of 2.3 GB read back and printed the same.

### For the owner to decide
Each of these follows the rules as written. The plant and week are those of the review above, in which
a team ordinarily gets 5,280.00 and a worker 880.00.

1. **Two teams that stop the line at the same time excuse each other.** A1 stops it on Monday, 10:00 to
   14:00, and that report has 240, so A1 gets 2,640.00. If the same hours are also entered as B1's, to
   share the blame, both get the full 5,280.00. If both stop it all week and build nothing, both get the
   top rate, 7,920.00, where A1 alone would get 0.00. The statement still lists each one's own stoppages
   as "Not excused". Should a team's own stoppage count when the one that overlaps it is another team's?
2. **Moving an idle crew to another team cancels its loss, or costs the team that takes it in.** If
   A1's six workers are entered in B1 for those four hours of A1's own stoppage, each gets 880.00 in
   place of 440.00. If the stoppage names just A1, and the report still has 480, the extra attendance
   takes B1 to 3,168.26. Each of its own workers gets 480.04, and each of A1's 1,133.45.
3. **A defect that two teams repair counts as two.** An entry has one `repaired_by`. A1's defect of 60
   minutes, repaired by B1, leaves A1 4,699.20. If B1 and B2 do 30 minutes each, at a handover, excusing
   both takes two entries, and A1 drops a quality tier, to 4,229.28. So it does if half of the repair
   was made during a stoppage, and is entered without `repaired_by` as README.md says.
4. **A team that only repairs gets all or nothing.** A team with no stations and one worker, who
   attends 2,400 minutes, gets 1,320.00 for 2,400 minutes of repairs for others, and 0.00 for 2,399.
5. **A team earns on a day that it didn't work.** If only B1 comes in for a Saturday Day report of 480,
   B1 gets 6,336.00, and A1, which stayed at home, 7,920.00.
6. **Some slips are paid without warning.**
   - A multiplier written as a percentage, 110 for 1.1, pays a team 528,000.00. A curve written in
     fractions, 1.15 for 115, pays the top rate at an efficiency of 10%.
   - If `workers` lists both "1041" and "1041 ", they're two people, and can be paid for the same minutes.
   - A library caller who uses `json.decode`, and not README.md's `json.decode_strict`, loses the check
     for unknown fields. With "stopages", the example's total is 490.41 in place of 833.21.

I also tried a gap that README.md gives as a rule. With a daily half-hour break entered as an outside
stoppage, and 450 in each Day report, A1 gets 5,280.00. Recording four hours' own stoppage, with the
same vehicles, raises that to 5,412.00.
