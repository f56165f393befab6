# Assembly line team bonus

A library, with a small command, that turns a production line's week into team bonuses and each
worker's share, and shows every step so that a supervisor can explain it.

    stet build
    tmp/main examples/plant.json examples/week.json           # prints examples/statement.txt
    tmp/main examples/plant.json examples/week.json --json    # the same figures, for payroll

It exits with 1 if it refuses the records, and says why; with 2 for a wrong command line or a file
that it can't read; and with 3 if output was lost.

Only the week's records and a team's `own_stoppages` tell which teams were stopped. The JSON leaves
`stopped` out under `excused_stoppages` and `own_idle_stoppages`, so there its absence doesn't mean
the whole line. If an older statement has it there, it's dropped as the statement is read.

## The records
Start from the two files in examples/, or for a line with shifts, those in examples/two_shifts/. Their
curve and multipliers are made up.

| The plant | |
|-|-|
| `scheme.curve` | Points of `efficiency` (%) and `pesos_per_hour`. It pays nothing below the first, follows straight lines between them, and is level after the last. |
| `scheme.quality` | The `multiplier` that applies `from_defects` in the week, starting at 0. |
| `teams` | Each team's `stations`, with their `standard_minutes` for each model. Optional: its `shift`. |
| `outside_causes` | What else a stoppage or a defect can be assigned to, such as a supplier. |
| `grace_minutes` | Optional: how late a worker may clock in after a shift starts. A whole number from 0 to 60, and 0 if it's left out. |

| The week | |
|-|-|
| `starts` | When its seven days begin. |
| `vehicles` | How many of each model were completed. |
| `shift_reports` | If the plant has shifts, what each completed, in any order: `shift`, `from`, `to` and any `vehicles`. Optional: `overtime`, which is false if it's left out. |
| `workers` | Each worker's name, by id. |
| `attendance` | `worker`, `team`, `from` and `to`. A move to another team is a new entry. For a worker who's sent home, see below. |
| `stoppages` | `from`, `to` and `caused_by`. Optional: `note`, and the teams `stopped`, if not the whole line. |
| `defects` | `caused_by` and `rework_minutes`. Optional: `note`, and `repaired_by`, if a team left its own work for the repair. |

**A worker who's sent home for a stoppage,** whoever caused it, is entered as attending the part of it
that they were due to work. The records can't show who would have stayed, and only the hours attended
are paid. If they're entered as clocked out instead, their team loses the bonus for those hours, even
if somebody else caused the stoppage. A team that did cause it bears no own idle minutes for them.

## A team's bonus
Minutes are added up over the team's workers.

    earned      = vehicles x standard minutes, for each model at each of the team's stations
    own idle    = attended in the team's own stoppages that stopped it, unless an outside cause did too
    available   = attended - stoppages caused elsewhere - repairs of defects from elsewhere
    own repairs = rework on the team's own defects that are recorded as repaired by it
    running     = available - own idle - own repairs
    pace        = (earned / running) x (attended - own idle - own repairs) / attended
    efficiency  = pace - rework on the team's own defects / attended
    bonus       = the curve's rate x hours attended x the multiplier for the team's own defects
    share       = bonus x the worker's minutes in the team / attended

Earned / running is the *running pace*. Own idle minutes, own repairs, rework and the hours paid all
go by the minutes attended, and quality by the count of defects, since nobody else's stoppage can
shrink those. Recording an own stoppage or an own repair with the same vehicles means that the team
ran faster, which may raise its bonus if it has excused minutes. Don't record the same minutes as
both, or they come off running twice. If other teams waited for a repair, enter a stoppage whose
`stopped` names just them.

**Teams don't excuse each other.** "Stoppages caused elsewhere" leaves out own idle minutes. So a minute
in a team's own stoppage that stopped it is excused only if an outside cause also stopped the team
then. Another team's stoppage is still listed, with just the minutes that it excuses.

**Repairs for others have to fit.** A minute can't be both stopped and a repair. The week is refused,
naming the team, its repair minutes and the limit, if a team's repairs for others exceed

    attended - stoppages caused elsewhere - own idle

Equal is accepted, and own repairs don't count toward it. It doesn't matter whose stoppage shows that
they don't fit, so even a supplier's can hold up everyone's pay until the records are corrected. A
repair that was made while the team was stopped is entered without `repaired_by`. Repairs have no time
of day, so those that fit are taken at their word: a team with no own idle minutes that records its
whole week as repairs for others is paid as wholly excused.

**A team has to run to have a pace.** If it has minutes available but running is zero or less, its
pace is 0 when it earned nothing, however much of its week others took. If it earned anything, the
week is refused, naming the team. A wholly excused week pays the top of the curve, but with one
minute of own idle time or own repairs, and every other minute excused, the pace is 0.

**A team is measured on the hours that are left.** A week's count can't tell what the lost hours
would have built. So if somebody else's stoppage takes away a team's fastest hours, or the models that
earn it most, its running pace falls, and so may its bonus.

**Leftover centavos fall anew with each bonus.** So a worker's share in a team can drop when that
team's bonus rises, though never by more than a centavo.

NOTES.md has the rounding and the smaller rules.

## Shifts
The plant's shifts are those that its teams name. A team with a shift earns on just the vehicles in
that shift's reports, and its stations need standards only for those models. A team without one earns
on all of the week's, and may attend at any time, so it also bears vehicles lost while it was away.
**If a stoppage in its absence leaves it short of work,** enter the time that it stood idle as a further
stoppage, with the same `caused_by`, and with `stopped` naming just that team. Nothing more is made good.

    {"shift": "Day", "from": "2027-01-04 06:00", "to": "2027-01-04 14:00", "vehicles": {"Sedan": 480}}

Teams may list the same station if each has a shift, no two have the same one, and they give it the
same standards. Another shift's team is still another team: its stoppages are excused, and so are
repairs of its defects. A stoppage of the whole line stops whoever is attending. Enter a worker who
stays on with the next crew in that crew's team. They still have one total.

A report may have no vehicles, pass midnight, or overlap another shift's. The week is refused if:
- a report has an unknown shift or a negative count, doesn't end after it begins, or isn't within the
  week
- two reports of one shift share a minute
- the plant has shifts, and for some model the reports don't add up to the week's `vehicles`. A model
  that's left out counts as 0.
- attendance in a team with a shift has a minute that no report of that shift covers. One entry may
  span reports that touch.
- a report with at least one vehicle lies wholly within a single stoppage that has no `stopped`,
  whoever caused it. Equal ends count as within, and the refusal names both entries.

**Nothing else is compared between stoppages and reports.** A mistyped stoppage isn't caught this way
if it leaves out even a minute of each report with vehicles, covers one only together with another
stoppage, or has `stopped`, even naming every team. Nor is any in a plant without shifts.

If the plant has shifts, the statement's section "Shifts" gives each one's bonus and teams, in the
order in which the plant first names them, with its reports in time order. Teams without a shift are
summed last, as "No shift". The JSON has the same under `shifts`, each with `name`, `teams`, `bonus`
and `reports`, and a team's `assessment` has its `shift`. `name` and `shift` are left out where
there's none, and a plant without shifts has `"shifts": []`.

## Grace
Enter the times as they were clocked, except for a worker who's sent home for a stoppage.

A shift starts whenever one of its reports begins, unless another of its own ends just then. A worker
who clocks in to a team no more than `grace_minutes` after the latest start of its shift is credited,
in that team, with the minutes that they missed since the start. A minute later, or with no start at or
before the entry, nothing is credited. Teams without a shift have no grace, and there's none for
leaving early. A minute that the worker attended in any team, or that's credited for an earlier entry,
isn't credited again.

**If somebody comes early, cover that with a further report, and mark it `"overtime": true`.**
Otherwise it moves the start for everyone on the shift. An overtime report is ignored in finding the
starts: its beginning isn't one, and its end doesn't hide one. In all else it's a report like any other.
Its line says so, as in "2027-01-04 05:50 for 10 min, overtime: no vehicles", and the JSON has
`overtime` only where it's true.

**Begin the week between shifts.** A report that's split at the week's beginning still counts as a
start. So if the week begins at 00:00, a worker who comes at 00:05 for a shift that began at 22:00 is
within a grace of 5 minutes.

Credited minutes count as attended in every figure, including those for stoppages. A share's line ends
with any that it has, as in "2,400 of 14,400 minutes, 50 by grace". In the JSON and the library that's
the share's `grace_minutes`, which is left out, or none, where nothing was credited.

## The library
Add it to your project with `stet add DIR plant/team_bonus`, where DIR is this folder. team_bonus.stet
lists what you can use. `calculate(plant, week)` returns a `Statement`, and `explain` words it. Neither
touches a file. Build the records yourself, or read them from JSON, as this program does:

```stet
import json
import plant/team_bonus { Plant, Week }

const plant_json: Str = embed "plant.json"
const week_json: Str = embed "week.json"

fn main() {
  plant = json.decode_strict<Plant>(plant_json)
  week = json.decode_strict<Week>(week_json)
  for worker in team_bonus.calculate(plant, week).workers {
    Console.print("{worker.name}: {worker.total}")
  }
}
```

Ship your program with `stet release`, which needs nothing more from this project. If your program has
claims of its own, its first release takes about a minute, as it proves part of the library again.

**Your own proofs can't rest on the library's.** Stet would have to prove those again in your project,
and it doesn't find them all there. So a release fails with `must not panic`, or with `claim never
panics` or `claim terminates` on code that calls `calculate`. It can also fail for a claim that needs a
promise below, such as that no total is negative. Use `must only panic explicitly` instead, and have
your code test the figure that your claim needs. `stet prove deps` proves the library's promises in your
copy of it.

## What's proved, and what's tested
Below, minutes attended include those credited by grace. But an entry is checked for mistakes as it
was entered, before any credit.

**Which weeks are paid.** `calculate` is proved to end without a crash for any records, unless memory
runs out. It checks on every call for the mistakes below. It's proved to refuse a week that has any
of them, and to find a problem in no other week:
- a repeated team or cause; an unknown worker, team, shift or cause; a time outside the week; or
  attendance that counts a worker's minute twice
- a station that's repeated other than on different shifts, or with different standards
- reports of one shift that share a minute; reports that don't add up to the week's vehicles, where
  the plant has shifts; or attendance in a team with a shift that its reports don't cover
- a report with vehicles that lies wholly within a single stoppage that has no `stopped`
- a station with no standard for a model that its team earns on
- a team that repaired for others for longer than it attended outside excused stoppages and own
  idle minutes
- a team that earned something and has minutes available, but none running

The `Problem` that it gives is proved to be true of the records: the entry that it names has that
mistake, and its names and minutes are the right ones. If there are several, it may name any.

Its only other refusal is of a figure that's too large. A week with none of those mistakes is proved
to be paid if rates are at most a million pesos an hour, multipliers at most 1,000, and each of these
at most a billion minutes: the whole attendance, a team's minutes earned, and a team's rework. Above
those limits it may be paid or refused.

**The figures.** These are proved of every statement:
- A team's minutes earned are its shift's vehicles, or with no shift the week's, times the standard
  minutes at each of its stations, and each model that it earns on has its line.
- No vehicle is earned twice at one station: the teams that list it have, between them, no more of a
  model than the week built. Where the plant has shifts, their vehicles add up to the week's.
- Minutes attended, available, own idle and running, own repairs, rework and defects are counted as
  above, and a minute in several stoppages counts once in those totals. The stoppages and defects
  that are listed for a team are the right ones. Somebody else's stoppage has the excused minutes in it,
  and the team's own has the own idle minutes, less any that are shown under an earlier one.
- The efficiency and the bonus follow by the formulas. The rate is nothing below the curve's first
  point, the centavo nearest to the straight line between two, and level after the last. The
  multiplier is that of the tier which the team's count of defects falls in.
- A team with own idle minutes is never paid as wholly excused, and they all count as available. Its
  pace can still reach the top of the curve, as when repairs for others leave it little time running.
- A team's shares add up to its bonus exactly. Each of its workers, and nobody else, has one share,
  less than a centavo from their exact part by minutes. No bonus and no share is negative.
- Each of the week's workers is listed once. Their total is the sum of their own shares, and the
  minutes behind those add up to just the minutes that they attended.
- The workers' totals add up to the grand total, and so do the teams' bonuses.
- Where the plant has shifts, each has one line, and so has "No shift" if a team has none. A line has
  just its own teams, the sum of their bonuses, and its reports in time order. The lines add up to
  the grand total. A plant without shifts has none.

**Grace.** These are proved. The start is the one that the shift's reports give, and not a scheduled
time, so an early report that isn't marked as overtime moves it for everyone on that shift.
- Each worker is credited, in each team, with just the minutes that "Grace" above gives. No minute is
  both attended and credited, or credited twice. A share's `grace_minutes` is that worker's credit in
  that team.
- Take a week that's paid and is within the limits above. If a worker who came at the start had come
  within the grace instead, it would still be paid, with every bonus, share and total the same to the
  centavo.
- Adding an overtime report never changes the minutes that are credited to a worker whose own entries
  stay the same, whoever else is entered for the overtime.
- With a grace of 0, nothing is credited. That such a week prints as it did before there was grace is
  only tested.

**Fairness.** These are proved of any two weeks that are both paid. "The same vehicles" includes the
same shift reports. Where the plant has grace, every shift has to start at the same times in both
weeks, since those decide what's credited.
- If only the vehicles and the reports differ, and a shift built the same number of each model in
  both weeks, each of its teams has the same bonus, whatever the other shifts built.
- With the vehicles, the attendance and all else unchanged, adding a stoppage or a defect that's
  assigned elsewhere never lowers a team's bonus.
- Adding another team's stoppage never changes a team's own idle minutes, even if it costs vehicles.
- If vehicles are lost too, a team that still runs keeps its bonus as long as it keeps its running
  pace, with the same minutes attended, no more own idle and own repair minutes taken together, and
  no more defects or rework of its own. With no own idle minutes or own repairs, that means earning
  as much for each minute available.
- At the same running pace, adding a stoppage of its own never raises a team's bonus. Nor does it
  with the same vehicles, if the team has no excused minutes.
- At the same running pace, adding a defect of its own never raises a team's bonus, whoever repairs
  it. Nor does it with the same vehicles, unless the team repaired it and has excused minutes.

Adding a valid stoppage or defect, with the same vehicles and within the limits above, is proved not
to get a paid week refused, on two conditions. A stoppage with no `stopped` mustn't cover the whole of
a report with vehicles. And every team has to still run, or else have repairs for others that fit, and
either nothing earned or 0 minutes available. Otherwise even somebody else's stoppage or defect can
bring on a mistake under "Which weeks are paid", and nobody is paid until the records are corrected.

A team can still lose bonus through somebody else's stoppage or defect, if:
- it loses its fastest hours, or the models that earn it most
- it loses vehicles with no minutes excused, because it was away or isn't entered as stopped
- its workers are sent home, and aren't entered for the hours that they were due to work
- it has some minutes available, but too few to complete a vehicle

**Where the proofs stop.** They begin at the `Plant` and the `Week`, and end at the `Statement`. Of
`explain`, it's only proved that it never crashes. The rules of fairness are about a team's bonus, and
not about how its leftover centavos fall. The rules of a single record, such as that a curve never
falls, that a stint ends after it begins or that the grace is from 0 to 60, are checked when it's read
or built. These are only tested:
- against a second, simpler calculation and by examples: who gets a leftover centavo, the order of
  the shifts' lines, and the amounts that the printed statement and the JSON pay
- on random statements: that the printout lists every record, and shows the statement's figures, and
  that they open in each earlier version's layout
- by examples: reading the files and their times; opening saved statements; a refusal's wording; the
  printed statement's layout; the size of the JSON; the memory used; and the exit codes
- by releasing them with nothing cached: that programs which use the library can be shipped, both the
  one above and others, with and without claims. slow/own_release.sh does that for the command.

A week of 10,000 workers in 500 teams, with 2,000 stoppages of the whole line, takes about two
seconds. If each of those names nearly every team, it takes about three. Either way the JSON is about
240 MB, as it lists each stoppage under each team. Two shifts with a report for every minute of the week
add less than a second, and grace for 100,000 late entries one or two.
