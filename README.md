# Assembly line team bonus

This library and its small command work out the weekly production bonus at an auto plant. They take
the week's vehicles, attendance, stoppages and defects, and give each team's bonus and each worker's
share in pesos. A team is excused for stoppages that others caused, and is charged for the rework on
its own defects. The statement shows every step, so that a supervisor can explain it.

## Paying a week

### With the command
Build the command in this folder, and give it the plant's records and the week's:

```sh
stet build
tmp/main examples/plant.json examples/week.json
```

It prints examples/statement.txt. Here is part of that:

```text
Team Trim
Minutes earned      1,612.75
  Sedan                  949  130 built x 7.3 standard minutes
  SUV                 663.75  75 built x 8.85 standard minutes
Minutes available      1,625
  Attended             1,800
  Excused stoppage       -90  2027-01-04 09:00 for 45 min, caused by Supplier: No wire harnesses
...
Pesos per hour         19.25  the curve at 99.25%
Before quality        577.50  19.25 x 1,800 minutes attended / 60
Quality multiplier       1.1  0 defects
Team bonus            635.25  577.50 x 1.1
...
Workers
1041 Ana Ríos      338.80  338.80 from Trim
1187 Beto Núñez    318.45  296.45 from Trim + 22.00 from Chassis
1230 Carmen Solís  175.96  175.96 from Chassis
Total              833.21
```

Add `--json` to get the same figures for payroll. The command exits with 1 if it refuses the records,
and says why. It exits with 2 for a wrong command line or a file that it can't read, and with 3 if
output was lost.

For your own plant, start from those two files, or from examples/two_shifts/ if you have shifts. Their
curve and multipliers are made up.

### With the library
Make a project and add the library to it, where `$LIBRARY` is the full path of this folder:

```sh
stet new payroll tool empty
cd payroll
stet add "$LIBRARY" plant/team_bonus
cp "$LIBRARY/examples/plant.json" "$LIBRARY/examples/week.json" src
```

Put this program in src/main.stet:

```stet
import json
import plant/team_bonus { Plant, Week }

const plant_json: Str = embed "plant.json"
const week_json: Str = embed "week.json"

fn main() {
  plant = json.decode_strict<Plant>(plant_json)
  week = json.decode_strict<Week>(week_json)
  for worker in team_bonus.calculate(plant, week).workers {
    Console.print("{worker.name}: {worker.total}")
  }
}
```

Then `stet run src/main.stet` prints:

```
Ana Ríos: 338.80
Beto Núñez: 318.45
Carmen Solís: 175.96
```

`calculate` returns a `Statement`, and `explain` words one as the command does. Neither touches a file.
team_bonus.stet lists all that you can use. You can build the records yourself, but if you read them,
use `json.decode_strict`, since `json.decode` ignores a misspelled field. Ship your program with
`stet release`. If it has proofs of its own, read [Releasing with proofs](#releasing-with-proofs) first.

## What's proved, and what's only tested
The proofs begin at the `Plant` and the `Week`, and end at the `Statement`. Their terms are explained
under [The rules](#the-rules).

### Proved of every week
- `calculate` ends without a crash, unless memory runs out. Of `explain`, it's only proved that it
  never crashes.
- `calculate` checks on every call for the mistakes listed under [Refusals](#refusals). It refuses
  every week that has one, and the `Problem` that it gives is true of the records. It pays every other
  week that's within the [limits](#limits-and-speed).
- Each team's minutes, efficiency and bonus follow from the records by the formulas. The right models,
  stoppages and defects are listed for it, with the right minutes.
- A team with own idle minutes is never paid as wholly excused. Its pace can still reach the top of
  the curve, as when repairs for others leave it little time running.
- No vehicle is earned twice at one station.
- Each of a team's workers, and nobody else, has one share, which is less than a centavo from their
  exact part. The shares add up to the bonus exactly, and no bonus or share is negative.
- Each worker is listed once, and gets the sum of their shares. The minutes behind those add up to
  just the minutes that they attended or were credited, and none is counted twice.
- Each worker is credited with just the minutes that [Grace](#grace) gives, and their shares show those.
- Each shift's line has the right teams, bonus and reports. The grand total is the same by team, by
  worker and, where there are shifts, by shift.

### Proved about fairness
These compare a team's bonus in two weeks that are both paid. They don't cover how its leftover
centavos fall. "The same vehicles" includes the same shift reports, and where the plant has grace,
every shift has to start at the same times in both weeks.
- With the vehicles and all else unchanged, adding somebody else's stoppage or defect never lowers a
  team's bonus.
- If vehicles are lost too, a team that still runs keeps its bonus as long as it keeps its running pace
  and its minutes attended. It must also have no more own idle minutes and own repairs taken together,
  and no more defects or rework of its own.
- At the same running pace, adding a team's own stoppage or defect never raises its bonus. Nor does it
  with the same vehicles, if the team has no excused minutes, or if it's a defect that the team didn't
  repair.
- Adding another team's stoppage never changes a team's own idle minutes, even if it costs vehicles.
- If only the vehicles and the reports differ, what other shifts built never changes a shift's bonuses.

A team can still [lose bonus through others](#how-a-team-can-still-lose-through-others) outside those
conditions. Three more things are proved about a change to a week:
- Adding an overtime report never changes the credit of a worker whose own entries stay the same.
- In a paid week within the limits, a worker who came at the start could have come within the grace
  instead. The week would still be paid, with every bonus, share and total the same.
- Adding a valid stoppage or defect, with the same vehicles and within the limits, doesn't get a paid
  week refused unless it brings on one of the last three mistakes under [Refusals](#refusals).

### Only tested
- A second, simpler calculation and examples check who gets a leftover centavo, the order of the
  shifts' lines, and the amounts that the printed statement and the JSON pay.
- Random statements check that the printout lists every record and shows the statement's figures, and
  that each earlier version's layout opens.
- Examples check the reading of files, times and saved statements, the wording of refusals, the printed
  layout, the size of the JSON, the memory used and the exit codes.
- Releases with nothing cached check that programs which use the library can be shipped, with and
  without claims. slow/own_release.sh does that for the command.

## The records

| The plant | |
|-|-|
| `scheme.curve` | Points of `efficiency` (%) and `pesos_per_hour`, which may never fall. It pays nothing below the first, follows straight lines between them, and is level after the last. |
| `scheme.quality` | The `multiplier` that applies `from_defects` in the week, starting at 0. It may never rise. |
| `teams` | Each team's `name` and `stations`, with their `standard_minutes` for each model. Optional: its `shift`. |
| `outside_causes` | What else a stoppage or a defect can be assigned to, such as a supplier. |
| `grace_minutes` | Optional: how late a worker may clock in. It's a whole number from 0 to 60, and 0 if it's left out. |

| The week | |
|-|-|
| `starts` | When its seven days begin, as in "2027-01-04 00:00". |
| `vehicles` | How many of each model were completed. |
| `shift_reports` | If the plant has shifts, what each completed, in any order: `shift`, `from`, `to` and any `vehicles`. Optional: `overtime`, which is false if it's left out. |
| `workers` | Each worker's name, by id. |
| `attendance` | `worker`, `team`, `from` and `to`. A move to another team is a new entry. Enter the times as they were clocked, unless the worker was [sent home](#how-a-team-can-still-lose-through-others). |
| `stoppages` | `from`, `to` and `caused_by`. Optional: `note`, and the teams `stopped`. Without those it stops the whole line, which is whoever is attending. |
| `defects` | `caused_by` and `rework_minutes`. Optional: `note`, and `repaired_by`, if a team left its own work for the repair. Leave that out for a repair made while the team was stopped. |

## The rules
NOTES.md has the rounding and the smaller rules.

### A team's bonus
Minutes are added up over the team's workers.

    earned      = vehicles x standard minutes, for each model at each of the team's stations
    own idle    = attended in the team's own stoppages that stopped it, unless an outside cause did too
    excused     = attended in others' stoppages that stopped it, except own idle, plus repairs for others
    available   = attended - excused
    own repairs = rework on the team's own defects that are recorded as repaired by it
    running     = available - own idle - own repairs
    pace        = (earned / running) x (attended - own idle - own repairs) / attended
    efficiency  = pace - rework on the team's own defects / attended
    bonus       = the curve's rate x hours attended x the multiplier for the team's own defects
    share       = bonus x the worker's minutes in the team / attended

Earned / running is the *running pace*. A team's own losses and its hours paid go by the minutes
attended, since nobody else's stoppage can shrink those.

- **Teams don't excuse each other.** If two stop the line at once, both have own idle minutes. The
  other's stoppage is still listed for each, with just the minutes that it excuses.
- **A team has to run to have a pace.** A wholly excused week pays the top of the curve, times the
  multiplier. But a team with minutes available and none running has a pace of 0, even if it has just one
  minute of own idle time or own repairs, and every other is excused.
- **Repairs that fit are taken at their word,** as they have no time of day. A team with no own idle
  minutes that records its whole week as repairs for others is paid as wholly excused.
- **Recording an own stoppage or repair can raise a bonus** if the team has excused minutes, since with
  the same vehicles it means that the team ran faster. Don't record the same minutes as both, or they
  come off running twice.
- **Leftover centavos fall anew with each bonus.** So a worker's share can drop when their team's bonus
  rises, though never by more than a centavo.

### How a team can still lose through others
- **Its workers are sent home.** Only the hours attended are paid. So whoever caused the stoppage, enter
  them as attending the part of it that they were due to work. If they're entered as clocked out, their
  team loses the bonus for those hours, and a team that caused it bears no own idle minutes for them.
- **It waits for another team's repair.** A defect excuses only the team that repaired it. Enter a
  stoppage whose `stopped` names just the teams that waited.
- **It has no shift, and vehicles are lost while it's away.** If that leaves it short of work, enter the
  time that it stood idle as a further stoppage, with the same `caused_by`, and with `stopped` naming just
  that team. Nothing more is made good.
- **It loses its best hours.** A team is measured on the hours that are left. Its running pace falls if a
  stoppage takes its fastest hours or the models that earn it most, or leaves it too few minutes to
  complete a vehicle.

### Shifts
The plant's shifts are those that its teams name. A team with a shift earns on just the vehicles in
that shift's reports. A team without one earns on all of the week's, and may attend at any time. A report
may have no vehicles, pass midnight, or overlap another shift's.

Another shift's team counts as another team, for both stoppages and repairs. Enter a worker who stays on
with the next crew in that crew's team. They still have one total.

If the plant has shifts, the statement's section "Shifts" gives each one's bonus and teams, in the
order in which the plant first names them, with its reports in time order. Teams without a shift are
summed last, as "No shift".

### Grace
A shift starts whenever one of its reports begins, unless another of its own ends just then. A worker
who clocks in to a team no more than `grace_minutes` after the latest start of its shift is credited,
in that team, with the minutes that they missed since the start. A minute later, or with no start at or
before the entry, nothing is credited. Teams without a shift have no grace, and there's none for
leaving early. A minute that the worker attended in any team, or that's credited for an earlier entry,
isn't credited again.

Credited minutes count as attended in every figure, including those for stoppages. A share's line ends
with any that it has, as in "2,400 of 14,400 minutes, 50 by grace".

**If somebody comes early, cover that with a further report, and mark it `"overtime": true`.**
Otherwise it moves the start for everyone on the shift. An overtime report's beginning isn't a start,
and its end doesn't hide one. It's printed as overtime, and in all else it's a report like any other.

**Begin the week between shifts.** A report that's split at the week's beginning still counts as a
start. So if the week begins at 00:00, a worker who comes at 00:05 for a shift that began at 22:00 is
within a grace of 5 minutes.

### Refusals
A single record is checked as it's read or built. For example, no count may be negative, and each span
of time has to end after it begins. Then `calculate` refuses the whole week for any of these mistakes,
and nobody is paid until it's corrected. If there are several, it may name any. It checks each entry as
it was entered, before any credit by grace.
- A name is repeated among the teams and the outside causes.
- An entry names an unknown worker, team, shift or cause. Names and ids must match exactly.
- An entry isn't within the week. One that crosses the week's end has to be split.
- Two of a worker's entries share a minute, even in one team, or two reports of one shift do.
- A station is listed twice. Teams may share one only if each has a different shift, and they give it
  the same standards.
- A station has no standard for a model that its team earns on.
- The plant has shifts, and for some model the reports don't add up to the week's `vehicles`. A model
  that's left out counts as 0.
- Attendance in a team with a shift has a minute that no report of that shift covers. One entry may
  span reports that touch.
- A report with at least one vehicle lies wholly within a single stoppage that has no `stopped`. Equal
  ends count as within, and the refusal names both entries.
- A team's repairs for others exceed the minutes that it attended outside the stoppages that stopped it.
  Equal is accepted, and own repairs don't count. The refusal names the team, its repair minutes and the
  limit.
- A team earned something and has minutes available, but none running.

The last three apply whoever caused the stoppage or the defect, so even a supplier's can hold up
everyone's pay.

**Nothing else is compared between stoppages and reports.** A mistyped stoppage isn't caught this way
if it leaves out even a minute of each report with vehicles, covers one only together with another
stoppage, or has `stopped`, even naming every team. Nor is any in a plant without shifts.

## The statement's JSON
- The shifts are under `shifts`, each with `name`, `teams`, `bonus` and `reports`. A plant without shifts
  has `"shifts": []`.
- A shift's `name`, the `shift` in a team's `assessment`, and a share's `grace_minutes` are left out
  where there's none. A report has `overtime` only where it's true.
- Only the week's records and a team's `own_stoppages` tell which teams were stopped. Under
  `excused_stoppages` and `own_idle_stoppages`, `stopped` is always left out, so there its absence doesn't
  mean the whole line. If an older statement has it there, it's dropped as the statement is read.

## Limits and speed
A week is within the limits if rates are at most a million pesos an hour, multipliers are at most 1,000,
and each of these is at most a billion minutes: the whole attendance, a team's minutes earned, and a
team's rework. Above them it may be paid, or refused as too large.

A week of 10,000 workers in 500 teams, with 2,000 stoppages of the whole line, takes about two
seconds. If each of those names nearly every team, it takes about three. Either way the JSON is about
240 MB, as it lists each stoppage under each team. Two shifts with a report for every minute of the week
add less than a second, and grace for 100,000 late entries adds one or two.

## Releasing with proofs
If your program has claims of its own, its first release takes about a minute, as it proves part of the
library again.

**Your own proofs can't rest on the library's.** Stet would have to prove those again in your project,
and it doesn't find them all there. So a release fails with `must not panic`, or with `claim never
panics` or `claim terminates` on code that calls `calculate`. It can also fail for a claim that needs a
promise above, such as that no total is negative. Use `must only panic explicitly` instead, and have
your code test the figure that your claim needs. `stet prove deps` proves the library's promises in your
copy of it.
