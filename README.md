# Assembly line team bonus

A library, with a small command, that turns a production line's week into team bonuses and each
worker's share, and shows every step so that a supervisor can explain it.

    stet build
    tmp/main examples/plant.json examples/week.json           # prints examples/statement.txt
    tmp/main examples/plant.json examples/week.json --json    # the same figures, for payroll

It exits with 1 if it refuses the records, and says why; with 2 for a wrong command line or a file
that it can't read; and with 3 if output was lost.

## The records
Start from the two files in examples/. Their curve and multipliers are made up.

| The plant | |
|-|-|
| `scheme.curve` | Points of `efficiency` (%) and `pesos_per_hour`. It pays nothing below the first, follows straight lines between them, and is level after the last. |
| `scheme.quality` | The `multiplier` that applies `from_defects` in the week, starting at 0. |
| `teams` | Each team's `stations`, with their `standard_minutes` for each model. |
| `outside_causes` | What else a stoppage or a defect can be assigned to, such as a supplier. |

| The week | |
|-|-|
| `starts` | When its seven days begin. |
| `vehicles` | How many of each model were completed. |
| `workers` | Each worker's name, by id. |
| `attendance` | `worker`, `team`, `from` and `to`. A move to another team is a new entry. |
| `stoppages` | `from`, `to` and `caused_by`. Optional: `note`, and the teams `stopped`, if not the whole line. |
| `defects` | `caused_by` and `rework_minutes`. Optional: `note`, and `repaired_by`, if a team left its own work for the repair. |

## A team's bonus
Minutes are added up over the team's workers.

    earned      = vehicles x standard minutes, for each model at each of the team's stations
    available   = attended - stoppages caused elsewhere - repairs of defects from elsewhere
    own idle    = attended in the team's own stoppages that stopped it, and in no excused one
    own repairs = rework on the team's own defects that are recorded as repaired by it
    running     = available - own idle - own repairs
    pace        = (earned / running) x (attended - own idle - own repairs) / attended
    efficiency  = pace - rework on the team's own defects / attended
    bonus       = the curve's rate x hours attended x the multiplier for the team's own defects
    share       = bonus x the worker's minutes in the team / attended

Earned / running is the *running pace*. Own idle minutes, own repairs, rework and the hours paid all
go by the minutes attended, and quality by the count of defects, since nobody else's stoppage can
shrink those. Recording an own stoppage or an own repair with the same vehicles means that the team
ran faster, which may raise its bonus if it has excused minutes. Don't record the same minutes as
both, or they come off running twice.

**A team has to run to have a pace.** If it has minutes available but running is zero or less, its
pace is 0 when it earned nothing, however much of its week others took. If it earned anything, the
week is refused, naming the team. A wholly excused week pays the top of the curve, but with one
minute of own idle time or own repairs, and every other minute excused, the pace is 0.

NOTES.md has the rounding and the smaller rules.

## The library
`calculate(plant, week)` in src/bonus.stet returns a `Statement`, and `explain` in src/report.stet
words it. Neither touches a file. Build the types in src/records.stet yourself, or read them from
JSON, as this program does when it's saved in the project's top folder:

```stet
import json
import ./src/bonus
import ./src/records { Plant, Week }

const plant_json: Str = embed "examples/plant.json"
const week_json: Str = embed "examples/week.json"

fn main() {
  plant = json.decode_strict<Plant>(plant_json)
  week = json.decode_strict<Week>(week_json)
  for worker in bonus.calculate(plant, week).workers {
    Console.print("{worker.name}: {worker.total}")
  }
}
```

## What's proved, and what's tested
These are proved for all records that `calculate` accepts:
- With the other records unchanged, adding a stoppage or a defect that's assigned elsewhere never
  lowers a team's bonus.
- If vehicles are lost too, a team that still runs keeps its bonus as long as it keeps its running
  pace, with the same minutes attended, no more own idle and own repair minutes taken together, and
  no more defects or rework of its own. With no own idle minutes or own repairs, that means earning
  as much for each minute available.
- At the same running pace, adding a stoppage of its own never raises a team's bonus. Nor does it
  with the same vehicles, if the team has no excused minutes.
- At the same running pace, adding a defect of its own never raises a team's bonus, whoever repairs
  it. Nor does it with the same vehicles, unless the team repaired it and has excused minutes.
- Minutes attended, available, own idle and running, own repairs, rework and defects are counted as
  above, and a minute in several stoppages counts once in those totals. The efficiency and the bonus
  follow from them by the formulas. A team with minutes available but none running has earned
  nothing.
- A team's shares add up to its bonus exactly. Each of its workers has one share, less than a centavo
  from their exact part by minutes. No bonus and no share is negative.

It's checked on every call that no worker's attendance counts a minute twice. That check is proved to
refuse every overlap, and nothing else.

These are only tested, by examples, and the first three against a slow model too: the minutes earned
from the mix of models; the curve's rate between points and the choice of quality tier (it's proved
that better results never pay less); adding up each worker's shares and the grand total; which
stoppage a shared minute is shown under; the other refusals; reading the files; and the printed
statement. A week of 10,000 workers in 500 teams, with 2,000 stoppages of the whole line, takes about
two seconds.
