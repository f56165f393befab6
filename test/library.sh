#!/bin/sh
# Adds the library to another project, and uses it from there. It runs in an empty folder.
set -eu

library=$(cd "$(dirname "$0")/.." && pwd)
stet new payroll tool empty > /dev/null
cd payroll
stet add "$library" plant/team_bonus
cp "$library/examples/plant.json" "$library/examples/week.json" src

# This is the program in README.md.
cat > src/main.stet <<'END'
import json
import plant/team_bonus { Plant, Week }

const plant_json: Str = embed "plant.json"
const week_json: Str = embed "week.json"

fn main() {
  plant = json.decode_strict<Plant>(plant_json)
  week = json.decode_strict<Week>(week_json)
  for worker in team_bonus.calculate(plant, week).workers {
    Console.print("{worker.name}: {worker.total}")
  }
}
END

stet run src/main.stet > out
printf '%s\n' 'Ana Ríos: 338.80' 'Beto Núñez: 318.45' 'Carmen Solís: 175.96' | diff - out

# A caller can do all that README.md offers, without reading any JSON.
cat > src/main.tests <<'END'
import plant/team_bonus {
  ClockTime, CurvePoint, Defect, GraceMinutes, Problem, QualityTier, Scheme, ShiftBonus,
  ShiftReport, Statement, Station, Stint, Stoppage, Team, TooLarge, calculate, explain,
}

fn at(clock: Str) -> ClockTime { ClockTime.read("2027-01-04 {clock}") else panic("that's a time") }

fn pay(vehicles: Int, cause: Str) -> Statement {
  doors = Station { name: "Doors", standard_minutes: Map.of_pairs([("Sedan", 4)]) }
  plant = Plant {
    scheme: Scheme {
      curve: [CurvePoint { efficiency: 100, pesos_per_hour: 20 }],
      quality: [QualityTier { from_defects: 0, multiplier: 1 }],
    },
    teams: [Team { name: "Trim", stations: [doors] }],
    outside_causes: ["Supplier"],
  }

  calculate(plant, Week {
    starts: at("00:00"),
    vehicles: Map.of_pairs([("Sedan", vehicles)]),
    workers: Map.of_pairs([("1", "Ana")]),
    attendance: [Stint { worker: "1", team: "Trim", from: at("06:00"), to: at("14:00") }],
    stoppages: [
      Stoppage { from: at("06:00"), to: at("07:00"), caused_by: cause, stopped: Frozen.of(["Trim"]) },
    ],
    defects: [Defect { caused_by: "Supplier", rework_minutes: 20, repaired_by: "Trim" }],
  })
}

test "records can be built by hand, and each part of the statement read" {
  statement = pay(100, "Supplier")
  team = statement.teams[0].assessment
  expect team.work[0].minutes == 400 and team.excused_stoppages[0].minutes == 60
  expect team.tally.available_minutes == 400 and team.pay.efficiency?.net == 100
  expect statement.teams[0].shares[0].amount == 160 and statement.workers[0].parts[0].amount == 160
  expect explain(statement).lines().last() == "Total  160.00"
  expect json.decode_strict<Statement>(json.encode(statement)) == statement
}

test "refusals can be told apart, and shown" {
  expect pay(100, "Suplier") fails Problem.unknown_cause(:stoppage(0), "Suplier")
  expect "{Problem.repeated_station("Doors")}" == `the plant has two stations named "Doors"`
  expect pay(Int.max_value(), "Supplier") fails TooLarge {}
}

fn pay_shift(
  reported_by: Str,
  clocks_in: Str = "06:00",
  grace_minutes: GraceMinutes = 0,
  overtime: Bool = false,
) -> Statement {
  doors = Station { name: "Doors", standard_minutes: Map.of_pairs([("Sedan", 4)]) }
  teams: List<Team> = [Team { name: "Trim", shift: "Day", stations: [doors] }]
  (from, to) = (at("06:00"), at("14:00"))
  report =
    ShiftReport { shift: reported_by, from, to, vehicles: Map.of_pairs([("Sedan", 120)]), overtime }
  calculate(Plant { ..json.decode_strict<Plant>(plant_json), teams, grace_minutes }, Week {
    starts: at("00:00"),
    vehicles: report.vehicles,
    workers: Map.of_pairs([("1", "Ana")]),
    attendance: [Stint { worker: "1", team: "Trim", from: at(clocks_in), to }],
    shift_reports: [report],
  })
}

test "shifts and their reports can be built by hand, and read from the statement" {
  statement = pay_shift("Day")
  day: ShiftBonus = statement.shifts[0]
  expect day.name == "Day" and day.teams == ["Trim"] and day.bonus == 176
  expect day.reports[0].to == at("14:00") and day.reports[0].vehicles["Sedan"] == 120
  expect statement.teams[0].assessment.shift == "Day"
  expect pay_shift("Dya") fails Problem.unknown_shift(:shift_report(0), "Dya")
}

test "the grace can be set, and the credit read" {
  share = pay_shift("Day", clocks_in: "06:07", grace_minutes: 10).teams[0].shares[0]
  expect share.minutes == 480 and share.grace_minutes == 7 and share.amount == 176
}

test "a report can be marked as overtime, and that read from the statement" {
  overtime = each(false, true)
  expect pay_shift("Day", overtime: overtime).shifts[0].reports[0].overtime == overtime
}
END

stet test src/main.tests
