// The plants, weeks and helpers that several files of tests share.
import json
import ./bonus { Statement, calculate }
import ./clock { ClockTime }
import ./pay { EarnedMinutes }
import ./problems { Problem }
import ./records {
  Count, Defect, GraceMinutes, Plant, ShiftReport, Station, Stint, Stoppage, Team, Week,
}
import ./report { explain }
import ./scheme { CurvePoint, Pesos, QualityTier, Scheme }
import ./teams { Assessment }

// Times and entries. A test gives each time in minutes from Monday 2027-01-04 at 06:00, either as a
// number or by `time`.

pub type Weekday = monday | tuesday | wednesday | thursday | friday | saturday | sunday

pub fn time(day: Weekday, hour: Int, minutes: Int = 0) -> Int {
  (24 * Int(day) + hour - 6) * 60 + minutes
}

pub fn minute(offset: Int) -> ClockTime {
  starts = ClockTime.read("2027-01-04 06:00") else panic("that's a time")
  ClockTime { minute: starts.minute + offset }
}

pub fn stint(worker: Str, team: Str, from: Int, to: Int) -> Stint {
  Stint { worker, team, from: minute(from), to: minute(to) }
}

pub fn line_stoppage(caused_by: Str, from: Int, to: Int) -> Stoppage {
  Stoppage { caused_by, from: minute(from), to: minute(to) }
}

pub fn stoppage_on(day: Weekday, caused_by: Str, from_hour: Int, to_hour: Int) -> Stoppage {
  line_stoppage(caused_by, time(day, from_hour), time(day, to_hour))
}

pub fn empty_report(shift: Str, from: Int, to: Int) -> ShiftReport {
  ShiftReport { shift, from: minute(from), to: minute(to) }
}

// The sample plant has two teams and three workers, and runs for one day.

pub fn sample_scheme() -> Scheme {
  Scheme {
    curve: [
      CurvePoint { efficiency: 85, pesos_per_hour: 5 },
      CurvePoint { efficiency: 100, pesos_per_hour: 20 },
      CurvePoint { efficiency: 115, pesos_per_hour: 30 },
    ],
    quality: [
      QualityTier { from_defects: 0, multiplier: 1.1 },
      QualityTier { from_defects: 1, multiplier: 1 },
      QualityTier { from_defects: 3, multiplier: 0.5 },
    ],
  }
}

pub fn sample_plant() -> Plant {
  doors = Station { name: "Doors", standard_minutes: Map.of_pairs([("Sedan", 4), ("SUV", 6)]) }
  seats = Station { name: "Seats", standard_minutes: Map.of_pairs([("Sedan", 4), ("SUV", 6)]) }
  axles = Station { name: "Axles", standard_minutes: Map.of_pairs([("Sedan", 3), ("SUV", 7.5)]) }
  Plant {
    scheme: sample_scheme(),
    teams: [
      Team { name: "Trim", stations: [doors, seats] },
      Team { name: "Chassis", stations: [axles] },
    ],
    outside_causes: ["Supplier"],
  }
}

// One shift of 480 minutes, in which both teams work at exactly the standard pace.
pub fn sample_week() -> Week {
  Week {
    starts: minute(0),
    vehicles: Map.of_pairs([("Sedan", 60), ("SUV", 40)]),
    workers: Map.of_pairs([("1", "Ana"), ("2", "Beto"), ("3", "Carmen")]),
    attendance: [
      stint("1", "Trim", 0, 480),
      stint("2", "Trim", 0, 480),
      stint("3", "Chassis", 0, 480),
    ],
  }
}

pub fn assess_trim(week: Week) -> Assessment { calculate(sample_plant(), week).teams[0].assessment }

pub fn assess_chassis(week: Week) -> Assessment {
  calculate(sample_plant(), week).teams[1].assessment
}

// The one-shift line builds a Sedan a minute, and its plant names no shifts. Teams A and B have six
// workers each, from 06:00 to 14:00, Monday to Friday. A team gets 5,280 pesos if all goes well.

pub fn station(name: Str, sedan: EarnedMinutes = 6, suv: EarnedMinutes = 8) -> Station {
  Station { name, standard_minutes: Map.of_pairs([("Sedan", sedan), ("SUV", suv)]) }
}

pub fn one_shift_plant() -> Plant {
  teams = ["A", "B"].map(name => Team { name, stations: [station(name)] })
  Plant { scheme: sample_scheme(), teams, outside_causes: ["Supplier"] }
}

pub fn one_shift_week(
  sedans: Count,
  take stoppages: List<Stoppage> = [],
  take defects: List<Defect> = [],
) -> Week {
  var week = Week { ..unattended_week(time(:monday, 6), sedans, stoppages), defects }
  for day in Weekday.all[..5] {
    for team in ["A", "B"] { add_crew(edit week, team, 6, time(day, 6), time(day, 14)) }
  }

  week
}

pub fn assess_a_and_b(week: Week) -> (Assessment, Assessment) {
  teams = calculate(one_shift_plant(), week).teams
  (teams[0].assessment, teams[1].assessment)
}

pub fn four_hours_by_a() -> Stoppage { stoppage_on(:tuesday, "A", 6, 10) }
pub fn all_day(day: Weekday, caused_by: Str) -> Stoppage { stoppage_on(day, caused_by, 6, 14) }

pub fn all_week(caused_by: Str) -> Stoppage {
  line_stoppage(caused_by, time(:monday, 6), time(:friday, 14))
}

pub fn supplier_repair(rework_minutes: Int) -> Defect {
  Defect { caused_by: "Supplier", rework_minutes, repaired_by: "A" }
}

// A week in which all of A spend an hour repairing a defect of their own.
pub fn own_repair_week(vehicles: Int, take stoppages: List<Stoppage>) -> Week {
  Week {
    ..one_shift_week(vehicles, stoppages),
    defects: [Defect { caused_by: "A", rework_minutes: 360, repaired_by: "A" }],
  }
}

// The two-shift line is the same, but A1 and B1 are on Day, from 06:00 to 14:00, and A2 and B2 are
// on Evening, from 14:00 to 22:00.

pub fn two_shift_plant(grace_minutes: GraceMinutes = 0) -> Plant {
  Plant {
    scheme: sample_scheme(),
    teams: [
      Team { name: "A1", shift: "Day", stations: [station("Doors")] },
      Team { name: "B1", shift: "Day", stations: [station("Axles")] },
      Team { name: "A2", shift: "Evening", stations: [station("Doors")] },
      Team { name: "B2", shift: "Evening", stations: [station("Axles")] },
    ],
    outside_causes: ["Supplier"],
    grace_minutes,
  }
}

// It has ten reports of 480 Sedans, in time order.
pub fn two_shift_week(take stoppages: List<Stoppage> = []) -> Week {
  var week = unattended_week(time(:monday, 0), 4800, stoppages)
  for day in Weekday.all[..5] {
    for (shift, hour) in [("Day", 6), ("Evening", 14)] {
      (from, to) = (time(day, hour), time(day, hour + 8))
      vehicles = Map<Text, Count>.of_pairs([("Sedan", 480)])
      week.shift_reports.push(ShiftReport { ..empty_report(shift, from, to), vehicles })
      for team in two_shift_plant().teams.filter(each => each.shift == shift) {
        add_crew(edit week, team.name, 6, from, to)
      }
    }
  }

  week
}

// Changes the Sedans in one report of a two-shift week, and the week's to match.
pub fn with_sedans(take week: Week, day: Weekday, shift: Str, sedans: Count) -> Week {
  edit report = week.shift_reports.first_where(
    each => each.shift == shift and each.from.minute >= minute(time(day, 0)).minute
  ) else panic("the shift works on that day")
  before = replace(edit report.vehicles["Sedan"], sedans)
  week.vehicles["Sedan"] += sedans - before
  week
}

pub fn with_report(shift: Str, from: Int, to: Int) -> Week {
  var week = two_shift_week()
  week.shift_reports.push(empty_report(shift, from, to))
  week
}

// A1's first worker stays on after Monday's shift, until 16:00. That's attendance[120].
pub fn stays_on_in(team: Str) -> Week {
  var week = two_shift_week()
  week.attendance.push(stint("A1-1", team, time(:monday, 14), time(:monday, 16)))
  week
}

// A2 stops the line for half of Tuesday's Evening shift.
pub fn evening_stoppage_week() -> Week {
  stoppage = stoppage_on(:tuesday, "A2", 14, 18)
  with_sedans(two_shift_week([stoppage]), :tuesday, "Evening", 240)
}

// Each Evening report has 240 Sedans and 198 SUVs.
pub fn evening_suvs_week() -> Week {
  var week = two_shift_week()
  for edit report in week.shift_reports {
    if report.shift == "Evening" {
      report.vehicles = Map.of_pairs([("Sedan", 240), ("SUV", 198)])
    }
  }

  week.vehicles = Map.of_pairs([("Sedan", 3600), ("SUV", 990)])
  week
}

// Nobody attends A3.
pub fn with_team_a3(shift: Text?, doors: Station = station("Doors")) -> Plant {
  var plant = two_shift_plant()
  plant.teams.push(Team { name: "A3", shift, stations: [doors] })
  plant
}

// Team C has no shift, and one worker, who attends from 10:00 to 18:00.
pub fn with_team_c(take week: Week) -> (Plant, Week) {
  var plant = two_shift_plant()
  plant.teams.push(Team { name: "C", stations: [station("Audit", 0.5, 0.5)] })
  for day in Weekday.all[..5] { add_crew(edit week, "C", 1, time(day, 10), time(day, 18)) }
  (plant, week)
}

fn unattended_week(starts: Int, sedans: Count, take stoppages: List<Stoppage>) -> Week {
  vehicles = Map<Text, Count>.of_pairs([("Sedan", sedans)])
  Week { starts: minute(starts), vehicles, workers: Map(), attendance: [], stoppages }
}

// Enters a stint for each of a team's workers, whose ids are such as "A1-6".
fn add_crew(edit week: Week, team: Str, size: Int, from: Int, to: Int) {
  for number in 1..=size {
    id = "{team}-{number}"
    week.workers[id] = "Worker"
    week.attendance.push(stint(id, team, from, to))
  }
}

// The example in README.md.

pub const example_plant_json: Str = embed "../examples/plant.json"
pub const example_week_json: Str = embed "../examples/week.json"
pub const example_statement_text: Str = embed "../examples/statement.txt"

// The last version without shifts saved this, so don't make it again.
pub const example_before_shifts_json: Str = embed "../test/saved/before_shifts.json"

pub fn pay_example() -> Statement {
  plant = json.decode_strict<Plant>(example_plant_json)
  calculate(plant, json.decode_strict<Week>(example_week_json))
}

// Ways to read an answer.

pub fn bonuses(statement: Statement) -> List<Pesos> {
  statement.teams.map(team => team.assessment.pay.bonus)
}

pub fn pace_and_bonus(team: Assessment) -> Text {
  efficiency = team.pay.efficiency else return "no pace, {team.pay.bonus}"
  "{efficiency.pace}%, {team.pay.bonus}"
}

pub fn efficiency_and_bonus(team: Assessment) -> Text {
  efficiency = team.pay.efficiency else return "no efficiency, {team.pay.bonus}"
  "{efficiency.net}%, {team.pay.bonus}"
}

pub fn refusal_of(plant: Plant, week: Week) -> Text {
  _ = calculate(plant, week) catch Problem(problem) { return problem.text() }
  "paid"
}

// Returns the printed statement's lines, without the spaces that line up its columns.
pub fn printed_lines(statement: Statement) -> List<Text> {
  explain(statement).lines().map(line => line.words().list().join(" "))
}

// Divides those into the heading, each team's section, any for the shifts, and the workers'.
pub fn printed_sections(statement: Statement) -> List<List<Text>> {
  printed_lines(statement).split_where(line => line == "").map(section => copy section)
}
