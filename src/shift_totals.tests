// The statement's lines for the shifts.
import json
import ./bonus { ShiftBonus, calculate }
import ./records { Plant, Week }
import ./samples {
  bonuses, evening_stoppage_week, evening_suvs_week, printed_sections, two_shift_plant,
  two_shift_week, with_team_a3, with_team_c,
}

test "each shift has its teams, the sum of their bonuses, and its reports" {
  week = evening_stoppage_week()
  reports = week.shift_reports.group_by(report => report.shift)
  expect calculate(two_shift_plant(), week).shifts == [
    ShiftBonus { name: "Day", teams: ["A1", "B1"], bonus: 10_560, reports: reports["Day"] },
    ShiftBonus { name: "Evening", teams: ["A2", "B2"], bonus: 7920, reports: reports["Evening"] },
  ]
}

test "the order of the reports changes nothing, however they order their models" {
  var mixed = evening_suvs_week()
  mixed.shift_reports[9].vehicles = Map.of_pairs([("SUV", 198), ("Sedan", 240)])
  week = each(evening_stoppage_week(), mixed)
  reversed = Week { ..week, shift_reports: week.shift_reports.reversed() }
  expect json.encode(calculate(two_shift_plant(), reversed))
    == json.encode(calculate(two_shift_plant(), week))
}

test "shifts are in the order in which the plant first names them, and teams with none are last" {
  (plant, week) = with_team_c(evening_suvs_week())
  shifts = calculate(Plant { ..plant, teams: plant.teams.reversed() }, week).shifts
  expect shifts.map(shift => shift.name) == ["Evening", "Day", none]
  expect shifts[2] == ShiftBonus { name: none, teams: ["C"], bonus: 687.72, reports: [] }
}

test "a shift that didn't work is still listed" {
  expect calculate(with_team_a3("Night"), two_shift_week()).shifts[2]
    == ShiftBonus { name: "Night", teams: ["A3"], bonus: 0, reports: [] }
}

test "a shift that's named No shift is kept apart from the teams that have none" {
  (usual_plant, usual_week) = with_team_c(two_shift_week())
  var plant = usual_plant, week = usual_week
  for at in 2..4 { plant.teams[at].shift = "No shift" }
  for edit report in week.shift_reports {
    if report.shift == "Evening" { report.shift = "No shift" }
  }

  statement = calculate(plant, week)
  expect bonuses(statement) == [5280, 5280, 5280, 5280, 880]
  expect statement.shifts.map(shift => shift.reports.size) == [5, 5, 0]
  lines = printed_sections(statement).filter(section => section[0] == "Shifts")[0]
  expect lines.filter(line => not line.starts_with("Report"))
    == ["Shifts", "Day 10,560.00 A1, B1", "No shift 10,560.00 A2, B2", "No shift 880.00 C"]

  saved = json.encode(statement)
  expect saved.contains(`{"name":"No shift","teams":["A2","B2"],"bonus":10560.00,`)
  expect saved.contains(`{"teams":["C"],"bonus":880.00,"reports":[]}]`)
}
