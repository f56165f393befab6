// Whole weeks on a line with two shifts. A1 and B1 are on Day, from 06:00 to 14:00, and A2 and B2
// on Evening, from 14:00 to 22:00. Each has six workers, who attend from Monday to Friday.
// A1 and A2 share the station Doors, and B1 and B2 share Axles.
import json
import ./bonus { ShiftBonus, Statement, calculate }
import ./checks { Problem }
import ./records { Count, Defect, Plant, ShiftReport, Station, Stoppage, Team, Week }
import ./samples {
  bonuses, empty_report, evening_stoppage_week, evening_suvs_week, stays_on_in, stoppage_on, time,
  two_shift_plant, two_shift_week, with_team_a3, with_team_c,
}

test "the evening's stoppage costs the day shift nothing" {
  statement = calculate(two_shift_plant(), evening_stoppage_week())
  expect bonuses(statement) == [5280, 5280, 2640, 5280] and statement.total == 18_480
  expect statement.teams[0].shares.map(share => share.amount) == [880, 880, 880, 880, 880, 880]
}

test "each shift earns on its own mix, and a team without one on the whole week's" {
  (plant, week) = with_team_c(evening_suvs_week())
  statement = calculate(plant, week)
  expect bonuses(statement) == [5280, 5280, 6159.12, 6159.12, 687.72]
  expect statement.teams[2..4].all(team => team.assessment.pay.efficiency?.net == 105)
  expect statement.teams[4].assessment.tally.earned_minutes == 2295
  expect statement.total == 23_565.96
}

test "a team without a shift is excused only for the stoppages that it attends" {
  (plant, week) = with_team_c(evening_stoppage_week())
  expect bonuses(calculate(plant, with_team_c(two_shift_week()).1))[4] == 880
  expect bonuses(calculate(plant, week))[4] == 1043.24

  after_c_left = stoppage_on(:tuesday, "A2", 18, 22)
  expect bonuses(calculate(plant, Week { ..week, stoppages: [after_c_left] }))[4] == 660
}

test "a station needs standards only for the models that its team earns on" {
  (plant, week) = with_team_c(evening_suvs_week())
  trunks = Station { name: "Trunks", standard_minutes: Map.of_pairs([("Sedan", 0)]) }
  var in_b1 = copy plant, in_b2 = copy plant
  in_b1.teams[1].stations.push(trunks)
  in_b2.teams[3].stations.push(trunks)
  expect calculate(in_b1, week) == calculate(plant, week)
  expect calculate(in_b2, week) fails Problem.no_standard("Trunks", "SUV")
}

test "a stoppage over the handover and a repair for the other shift are both excused" {
  var week = two_shift_week()
  week.stoppages.push(stoppage_on(:tuesday, "A1", 13, 15))
  week.defects.push(Defect { caused_by: "A1", rework_minutes: 360, repaired_by: "A2" })
  for at in 2..=3 { week.shift_reports[at].vehicles["Sedan"] = 420 }
  week.vehicles["Sedan"] = 4680

  teams = calculate(two_shift_plant(), week).teams
  (a1, a2) = (teams[0].assessment, teams[2].assessment)
  expect a1.tally.own_idle_minutes == 360 and a1.pay.bonus == 3600
  expect a2.tally.available_minutes == 13_680 and a2.pay.bonus == 5742
}

test "a worker who stays on with the next crew has one total" {
  statement = calculate(two_shift_plant(), stays_on_in("A2"))
  expect bonuses(statement) == [5280, 5280, 5103.05, 5280]
  expect statement.workers[0].total == 922.17
  expect statement.workers[0].parts.map(part => "{part.amount} from {part.team}")
    == ["880.00 from A1", "42.17 from A2"]
}

test "overtime that has a report is paid, even as one entry that spans two reports" {
  var week = stays_on_in("A1")
  week.shift_reports.push(empty_report("Day", time(:monday, 14), time(:monday, 16)))
  if each(false, true) { week.attendance[0].to = week.attendance.remove(120).to }

  statement = calculate(two_shift_plant(), week)
  expect bonuses(statement) == [5103.05, 5280, 5280, 5280]
  expect statement.workers[0].total == 885.65
}

test "each shift has its teams, the sum of their bonuses, and its reports" {
  week = evening_stoppage_week()
  reports = week.shift_reports.group_by(report => report.shift)
  expect calculate(two_shift_plant(), week).shifts == [
    ShiftBonus { name: "Day", teams: ["A1", "B1"], bonus: 10_560, reports: reports["Day"] },
    ShiftBonus { name: "Evening", teams: ["A2", "B2"], bonus: 7920, reports: reports["Evening"] },
  ]
}

test "the order of the reports changes nothing, however they order their models" {
  var mixed = evening_suvs_week()
  mixed.shift_reports[9].vehicles = Map.of_pairs([("SUV", 198), ("Sedan", 240)])
  week = each(evening_stoppage_week(), mixed)
  reversed = Week { ..week, shift_reports: week.shift_reports.reversed() }
  expect json.encode(calculate(two_shift_plant(), reversed))
    == json.encode(calculate(two_shift_plant(), week))
}

test "shifts are in the order in which the plant first names them, and teams with none are last" {
  (plant, week) = with_team_c(evening_suvs_week())
  shifts = calculate(Plant { ..plant, teams: plant.teams.reversed() }, week).shifts
  expect shifts.map(shift => shift.name) == ["Evening", "Day", none]
  expect shifts[2] == ShiftBonus { name: none, teams: ["C"], bonus: 687.72, reports: [] }
}

test "a shift that didn't work is still listed" {
  expect calculate(with_team_a3("Night"), two_shift_week()).shifts[2]
    == ShiftBonus { name: "Night", teams: ["A3"], bonus: 0, reports: [] }
}
