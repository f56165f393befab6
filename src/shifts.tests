// Which vehicles and minutes count for a team on a shift, and for a team without one.
import ./bonus { calculate }
import ./problems { Problem }
import ./records { Defect, Station, Week }
import ./samples {
  bonuses, efficiency_and_bonus, empty_report, evening_stoppage_week, evening_suvs_week,
  stays_on_in, stoppage_on, time, two_shift_plant, two_shift_week, with_report, with_team_c,
}

test "the evening's stoppage costs the day shift nothing" {
  statement = calculate(two_shift_plant(), evening_stoppage_week())
  expect bonuses(statement) == [5280, 5280, 2640, 5280] and statement.total == 18_480
  expect statement.teams[0].shares.map(share => share.amount) == [880, 880, 880, 880, 880, 880]
}

test "each shift earns on its own mix, and a team without one on the whole week's" {
  (plant, week) = with_team_c(evening_suvs_week())
  statement = calculate(plant, week)
  expect bonuses(statement) == [5280, 5280, 6159.12, 6159.12, 687.72]
  expect statement.teams[2..4].all(team => team.assessment.pay.efficiency?.net == 105)
  expect statement.teams[4].assessment.tally.earned_minutes == 2295
  expect statement.total == 23_565.96
}

test "a team without a shift is excused only for the stoppages that it attends" {
  (plant, week) = with_team_c(evening_stoppage_week())
  expect bonuses(calculate(plant, with_team_c(two_shift_week()).1))[4] == 880
  expect bonuses(calculate(plant, week))[4] == 1043.24

  after_c_left = stoppage_on(:tuesday, "A2", 18, 22)
  expect bonuses(calculate(plant, Week { ..week, stoppages: [after_c_left] }))[4] == 660
}

test "a station needs standards only for the models that its team earns on" {
  (plant, week) = with_team_c(evening_suvs_week())
  trunks = Station { name: "Trunks", standard_minutes: Map.of_pairs([("Sedan", 0)]) }
  var in_b1 = copy plant, in_b2 = copy plant
  in_b1.teams[1].stations.push(trunks)
  in_b2.teams[3].stations.push(trunks)
  expect calculate(in_b1, week) == calculate(plant, week)
  expect calculate(in_b2, week) fails Problem.no_standard("Trunks", "SUV")
}

test "a stoppage over the handover and a repair for the other shift are both excused" {
  var week = two_shift_week()
  week.stoppages.push(stoppage_on(:tuesday, "A1", 13, 15))
  week.defects.push(Defect { caused_by: "A1", rework_minutes: 360, repaired_by: "A2" })
  for at in 2..=3 { week.shift_reports[at].vehicles["Sedan"] = 420 }
  week.vehicles["Sedan"] = 4680

  teams = calculate(two_shift_plant(), week).teams
  (a1, a2) = (teams[0].assessment, teams[2].assessment)
  expect a1.tally.own_idle_minutes == 360 and a1.pay.bonus == 3600
  expect a2.tally.available_minutes == 13_680 and a2.pay.bonus == 5742
}

test "overtime that has a report is paid, even as one entry that spans two reports" {
  var week = stays_on_in("A1")
  week.shift_reports.push(empty_report("Day", time(:monday, 14), time(:monday, 16)))
  if each(false, true) { week.attendance[0].to = week.attendance.remove(120).to }

  statement = calculate(two_shift_plant(), week)
  expect bonuses(statement) == [5103.05, 5280, 5280, 5280]
  expect statement.workers[0].total == 885.65
}

test "a team earns on its shift's report even if nobody attended it" {
  var week = with_report("Day", time(:saturday, 6), time(:saturday, 7))
  week.shift_reports[10].vehicles["Sedan"] = 24
  week.vehicles["Sedan"] += 24
  statement = calculate(two_shift_plant(), week)
  expect efficiency_and_bonus(statement.teams[each(0, 1)].assessment) == "101.00%, 5456.88"
  expect bonuses(statement)[2..] == [5280, 5280] and statement.total == 21_473.76
}
