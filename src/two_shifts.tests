// Whole weeks on a line with two shifts. A1 and B1 are on Day, from 06:00 to 14:00, and A2 and B2
// on Evening, from 14:00 to 22:00. Each has six workers, who attend from Monday to Friday.
// A1 and A2 share the station Doors, and B1 and B2 share Axles.
import json
import ./bonus { ShiftBonus, Statement, calculate }
import ./checks { Problem }
import ./records { Count, Defect, Plant, ShiftReport, Station, Stoppage, Team, Week }
import ./report { explain }
import ./samples {
  bonuses, empty_report, minute, printed_sections, refusal_of, sample_plant, sample_week, station,
  stint, stoppage_on, time, two_shift_plant, two_shift_week, with_sedans, with_team_c,
}

fn with_report(shift: Str, from: Int, to: Int) -> Week {
  var week = two_shift_week()
  week.shift_reports.push(empty_report(shift, from, to))
  week
}

test "a report's shift has to be one that a team names" {
  expect refusal_of(
    two_shift_plant(),
    with_report("Evning", time(:saturday, 14), time(:saturday, 22)),
  ) == `shift_reports[10]: "Evning" isn't any team's shift`
}

test "a plant without shifts takes no reports" {
  week = Week { ..sample_week(), shift_reports: [empty_report("Day", 0, 480)] }
  expect refusal_of(sample_plant(), week) == `shift_reports[0]: "Day" isn't any team's shift`
}

test "a report may pass midnight, but not either end of the week" {
  outside = "shift_reports[10]: isn't within the seven days from the week's start"
  expect refusal_of(two_shift_plant(), with_report("Day", time(:saturday, 22), time(:sunday, 24)))
    == "paid"
  expect refusal_of(
    two_shift_plant(),
    with_report("Day", time(:saturday, 22), time(:sunday, 24, 1)),
  ) == outside
  expect refusal_of(two_shift_plant(), with_report("Day", time(:monday, 0), time(:monday, 1)))
    == "paid"
  expect refusal_of(two_shift_plant(), with_report("Day", time(:monday, 0) - 1, time(:monday, 1)))
    == outside
}

test "two reports of one shift can't share a minute" {
  (from, to) = each(
    (time(:monday, 13, 59), time(:monday, 15)),
    (time(:monday, 5), time(:monday, 6, 1)),
    (time(:monday, 8), time(:monday, 9)),
    (time(:monday, 5), time(:monday, 15)),
  )

  expect refusal_of(two_shift_plant(), with_report("Day", from, to))
    == `shift_reports[0] and shift_reports[10] cover the same minutes of shift "Day"`
}

test "a report may touch those of its shift, and overlap another's" {
  expect refusal_of(two_shift_plant(), with_report("Day", time(:monday, 14), time(:tuesday, 6)))
    == "paid"
}

test "the reports have to add up to the week's vehicles" {
  var week = two_shift_week()
  (sedans, total) = each((840, 5160), (479, 4799))
  week.shift_reports[0].vehicles["Sedan"] = sedans
  expect refusal_of(two_shift_plant(), week)
    == "the shift reports add up to {total} of model \"Sedan\", but vehicles has 4800"
}

test "a model that's left out of the week's vehicles, or of the reports, counts as 0" {
  var week = two_shift_week()
  week.shift_reports[0].vehicles["SUV"] = 1
  expect refusal_of(two_shift_plant(), week)
    == `the shift reports add up to 1 of model "SUV", but vehicles has 0`
  week.shift_reports[0].vehicles["SUV"] = 0
  week.vehicles["Pickup"] = 1
  expect refusal_of(two_shift_plant(), week)
    == `the shift reports add up to 0 of model "Pickup", but vehicles has 1`
  week.vehicles["Pickup"] = 0
  expect refusal_of(two_shift_plant(), week) == "paid"
}

test "a plant with shifts needs reports, unless nothing was built" {
  week = Week { ..two_shift_week(), attendance: [], shift_reports: [] }
  expect calculate(two_shift_plant(), week) fails Problem.vehicles_differ("Sedan", 0, 4800)
  expect refusal_of(two_shift_plant(), Week { ..week, vehicles: Map() }) == "paid"
}

test "reports whose sum is too large for a count are refused with that sum" {
  var week = two_shift_week()
  for edit report in week.shift_reports { report.vehicles["Sedan"] = Int.max_value() }
  expect refusal_of(two_shift_plant(), week)
    == `the shift reports add up to 92233720368547758070 of model "Sedan", but vehicles has 4800`
}

// A1's first worker stays on after Monday's shift, until 16:00. That's attendance[120].
fn stays_on_in(team: Str) -> Week {
  var week = two_shift_week()
  week.attendance.push(stint("A1-1", team, time(:monday, 14), time(:monday, 16)))
  week
}

test "each minute attended needs a report of the team's own shift" {
  uncovered = `attendance[120]: has a minute that no report of shift "Day" covers`
  var week = stays_on_in("A1")
  expect refusal_of(two_shift_plant(), week) == uncovered

  // These leave out the last minute, the first, and one between two reports.
  spans = each<List<(Int, Int)>>([(0, 119)], [(1, 120)], [(0, 60), (61, 120)])
  for (from, to) in spans {
    week.shift_reports.push(empty_report("Day", time(:monday, 14, from), time(:monday, 14, to)))
  }

  expect refusal_of(two_shift_plant(), week) == uncovered
}

test "a worker's minutes can't be counted on two shifts at a handover" {
  var week = stays_on_in("A2")
  week.attendance[120].from = minute(time(:monday, 13, 45))
  week.shift_reports[1].from = minute(time(:monday, 13, 45))
  expect refusal_of(two_shift_plant(), week)
    == `attendance[0] and attendance[120] count the same minutes for worker "A1-1"`
}

// A2 stops the line for half of Tuesday's Evening shift.
fn evening_stoppage_week() -> Week {
  stoppage = stoppage_on(:tuesday, "A2", 14, 18)
  with_sedans(two_shift_week([stoppage]), :tuesday, "Evening", 240)
}

test "the evening's stoppage costs the day shift nothing" {
  statement = calculate(two_shift_plant(), evening_stoppage_week())
  expect bonuses(statement) == [5280, 5280, 2640, 5280] and statement.total == 18_480
  expect statement.teams[0].shares.map(share => share.amount) == [880, 880, 880, 880, 880, 880]
}

// Each Evening report has 240 Sedans and 198 SUVs.
fn evening_suvs_week() -> Week {
  var week = two_shift_week()
  for edit report in week.shift_reports {
    if report.shift == "Evening" {
      report.vehicles = Map.of_pairs([("Sedan", 240), ("SUV", 198)])
    }
  }

  week.vehicles = Map.of_pairs([("Sedan", 3600), ("SUV", 990)])
  week
}

test "each shift earns on its own mix, and a team without one on the whole week's" {
  (plant, week) = with_team_c(evening_suvs_week())
  statement = calculate(plant, week)
  expect bonuses(statement) == [5280, 5280, 6159.12, 6159.12, 687.72]
  expect statement.teams[2..4].all(team => team.assessment.pay.efficiency?.net == 105)
  expect statement.teams[4].assessment.tally.earned_minutes == 2295
  expect statement.total == 23_565.96
}

test "a team without a shift is excused only for the stoppages that it attends" {
  (plant, week) = with_team_c(evening_stoppage_week())
  expect bonuses(calculate(plant, with_team_c(two_shift_week()).1))[4] == 880
  expect bonuses(calculate(plant, week))[4] == 1043.24

  after_c_left = stoppage_on(:tuesday, "A2", 18, 22)
  expect bonuses(calculate(plant, Week { ..week, stoppages: [after_c_left] }))[4] == 660
}

test "a further stoppage makes good a team without a shift that was left short of work" {
  (plant, usual) = with_team_c(two_shift_week())
  with_grace = Plant { ..plant, grace_minutes: 10 }
  var week = usual
  week.stoppages.push(stoppage_on(:tuesday, "A2", 18, 22))
  week.shift_reports[3].vehicles["Sedan"] = 240
  week.vehicles["Sedan"] = 4560
  expect bonuses(calculate(with_grace, week)) == [5280, 5280, 2640, 5280, 660]

  starved = stoppage_on(:wednesday, "A2", 10, 12)
  week.stoppages.push(Stoppage { ..starved, stopped: Frozen.of(["C"]) })
  expect bonuses(calculate(with_grace, week)) == [5280, 5280, 2640, 5280, 880]
}

test "a station needs standards only for the models that its team earns on" {
  (plant, week) = with_team_c(evening_suvs_week())
  trunks = Station { name: "Trunks", standard_minutes: Map.of_pairs([("Sedan", 0)]) }
  var in_b1 = copy plant, in_b2 = copy plant
  in_b1.teams[1].stations.push(trunks)
  in_b2.teams[3].stations.push(trunks)
  expect calculate(in_b1, week) == calculate(plant, week)
  expect calculate(in_b2, week) fails Problem.no_standard("Trunks", "SUV")
}

test "a stoppage over the handover and a repair for the other shift are both excused" {
  var week = two_shift_week()
  week.stoppages.push(stoppage_on(:tuesday, "A1", 13, 15))
  week.defects.push(Defect { caused_by: "A1", rework_minutes: 360, repaired_by: "A2" })
  for at in 2..=3 { week.shift_reports[at].vehicles["Sedan"] = 420 }
  week.vehicles["Sedan"] = 4680

  teams = calculate(two_shift_plant(), week).teams
  (a1, a2) = (teams[0].assessment, teams[2].assessment)
  expect a1.tally.own_idle_minutes == 360 and a1.pay.bonus == 3600
  expect a2.tally.available_minutes == 13_680 and a2.pay.bonus == 5742
}

test "a worker who stays on with the next crew has one total" {
  statement = calculate(two_shift_plant(), stays_on_in("A2"))
  expect bonuses(statement) == [5280, 5280, 5103.05, 5280]
  expect statement.workers[0].total == 922.17
  expect statement.workers[0].parts.map(part => "{part.amount} from {part.team}")
    == ["880.00 from A1", "42.17 from A2"]
}

test "overtime that has a report is paid, even as one entry that spans two reports" {
  var week = stays_on_in("A1")
  week.shift_reports.push(empty_report("Day", time(:monday, 14), time(:monday, 16)))
  if each(false, true) { week.attendance[0].to = week.attendance.remove(120).to }

  statement = calculate(two_shift_plant(), week)
  expect bonuses(statement) == [5103.05, 5280, 5280, 5280]
  expect statement.workers[0].total == 885.65
}

// Nobody attends A3.
fn with_team_a3(shift: Text?, doors: Station = station("Doors")) -> Plant {
  var plant = two_shift_plant()
  plant.teams.push(Team { name: "A3", shift, stations: [doors] })
  plant
}

test "a station is shared only by teams that each have a different shift" {
  var plant = with_team_a3(each<Text?>("Day", "Evening", none))
  if each(false, true) { plant.teams.reverse() }
  expect calculate(plant, two_shift_week()) fails Problem.repeated_station("Doors")
}

test "a team with a shift can't list a station twice" {
  var plant = two_shift_plant()
  plant.teams[0].stations.push(station("Doors"))
  expect calculate(plant, two_shift_week()) fails Problem.repeated_station("Doors")
}

test "a third shift may share a station, with its standards in any order" {
  reordered = Station { name: "Doors", standard_minutes: Map.of_pairs([("SUV", 8), ("Sedan", 6)]) }
  statement = calculate(with_team_a3("Night", each(station("Doors"), reordered)), two_shift_week())
  expect bonuses(statement) == [5280, 5280, 5280, 5280, 0] and statement.total == 21_120
}

test "a shared station has the same standards in each team, even for a model that wasn't built" {
  sedans_only = Station { name: "Doors", standard_minutes: Map.of_pairs([("Sedan", 6)]) }
  doors = each(station("Doors", sedan: 6.5), station("Doors", suv: 8.001), sedans_only)
  expect refusal_of(with_team_a3("Night", doors), two_shift_week())
    == `station "Doors" doesn't have the same standard minutes in each team that lists it`
}

test "each shift has its teams, the sum of their bonuses, and its reports" {
  week = evening_stoppage_week()
  reports = week.shift_reports.group_by(report => report.shift)
  expect calculate(two_shift_plant(), week).shifts == [
    ShiftBonus { name: "Day", teams: ["A1", "B1"], bonus: 10_560, reports: reports["Day"] },
    ShiftBonus { name: "Evening", teams: ["A2", "B2"], bonus: 7920, reports: reports["Evening"] },
  ]
}

test "the order of the reports changes nothing, however they order their models" {
  var mixed = evening_suvs_week()
  mixed.shift_reports[9].vehicles = Map.of_pairs([("SUV", 198), ("Sedan", 240)])
  week = each(evening_stoppage_week(), mixed)
  reversed = Week { ..week, shift_reports: week.shift_reports.reversed() }
  expect json.encode(calculate(two_shift_plant(), reversed))
    == json.encode(calculate(two_shift_plant(), week))
}

test "shifts are in the order in which the plant first names them, and teams with none are last" {
  (plant, week) = with_team_c(evening_suvs_week())
  shifts = calculate(Plant { ..plant, teams: plant.teams.reversed() }, week).shifts
  expect shifts.map(shift => shift.name) == ["Evening", "Day", none]
  expect shifts[2] == ShiftBonus { name: none, teams: ["C"], bonus: 687.72, reports: [] }
}

test "a shift that didn't work is still listed" {
  expect calculate(with_team_a3("Night"), two_shift_week()).shifts[2]
    == ShiftBonus { name: "Night", teams: ["A3"], bonus: 0, reports: [] }
}

test "the JSON has the shifts, and reads back as the same statement" {
  (plant, week) = with_team_c(evening_suvs_week())
  statement = calculate(plant, week)
  saved = json.encode(statement)
  expect saved.contains(
    `"shifts":[{"name":"Day","teams":["A1","B1"],"bonus":10560.00,"reports":[{"shift":"Day",`
      + `"from":"2027-01-04 06:00","to":"2027-01-04 14:00","vehicles":{"Sedan":480}},`
  )
  expect saved.contains(`{"teams":["C"],"bonus":687.72,"reports":[]}]`)
  expect json.decode_strict<Statement>(saved) == statement
}

test "a team is headed by its shift, and its lines have that shift's counts" {
  (plant, week) = with_team_c(evening_suvs_week())
  (title, models) = each<(Text, List<Text>)>(
    ("Team A1, shift Day", ["Sedan 14,400 2,400"]),
    ("Team A2, shift Evening", ["Sedan 7,200 1,200", "SUV 7,920 990"]),
    ("Team C", ["Sedan 1,800 3,600", "SUV 495 990"]),
  )

  section = printed_sections(calculate(plant, week)).filter(lines => lines[0] == title)[0]
  expect section
      .filter(line => line.contains(" built x "))
      .map(line => Text(line.cut_text(" built").0))
    == models
}

test "an overtime report is marked in print and in the JSON, and no other is" {
  var week = with_report("Day", time(:monday, 5, 50), time(:monday, 6))
  times = `"from":"2027-01-04 05:50","to":"2027-01-04 06:00"`
  expect json.encode(calculate(two_shift_plant(), week)).contains(times + `,"vehicles":{}}`)

  week.shift_reports[10].overtime = true
  statement = calculate(two_shift_plant(), week)
  (printed, saved) = (explain(statement), json.encode(statement))
  expect printed.contains(" 2027-01-04 05:50 for 10 min, overtime: no vehicles\n")
  expect saved.contains(times + `,"vehicles":{},"overtime":true}`)
  expect printed.count("overtime") == 1 and saved.count("overtime") == 1
  expect json.decode_strict<Statement>(saved) == statement
  expect json.decode_strict<Week>(json.encode(week)) == week
}
