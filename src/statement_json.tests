// The fields of the JSON that's written today. saved.tests opens what earlier versions wrote.
import json
import ./bonus { Statement, calculate }
import ./records { Stoppage, Week }
import ./report { explain }
import ./samples {
  evening_suvs_week, four_hours_by_a, one_shift_plant, one_shift_week, time, two_shift_plant,
  with_report, with_team_c,
}

test "the JSON names the teams that were stopped just once, under the team that stopped them" {
  stoppage = Stoppage { ..four_hours_by_a(), stopped: Frozen.of(["A", "B"]) }
  statement = calculate(one_shift_plant(), one_shift_week(2160, [stoppage]))
  expect statement.teams.map(team => team.assessment.pay.bonus) == [2640, 5280]

  saved = json.encode(statement)
  expect saved.count(`"stopped"`) == 1
  expect json.parse(saved)
      .at("teams")
      .item(0)
      .at("assessment")
      .at("own_stoppages")
      .item(0)
      .at("stopped")
      .json()
    == `["A","B"]`
  expect json.decode_strict<Statement>(saved) == statement
}

test "the JSON has the shifts, and reads back as the same statement" {
  (plant, week) = with_team_c(evening_suvs_week())
  statement = calculate(plant, week)
  saved = json.encode(statement)
  expect saved.contains(
    `"shifts":[{"name":"Day","teams":["A1","B1"],"bonus":10560.00,"reports":[{"shift":"Day",`
      + `"from":"2027-01-04 06:00","to":"2027-01-04 14:00","vehicles":{"Sedan":480}},`
  )
  expect saved.contains(`{"teams":["C"],"bonus":687.72,"reports":[]}]`)
  expect json.decode_strict<Statement>(saved) == statement
}

test "an overtime report is marked in print and in the JSON, and no other is" {
  var week = with_report("Day", time(:monday, 5, 50), time(:monday, 6))
  times = `"from":"2027-01-04 05:50","to":"2027-01-04 06:00"`
  expect json.encode(calculate(two_shift_plant(), week)).contains(times + `,"vehicles":{}}`)

  week.shift_reports[10].overtime = true
  statement = calculate(two_shift_plant(), week)
  (printed, saved) = (explain(statement), json.encode(statement))
  expect printed.contains(" 2027-01-04 05:50 for 10 min, overtime: no vehicles\n")
  expect saved.contains(times + `,"vehicles":{},"overtime":true}`)
  expect printed.count("overtime") == 1 and saved.count("overtime") == 1
  expect json.decode_strict<Statement>(saved) == statement
  expect json.decode_strict<Week>(json.encode(week)) == week
}
