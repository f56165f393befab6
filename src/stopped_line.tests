// Stoppages on the line of two_shifts.tests. Hours are Monday's, and "the report" is its Day's.
import ./bonus { Statement, calculate }
import ./checks { Problem }
import ./records { Plant, Stoppage, Week }
import ./samples {
  bonuses, minute, stoppage_on, time, two_shift_plant, two_shift_week, with_sedans,
}

fn pay(week: Week) -> Statement { calculate(two_shift_plant(grace_minutes: 10), week) }

// The report has this many Sedans.
fn week_with(sedans: Int, take stoppages: List<Stoppage>) -> Week {
  with_sedans(two_shift_week(stoppages), :monday, "Day", sedans)
}

test "a crew that's sent home keeps its bonus if it's entered for the hours that it was due" {
  var week = week_with(240, [stoppage_on(:monday, "B1", 10, 14)])
  expect bonuses(pay(week)) == [5280, 2640, 5280, 5280]

  for edit stint in week.attendance {
    if stint.to == minute(time(:monday, 14)) { stint.to = minute(time(:monday, 10)) }
  }

  expect bonuses(pay(week)) == [4752, 4752, 5280, 5280]
}

// Returns a team's own idle minutes, and those that are shown under each stoppage from elsewhere.
fn idle_and_excused(statement: Statement, team: Size) -> (Int, List<Int>) {
  assessment = statement.teams[team].assessment
  (assessment.tally.own_idle_minutes, assessment.excused_stoppages.map(each => Int(each.minutes)))
}

test "two teams that stop the line at once don't excuse each other" {
  statement =
    pay(week_with(240, [stoppage_on(:monday, "A1", 10, 14), stoppage_on(:monday, "B1", 10, 14)]))
  expect idle_and_excused(statement, each(0, 1)) == (1440, [0])
  expect bonuses(statement) == [2640, 2640, 5280, 5280]
}

test "another team's stoppage excuses just the minutes outside a team's own" {
  statement =
    pay(week_with(240, [stoppage_on(:monday, "A1", 10, 13), stoppage_on(:monday, "B1", 12, 14)]))
  expect idle_and_excused(statement, 0) == (1080, [360])
  expect idle_and_excused(statement, 1) == (720, [720])
  expect bonuses(statement) == [3300, 3960, 5280, 5280]
}

test "an outside cause excuses both teams, under the first stoppage of somebody else's" {
  var stoppages: List<Stoppage> = [
    stoppage_on(:monday, "A1", 10, 14),
    stoppage_on(:monday, "B1", 10, 14),
  ]
  if each(false, true) { stoppages.reverse() }
  stoppages.insert(each(0, 1, 2), stoppage_on(:monday, "Supplier", 12, 14))
  statement = pay(week_with(240, stoppages))
  expect idle_and_excused(statement, each(0, 1)) == (720, [720, 0])
  expect bonuses(statement) == [3960, 3960, 5280, 5280]
}

test "two teams that stop the line all week get nothing, and can't have earned anything" {
  var week =
    week_with(0, [stoppage_on(:monday, "A1", 0, 7 * 24), stoppage_on(:monday, "B1", 0, 7 * 24)])
  week.vehicles = Map()
  for edit report in week.shift_reports { report.vehicles = Map() }
  expect bonuses(pay(week)) == [0, 0, 7920, 7920]

  for edit stoppage in week.stoppages { stoppage.stopped = Frozen.of(["A1", "B1"]) }
  week.vehicles["Sedan"] = 1
  week.shift_reports[0].vehicles["Sedan"] = 1
  expect pay(week) fails Problem.earned_without_running("A1")
}
