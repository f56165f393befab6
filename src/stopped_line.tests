// Stoppages on the line of two_shifts.tests. Hours are Monday's, and "the report" is its Day's.
import ./bonus { Statement, calculate }
import ./records { Plant, Stoppage, Week }
import ./samples {
  bonuses, minute, stoppage_on, time, two_shift_plant, two_shift_week, with_sedans,
}

fn pay(week: Week) -> Statement { calculate(two_shift_plant(grace_minutes: 10), week) }

// The report has this many Sedans.
fn week_with(sedans: Int, take stoppages: List<Stoppage>) -> Week {
  with_sedans(two_shift_week(stoppages), :monday, "Day", sedans)
}

test "a crew that's sent home keeps its bonus if it's entered for the hours that it was due" {
  var week = week_with(240, [stoppage_on(:monday, "B1", 10, 14)])
  expect bonuses(pay(week)) == [5280, 2640, 5280, 5280]

  for edit stint in week.attendance {
    if stint.to == minute(time(:monday, 14)) { stint.to = minute(time(:monday, 10)) }
  }

  expect bonuses(pay(week)) == [4752, 4752, 5280, 5280]
}
