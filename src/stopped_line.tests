// Stoppages on the line of two_shifts.tests. Hours are Monday's, and "the report" is its Day's.
import ./bonus { Statement, calculate }
import ./records { Plant, Stoppage, Week }
import ./samples { line_stoppage, minute }
import ./two_shifts { bonuses, time, usual_plant, usual_week }

fn pay(week: Week) -> Statement {
  calculate(Plant { ..usual_plant(), outside_causes: ["Supplier"], grace_minutes: 10 }, week)
}

fn stop(caused_by: Str, from_hour: Int, to_hour: Int) -> Stoppage {
  line_stoppage(caused_by, time(:monday, from_hour), time(:monday, to_hour))
}

// The report has this many Sedans.
fn week_with(sedans: Int, take stoppages: List<Stoppage>) -> Week {
  var week = Week { ..usual_week(), stoppages }
  week.shift_reports[0].vehicles["Sedan"] = sedans
  week.vehicles["Sedan"] = 4320 + sedans
  week
}

test "a crew that's sent home keeps its bonus if it's entered for the hours that it was due" {
  var week = week_with(240, [stop("B1", 10, 14)])
  expect bonuses(pay(week)) == [5280, 2640, 5280, 5280]

  for edit stint in week.attendance {
    if stint.to == minute(time(:monday, 14)) { stint.to = minute(time(:monday, 10)) }
  }

  expect bonuses(pay(week)) == [4752, 4752, 5280, 5280]
}
