// Which shift reports are refused, and which attendance they have to cover.
import ./bonus { calculate }
import ./problems { Problem }
import ./records { Stoppage, Week }
import ./samples {
  bonuses, empty_report, line_stoppage, refusal_of, sample_plant, sample_week, stays_on_in,
  stoppage_on, time, two_shift_plant, two_shift_week, with_report, with_sedans,
}

test "a report's shift has to be one that a team names" {
  expect refusal_of(
    two_shift_plant(),
    with_report("Evning", time(:saturday, 14), time(:saturday, 22)),
  ) == `shift_reports[10]: "Evning" isn't any team's shift`
}

test "a plant without shifts takes no reports" {
  week = Week { ..sample_week(), shift_reports: [empty_report("Day", 0, 480)] }
  expect refusal_of(sample_plant(), week) == `shift_reports[0]: "Day" isn't any team's shift`
}

test "a report may pass midnight, but not either end of the week" {
  outside = "shift_reports[10]: isn't within the seven days from the week's start"
  expect refusal_of(two_shift_plant(), with_report("Day", time(:saturday, 22), time(:sunday, 24)))
    == "paid"
  expect refusal_of(
    two_shift_plant(),
    with_report("Day", time(:saturday, 22), time(:sunday, 24, 1)),
  ) == outside
  expect refusal_of(two_shift_plant(), with_report("Day", time(:monday, 0), time(:monday, 1)))
    == "paid"
  expect refusal_of(two_shift_plant(), with_report("Day", time(:monday, 0) - 1, time(:monday, 1)))
    == outside
}

test "two reports of one shift can't share a minute" {
  (from, to) = each(
    (time(:monday, 13, 59), time(:monday, 15)),
    (time(:monday, 5), time(:monday, 6, 1)),
    (time(:monday, 8), time(:monday, 9)),
    (time(:monday, 5), time(:monday, 15)),
  )

  expect refusal_of(two_shift_plant(), with_report("Day", from, to))
    == `shift_reports[0] and shift_reports[10] cover the same minutes of shift "Day"`
}

test "a report may touch those of its shift, and overlap another's" {
  expect refusal_of(two_shift_plant(), with_report("Day", time(:monday, 14), time(:tuesday, 6)))
    == "paid"
}

test "the reports have to add up to the week's vehicles" {
  var week = two_shift_week()
  (sedans, total) = each((840, 5160), (479, 4799))
  week.shift_reports[0].vehicles["Sedan"] = sedans
  expect refusal_of(two_shift_plant(), week)
    == "the shift reports add up to {total} of model \"Sedan\", but vehicles has 4800"
}

test "a model that's left out of the week's vehicles, or of the reports, counts as 0" {
  var week = two_shift_week()
  week.shift_reports[0].vehicles["SUV"] = 1
  expect refusal_of(two_shift_plant(), week)
    == `the shift reports add up to 1 of model "SUV", but vehicles has 0`
  week.shift_reports[0].vehicles["SUV"] = 0
  week.vehicles["Pickup"] = 1
  expect refusal_of(two_shift_plant(), week)
    == `the shift reports add up to 0 of model "Pickup", but vehicles has 1`
  week.vehicles["Pickup"] = 0
  expect refusal_of(two_shift_plant(), week) == "paid"
}

test "a plant with shifts needs reports, unless nothing was built" {
  week = Week { ..two_shift_week(), attendance: [], shift_reports: [] }
  expect calculate(two_shift_plant(), week) fails Problem.vehicles_differ("Sedan", 0, 4800)
  expect refusal_of(two_shift_plant(), Week { ..week, vehicles: Map() }) == "paid"
}

test "reports whose sum is too large for a count are refused with that sum" {
  var week = two_shift_week()
  for edit report in week.shift_reports { report.vehicles["Sedan"] = Int.max_value() }
  expect refusal_of(two_shift_plant(), week)
    == `the shift reports add up to 92233720368547758070 of model "Sedan", but vehicles has 4800`
}

test "each minute attended needs a report of the team's own shift" {
  uncovered = `attendance[120]: has a minute that no report of shift "Day" covers`
  var week = stays_on_in("A1")
  expect refusal_of(two_shift_plant(), week) == uncovered

  // These leave out the last minute, the first, and one between two reports.
  spans = each<List<(Int, Int)>>([(0, 119)], [(1, 120)], [(0, 60), (61, 120)])
  for (from, to) in spans {
    week.shift_reports.push(empty_report("Day", time(:monday, 14, from), time(:monday, 14, to)))
  }

  expect refusal_of(two_shift_plant(), week) == uncovered
}

// The rest compares reports with stoppages. "The report" is Day's on Monday, which has these
// Sedans.
fn week_with(sedans: Int, take stoppages: List<Stoppage>) -> Week {
  with_sedans(two_shift_week(stoppages), :monday, "Day", sedans)
}

fn built_while_stopped(report: Int, stoppage: Int) -> Text {
  "shift_reports[{report}] has vehicles, but lies wholly within stoppages[{stoppage}], which "
    + "stopped the whole line"
}

test "a supplier's hour that's mistyped as ending the next day is refused" {
  expect refusal_of(
    two_shift_plant(grace_minutes: 10),
    week_with(420, [stoppage_on(:monday, "Supplier", 6, 24 + 7)]),
  ) == built_while_stopped(0, 0)
}

test "no vehicle is built within one stoppage of the whole line, even with equal ends" {
  var week =
    week_with(1, [stoppage_on(:monday, each("Supplier", "A1", "A2"), each(0, 6), each(14, 7 * 24))])
  week.shift_reports[0].overtime = each(false, true)
  expect refusal_of(two_shift_plant(grace_minutes: 10), week) == built_while_stopped(0, 0)
}

test "the refusal names the report, and the stoppage that it lies within" {
  of_one_team = Stoppage { ..stoppage_on(:monday, "Supplier", 14, 22), stopped: Frozen.of(["A2"]) }
  week = week_with(480, [
    of_one_team,
    stoppage_on(:monday, "A1", 14, 15),
    stoppage_on(:monday, "B1", 13, 23),
  ])
  expect refusal_of(two_shift_plant(grace_minutes: 10), week) == built_while_stopped(1, 2)
}

test "a report may lie within a stoppage if its counts are 0" {
  week = week_with(0, [stoppage_on(:monday, "Supplier", 6, 14)])
  expect bonuses(calculate(two_shift_plant(grace_minutes: 10), week))[0] == 5280
}

test "a report may have vehicles if one of its minutes is outside the stoppage" {
  (from, to) = each((0, 479), (1, 480))
  week = week_with(1, [line_stoppage("Supplier", from, to)])
  expect bonuses(calculate(two_shift_plant(grace_minutes: 10), week))[0] == 5280
}

test "a report isn't compared with two stoppages together, or with one that names its teams" {
  every_team = Stoppage {
    ..stoppage_on(:monday, "Supplier", 6, 14),
    stopped: Frozen.of(["A1", "B1", "A2", "B2"]),
  }

  stoppages = each<List<Stoppage>>(
    [stoppage_on(:monday, "Supplier", 6, 10), stoppage_on(:monday, "Supplier", 10, 14)],
    [every_team],
  )
  week = week_with(1, stoppages)
  expect bonuses(calculate(two_shift_plant(grace_minutes: 10), week))[0] == 5287.92
}
