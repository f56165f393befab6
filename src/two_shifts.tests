// Whole weeks on a line with two shifts. A1 and B1 are on Day, from 06:00 to 14:00, and A2 and B2
// on Evening, from 14:00 to 22:00. Each has six workers, who attend from Monday to Friday.
import ./bonus { calculate }
import ./checks { Problem }
import ./pay { EarnedMinutes }
import ./records { Plant, ShiftReport, Station, Team, Week }
import ./samples { minute, sample_scheme, stint }

type Weekday = monday | tuesday | wednesday | thursday | friday | saturday | sunday

// The samples count their minutes from Monday at 06:00.
fn time(day: Weekday, hour: Int, minutes: Int = 0) -> Int {
  (24 * Int(day) + hour - 6) * 60 + minutes
}

fn station(name: Str, sedan: EarnedMinutes = 6, suv: EarnedMinutes = 8) -> Station {
  Station { name, standard_minutes: Map.of_pairs([("Sedan", sedan), ("SUV", suv)]) }
}

fn usual_plant() -> Plant {
  Plant {
    scheme: sample_scheme(),
    teams: [
      Team { name: "A1", shift: "Day", stations: [station("Doors")] },
      Team { name: "B1", shift: "Day", stations: [station("Axles")] },
      Team { name: "A2", shift: "Evening", stations: [station("Seats")] },
      Team { name: "B2", shift: "Evening", stations: [station("Wheels")] },
    ],
  }
}

fn empty_report(shift: Str, from: Int, to: Int) -> ShiftReport {
  ShiftReport { shift, from: minute(from), to: minute(to) }
}

// It has ten reports of 480 Sedans, in time order. A worker's id is such as "A1-6".
fn usual_week() -> Week {
  var week = Week {
    starts: minute(time(:monday, 0)),
    vehicles: Map.of_pairs([("Sedan", 4800)]),
    workers: Map(),
    attendance: [],
  }

  for day in Weekday.all[..5] {
    for (shift, hour) in [("Day", 6), ("Evening", 14)] {
      (from, to) = (time(day, hour), time(day, hour + 8))
      vehicles = Map<Text, records.Count>.of_pairs([("Sedan", 480)])
      week.shift_reports.push(ShiftReport { ..empty_report(shift, from, to), vehicles })
      for team in usual_plant().teams.filter(each => each.shift == shift) {
        for number in 1..=6 {
          id = "{team.name}-{number}"
          week.workers[id] = "Worker"
          week.attendance.push(stint(id, team.name, from, to))
        }
      }
    }
  }

  week
}

fn with_report(shift: Str, from: Int, to: Int) -> Week {
  var week = usual_week()
  week.shift_reports.push(empty_report(shift, from, to))
  week
}

fn refusal_of(week: Week, plant: Plant = usual_plant()) -> Text {
  _ = calculate(plant, week) catch Problem(problem) { return problem.text() }
  "paid"
}

test "a report's shift has to be one that a team names" {
  expect refusal_of(with_report("Evning", time(:saturday, 14), time(:saturday, 22)))
    == `shift_reports[10]: "Evning" isn't any team's shift`
}

test "a plant without shifts takes no reports" {
  week = Week { ..samples.sample_week(), shift_reports: [empty_report("Day", 0, 480)] }
  expect refusal_of(week, samples.sample_plant())
    == `shift_reports[0]: "Day" isn't any team's shift`
}

test "a report may pass midnight, but not either end of the week" {
  outside = "shift_reports[10]: isn't within the seven days from the week's start"
  expect refusal_of(with_report("Day", time(:saturday, 22), time(:sunday, 24))) == "paid"
  expect refusal_of(with_report("Day", time(:saturday, 22), time(:sunday, 24, 1))) == outside
  expect refusal_of(with_report("Day", time(:monday, 0), time(:monday, 1))) == "paid"
  expect refusal_of(with_report("Day", time(:monday, 0) - 1, time(:monday, 1))) == outside
}

test "two reports of one shift can't share a minute" {
  (from, to) = each(
    (time(:monday, 13, 59), time(:monday, 15)),
    (time(:monday, 5), time(:monday, 6, 1)),
    (time(:monday, 8), time(:monday, 9)),
    (time(:monday, 5), time(:monday, 15)),
  )

  expect refusal_of(with_report("Day", from, to))
    == `shift_reports[0] and shift_reports[10] cover the same minutes of shift "Day"`
}

test "a report may touch those of its shift, and overlap another's" {
  expect refusal_of(with_report("Day", time(:monday, 14), time(:tuesday, 6))) == "paid"
}

test "the reports have to add up to the week's vehicles" {
  var week = usual_week()
  (sedans, total) = each((840, 5160), (479, 4799))
  week.shift_reports[0].vehicles["Sedan"] = sedans
  expect refusal_of(week)
    == "the shift reports add up to {total} of model \"Sedan\", but vehicles has 4800"
}

test "a model that's left out of the week's vehicles, or of the reports, counts as 0" {
  var week = usual_week()
  week.shift_reports[0].vehicles["SUV"] = 1
  expect refusal_of(week) == `the shift reports add up to 1 of model "SUV", but vehicles has 0`
  week.shift_reports[0].vehicles["SUV"] = 0
  week.vehicles["Pickup"] = 1
  expect refusal_of(week) == `the shift reports add up to 0 of model "Pickup", but vehicles has 1`
  week.vehicles["Pickup"] = 0
  expect refusal_of(week) == "paid"
}

test "a plant with shifts needs reports, unless nothing was built" {
  week = Week { ..usual_week(), attendance: [], shift_reports: [] }
  expect calculate(usual_plant(), week) fails Problem.vehicles_differ("Sedan", 0, 4800)
  expect refusal_of(Week { ..week, vehicles: Map() }) == "paid"
}

test "reports whose sum is too large for a count are refused with that sum" {
  var week = usual_week()
  for edit report in week.shift_reports { report.vehicles["Sedan"] = Int.max_value() }
  expect refusal_of(week)
    == `the shift reports add up to 92233720368547758070 of model "Sedan", but vehicles has 4800`
}

// A1's first worker stays on after Monday's shift, until 16:00. That's attendance[120].
fn stays_on_in(team: Str) -> Week {
  var week = usual_week()
  week.attendance.push(stint("A1-1", team, time(:monday, 14), time(:monday, 16)))
  week
}

test "each minute attended needs a report of the team's own shift" {
  uncovered = `attendance[120]: has a minute that no report of shift "Day" covers`
  var week = stays_on_in("A1")
  expect refusal_of(week) == uncovered

  // These leave out the last minute, the first, and one between two reports.
  spans = each<List<(Int, Int)>>([(0, 119)], [(1, 120)], [(0, 60), (61, 120)])
  for (from, to) in spans {
    week.shift_reports.push(empty_report("Day", time(:monday, 14, from), time(:monday, 14, to)))
  }

  expect refusal_of(week) == uncovered
}

test "a worker's minutes can't be counted on two shifts at a handover" {
  var week = stays_on_in("A2")
  week.attendance[120].from = minute(time(:monday, 13, 45))
  week.shift_reports[1].from = minute(time(:monday, 13, 45))
  expect refusal_of(week)
    == `attendance[0] and attendance[120] count the same minutes for worker "A1-1"`
}
