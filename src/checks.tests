// Which records are refused, and in what words. See also shift_checks.tests and
// station_checks.tests.
import ./samples {
  line_stoppage, minute, refusal_of, sample_plant, sample_week, stays_on_in, stint, time,
  two_shift_plant,
}

fn check_stint(added: Stint) {
  var week = sample_week()
  week.attendance.push(added)
  check_records(sample_plant(), week)
}

fn check_stoppage(stoppage: Stoppage) {
  check_records(sample_plant(), Week { ..sample_week(), stoppages: [stoppage] })
}

fn check_defect(defect: Defect) {
  check_records(sample_plant(), Week { ..sample_week(), defects: [defect] })
}

test "a worker may join a team in the minute that they leave another" {
  check_stint(stint("1", "Chassis", 480, 600))
}

test "a minute can't be counted twice, in two teams or in one" {
  expect check_stint(
    stint("1", each("Trim", "Chassis"), each(0, 479), each(480, 600))
  ) fails Problem.overlap("1", :attendance(0), :attendance(3))
}

test "a worker's minutes can't be counted on two shifts at a handover" {
  var week = stays_on_in("A2")
  week.attendance[120].from = minute(time(:monday, 13, 45))
  week.shift_reports[1].from = minute(time(:monday, 13, 45))
  expect refusal_of(two_shift_plant(), week)
    == `attendance[0] and attendance[120] count the same minutes for worker "A1-1"`
}

test "records may run to the week's last minute, and no further" {
  check_stint(stint("1", "Trim", 10_000, 10_080))
  check_stoppage(line_stoppage("Supplier", 0, 10_080))
  expect check_stint(stint("1", "Trim", 10_000, 10_081)) fails Problem.outside_week(:attendance(3))
  expect check_stint(stint("1", "Trim", -1, 0)) fails Problem.outside_week(:attendance(3))
  expect check_stoppage(line_stoppage("Trim", -1, 5)) fails Problem.outside_week(:stoppage(0))
}

test "a misspelled name is refused wherever it is" {
  expect check_stint(stint("01", "Trim", 0, 5)) fails Problem.unknown_worker(:attendance(3), "01")
  expect check_stint(stint("1", "trim", 500, 505)) fails Problem.unknown_team(
    :attendance(3),
    "trim",
  )
  expect check_stoppage(line_stoppage("Trm", 0, 5)) fails Problem.unknown_cause(:stoppage(0), "Trm")
  expect check_stoppage(Stoppage {
    ..line_stoppage("Trim", 0, 5),
    stopped: Frozen.of(["Trim", "Supplier"]),
  }) fails Problem.unknown_team(:stoppage(0), "Supplier")

  expect check_defect(Defect { caused_by: "Trm", rework_minutes: 5 }) fails Problem.unknown_cause(
    :defect(0),
    "Trm",
  )
  expect check_defect(Defect {
    caused_by: "Trim",
    rework_minutes: 5,
    repaired_by: "Supplier",
  }) fails Problem.unknown_team(:defect(0), "Supplier")
}

// Twelve entries of each kind, with no mistake. Each stint is an hour after the one before.
fn long_week() -> Week {
  Week {
    ..sample_week(),
    attendance: List.filled_by(12, at => stint("1", "Trim", 60 * at, 60 * at + 60)),
    stoppages: List.filled(12, line_stoppage("Supplier", 0, 5)),
    defects: List.filled(12, Defect { caused_by: "Supplier", rework_minutes: 5 }),
  }
}

type WrongField =
  | stint_worker
  | stint_team
  | stint_time
  | stoppage_cause
  | stoppage_team
  | stoppage_time
  | defect_cause
  | defect_team

test "a refusal's words name the entry that's wrong, wherever it is in its list" {
  at = each(0..12)
  var week = long_week()
  expected = match each(WrongField.all) {
    :stint_worker => {
      week.attendance[at].worker = "X"
      `attendance[N]: "X" isn't among the week's workers`
    }
    :stint_team => {
      week.attendance[at].team = "X"
      `attendance[N]: "X" isn't a team`
    }
    :stint_time => {
      week.attendance[at] = stint("1", "Trim", -1, 0)
      "attendance[N]: isn't within the seven days from the week's start"
    }
    :stoppage_cause => {
      week.stoppages[at].caused_by = "X"
      `stoppages[N]: "X" is neither a team nor an outside cause`
    }
    :stoppage_team => {
      week.stoppages[at].stopped = Frozen.of(["Trim", "X"])
      `stoppages[N]: "X" isn't a team`
    }
    :stoppage_time => {
      week.stoppages[at] = line_stoppage("Trim", 0, 10_081)
      "stoppages[N]: isn't within the seven days from the week's start"
    }
    :defect_cause => {
      week.defects[at].caused_by = "X"
      `defects[N]: "X" is neither a team nor an outside cause`
    }
    :defect_team => {
      week.defects[at].repaired_by = "X"
      `defects[N]: "X" isn't a team`
    }
  }

  expect refusal_of(sample_plant(), week) == expected.replace("N", "{at}")
}

test "a refusal's words name both stints that overlap" {
  second = each(1..12)
  first = each(0..second)
  var week = long_week()
  week.attendance[second] = week.attendance[first]
  expect refusal_of(sample_plant(), week)
    == "attendance[{first}] and attendance[{second}] count the same minutes for worker \"1\""
}

test "a name stands for one team or one outside cause" {
  var plant = sample_plant()
  if each(true, false) { plant.teams[1].name = "Trim" } else { plant.outside_causes.push("Trim") }
  expect check_records(plant, sample_week()) fails Problem.repeated_name("Trim")
}

test "each refusal says what's wrong, and where" {
  (problem, message) = each(
    (Problem.repeated_name("Trim"), `the plant has two teams or outside causes named "Trim"`),
    (Problem.repeated_station("Doors"), `the plant has two stations named "Doors"`),
    (
      Problem.unknown_worker(:attendance(3), "01"),
      `attendance[3]: "01" isn't among the week's workers`,
    ),
    (Problem.unknown_team(:defect(2), "Trm"), `defects[2]: "Trm" isn't a team`),
    (
      Problem.outside_week(:stoppage(1)),
      "stoppages[1]: isn't within the seven days from the week's start",
    ),
    (
      Problem.too_many_repairs("Trim", 480, 479),
      `team "Trim" has 480 minutes of repairs for others, but attended only 479 outside `
        + "stoppages; a repair made while the team was stopped is entered without repaired_by",
    ),
  )

  expect problem.text() == message
}
