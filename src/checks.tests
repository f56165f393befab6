import ./samples { line_stoppage, sample_plant, sample_week, stint }

fn check_stint(added: Stint) {
  var week = sample_week()
  week.attendance.push(added)
  check_records(sample_plant(), week)
}

fn check_stoppage(stoppage: Stoppage) {
  check_records(sample_plant(), Week { ..sample_week(), stoppages: [stoppage] })
}

fn check_defect(defect: Defect) {
  check_records(sample_plant(), Week { ..sample_week(), defects: [defect] })
}

test "a worker may join a team in the minute that they leave another" {
  check_stint(stint("1", "Chassis", 480, 600))
}

test "a minute can't be counted twice, in two teams or in one" {
  expect check_stint(
    stint("1", each("Trim", "Chassis"), each(0, 479), each(480, 600))
  ) fails Problem.overlap("1", :attendance(0), :attendance(3))
}

test "records may run to the week's last minute, and no further" {
  check_stint(stint("1", "Trim", 10_000, 10_080))
  check_stoppage(line_stoppage("Supplier", 0, 10_080))
  expect check_stint(stint("1", "Trim", 10_000, 10_081)) fails Problem.outside_week(:attendance(3))
  expect check_stint(stint("1", "Trim", -1, 0)) fails Problem.outside_week(:attendance(3))
  expect check_stoppage(line_stoppage("Trim", -1, 5)) fails Problem.outside_week(:stoppage(0))
}

test "a misspelled name is refused wherever it is" {
  expect check_stint(stint("01", "Trim", 0, 5)) fails Problem.unknown_worker(:attendance(3), "01")
  expect check_stint(stint("1", "trim", 500, 505)) fails Problem.unknown_team(
    :attendance(3),
    "trim",
  )
  expect check_stoppage(line_stoppage("Trm", 0, 5)) fails Problem.unknown_cause(:stoppage(0), "Trm")
  expect check_stoppage(Stoppage {
    ..line_stoppage("Trim", 0, 5),
    stopped: Frozen.of(["Trim", "Supplier"]),
  }) fails Problem.unknown_team(:stoppage(0), "Supplier")

  expect check_defect(Defect { caused_by: "Trm", rework_minutes: 5 }) fails Problem.unknown_cause(
    :defect(0),
    "Trm",
  )
  expect check_defect(Defect {
    caused_by: "Trim",
    rework_minutes: 5,
    repaired_by: "Supplier",
  }) fails Problem.unknown_team(:defect(0), "Supplier")
}

test "a name stands for one team or one outside cause" {
  var plant = sample_plant()
  if each(true, false) { plant.teams[1].name = "Trim" } else { plant.outside_causes.push("Trim") }
  expect check_records(plant, sample_week()) fails Problem.repeated_name("Trim")
}

test "two teams can't both earn a station's minutes" {
  var plant = sample_plant()
  plant.teams[1].stations[0].name = "Doors"
  expect check_records(plant, sample_week()) fails Problem.repeated_station("Doors")
}

test "each refusal says what's wrong, and where" {
  (problem, message) = each(
    (Problem.repeated_name("Trim"), `the plant has two teams or outside causes named "Trim"`),
    (Problem.repeated_station("Doors"), `the plant has two stations named "Doors"`),
    (
      Problem.unknown_worker(:attendance(3), "01"),
      `attendance[3]: "01" isn't among the week's workers`,
    ),
    (Problem.unknown_team(:defect(2), "Trm"), `defects[2]: "Trm" isn't a team`),
    (
      Problem.outside_week(:stoppage(1)),
      "stoppages[1]: isn't within the seven days from the week's start",
    ),
    (
      Problem.too_many_repairs("Trim", 480, 479),
      `team "Trim" has 480 minutes of repairs for others, but attended only 479 outside `
        + "stoppages; a repair made while the team was stopped is entered without repaired_by",
    ),
  )

  expect problem.text() == message
}
