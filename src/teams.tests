import ./samples { line_stoppage, sample_plant, sample_week }

fn trim(week: Week) -> Assessment { assess(sample_plant(), week, sample_plant().teams[0]) }
fn chassis(week: Week) -> Assessment { assess(sample_plant(), week, sample_plant().teams[1]) }
fn week_with(defect: Defect) -> Week { Week { ..sample_week(), defects: [defect] } }

test "a week at the standard pace with no defects" {
  expect trim(sample_week()).pay.bonus == 352  // 16 hours at 20 pesos, times 1.1
  expect chassis(sample_week()).pay.bonus == 176
}

test "a stoppage that halves the output costs only the team that caused it" {
  week = Week {
    ..sample_week(),
    vehicles: Map.of_pairs([("Sedan", 30), ("SUV", 20)]),
    stoppages: [line_stoppage("Chassis", 0, 240)],
  }

  expect trim(week).pay.bonus == 352
  expect chassis(week).pay.bonus == 0
  expect chassis(week).own_stoppages == week.stoppages
}

test "rework is charged to its source, and excused for the team that did it" {
  week = week_with(Defect { caused_by: "Chassis", rework_minutes: 48, repaired_by: "Trim" })
  expect chassis(week).tally == Tally {
    earned_minutes: 480,
    attended_minutes: 480,
    available_minutes: 480,
    own_idle_minutes: 0,
    running_minutes: 480,
    rework_minutes: 48,
    defects: 1,
  }

  expect chassis(week).pay.bonus == 80  // 8 hours at 90%, which pays 10 pesos
  expect trim(week).tally == Tally {
    earned_minutes: 960,
    attended_minutes: 960,
    available_minutes: 912,
    own_idle_minutes: 0,
    running_minutes: 912,
    rework_minutes: 0,
    defects: 0,
  }
}

test "a team isn't excused for repairing its own defect" {
  week = week_with(Defect { caused_by: "Chassis", rework_minutes: 48, repaired_by: "Chassis" })
  expect chassis(week).pay.bonus == 80
}

test "a supplier's defect is charged to no team" {
  week = week_with(Defect { caused_by: "Supplier", rework_minutes: 48 })
  expect trim(week) == trim(sample_week()) and chassis(week) == chassis(sample_week())
}

test "a team can't have repaired for longer than it was there and running" {
  var week = week_with(Defect { caused_by: "Trim", rework_minutes: 480, repaired_by: "Chassis" })
  expect chassis(week).tally.available_minutes == 0
  week.stoppages.push(line_stoppage("Supplier", 0, 1))
  expect chassis(week) fails Problem.too_many_repairs("Chassis", 480, 479)
}

test "rework that's too large is refused" {
  expect trim(week_with(Defect {
    caused_by: "Trim",
    rework_minutes: Int.max_value(),
  })) fails TooLarge {}
}
