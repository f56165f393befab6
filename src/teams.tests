import ./samples { assess_chassis, assess_trim, line_stoppage, sample_week }

test "a week at the standard pace with no defects" {
  expect assess_trim(sample_week()).pay.bonus == 352  // 16 hours at 20 pesos, times 1.1
  expect assess_chassis(sample_week()).pay.bonus == 176
}

test "a stoppage that halves the output costs only the team that caused it" {
  week = Week {
    ..sample_week(),
    vehicles: Map.of_pairs([("Sedan", 30), ("SUV", 20)]),
    stoppages: [line_stoppage("Chassis", 0, 240)],
  }

  expect assess_trim(week).pay.bonus == 352
  expect assess_chassis(week).pay.bonus == 0
  expect assess_chassis(week).own_stoppages == week.stoppages
}
