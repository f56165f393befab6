// A team has to run to have a pace, unless it's wholly excused. What comes off its minutes is
// tested in stoppages.tests and defects.tests.
import ./samples {
  all_day, all_week, assess_a_and_b, assess_chassis, assess_trim, line_stoppage, one_shift_week,
  own_repair_week, pace_and_bonus, sample_week, time,
}

test "a week at the standard pace with no defects" {
  expect assess_trim(sample_week()).pay.bonus == 352  // 16 hours at 20 pesos, times 1.1
  expect assess_chassis(sample_week()).pay.bonus == 176
}

test "a week is paid however little of it others leave, down to a minute or none" {
  stoppage = line_stoppage("Supplier", time(:monday, 6, 1), time(:friday, 14))
  (a, b) = assess_a_and_b(one_shift_week(1, [stoppage]))
  expect pace_and_bonus(a) == "100.00%, 5280.00" and b.pay.bonus == 5280

  var week = one_shift_week(1, [stoppage])
  week.defects.push(Defect { caused_by: "Supplier", rework_minutes: 6, repaired_by: "A" })
  expect pace_and_bonus(assess_a_and_b(week).0) == "no pace, 7920.00"
  week.defects[0].rework_minutes = 7
  expect assess_a_and_b(week) fails Problem.too_many_repairs("A", 7, 6)
}

test "a team that never ran has a pace of 0, and can't have earned anything" {
  stoppages: List<Stoppage> = [
    all_day(:monday, "Supplier"),
    line_stoppage("A", time(:tuesday, 6), time(:friday, 14)),
  ]
  (a, b) = assess_a_and_b(one_shift_week(0, stoppages))
  expect pace_and_bonus(a) == "0.00%, 0.00"
  expect pace_and_bonus(b) == "no pace, 7920.00"
  expect assess_a_and_b(one_shift_week(1, stoppages)) fails Problem.earned_without_running("A")
}

test "a team that only repaired its own defect has a pace of 0, and can't have earned anything" {
  var week = own_repair_week(0, [all_day(:monday, "B")])
  week.defects[0].rework_minutes = each(11_520, 11_521, 14_401)
  expect pace_and_bonus(assess_a_and_b(week).0) == "0.00%, 0.00"
  week.vehicles["Sedan"] = 1
  expect assess_a_and_b(week) fails Problem.earned_without_running("A")
}

test "a wholly excused week pays the top of the curve, even with an own repair" {
  week = own_repair_week(0, [all_week("Supplier")])
  expect pace_and_bonus(assess_a_and_b(week).0) == "no pace, 7200.00"
}

test "a team's own stoppage and own repair aren't refused in a week that others wholly excuse" {
  (a, b) = assess_a_and_b(own_repair_week(0, [all_week("A"), all_week("Supplier")]))
  expect a.pay.bonus == 7200 and b.pay.bonus == 7920
}
