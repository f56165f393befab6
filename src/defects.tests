// Who bears a defect's rework, and the time that its repair takes.
import ./bonus { calculate }
import ./pay { Tally, TooLarge }
import ./problems { Problem }
import ./records { Defect, Week }
import ./samples {
  all_day, all_week, assess_a_and_b, assess_chassis, assess_trim, bonuses, efficiency_and_bonus,
  four_hours_by_a, line_stoppage, one_shift_week, own_repair_week, pace_and_bonus, sample_week,
  stoppage_on, supplier_repair, two_shift_plant, two_shift_week, with_sedans,
}

// Rework.

fn week_with(defect: Defect) -> Week { Week { ..sample_week(), defects: [defect] } }

test "rework is charged to its source, and excused for the team that did it" {
  week = week_with(Defect { caused_by: "Chassis", rework_minutes: 48, repaired_by: "Trim" })
  expect assess_chassis(week).tally == Tally {
    earned_minutes: 480,
    attended_minutes: 480,
    available_minutes: 480,
    own_idle_minutes: 0,
    running_minutes: 480,
    rework_minutes: 48,
    defects: 1,
  }

  expect assess_chassis(week).pay.bonus == 80  // 8 hours at 90%, which pays 10 pesos
  expect assess_trim(week).tally == Tally {
    earned_minutes: 960,
    attended_minutes: 960,
    available_minutes: 912,
    own_idle_minutes: 0,
    running_minutes: 912,
    rework_minutes: 0,
    defects: 0,
  }
}

test "a supplier's defect is charged to no team" {
  week = week_with(Defect { caused_by: "Supplier", rework_minutes: 48 })
  expect assess_trim(week) == assess_trim(sample_week())
    and assess_chassis(week) == assess_chassis(sample_week())
}

test "rework that's too large is refused" {
  expect assess_trim(week_with(Defect {
    caused_by: "Trim",
    rework_minutes: Int.max_value(),
  })) fails TooLarge {}
}

// Repairs for others.

test "a team can't have repaired for longer than it was there and running" {
  var week = week_with(Defect { caused_by: "Trim", rework_minutes: 480, repaired_by: "Chassis" })
  expect assess_chassis(week).tally.available_minutes == 0
  week.stoppages.push(line_stoppage("Supplier", 0, 1))
  expect assess_chassis(week) fails Problem.too_many_repairs("Chassis", 480, 479)
}

test "a repair for others doesn't make a team's own stoppage cost more" {
  var week = one_shift_week(1920, [four_hours_by_a()])
  week.defects.push(Defect { caused_by: "Supplier", rework_minutes: 1440, repaired_by: "A" })
  expect pace_and_bonus(assess_a_and_b(week).0) == "90.00%, 2640.00"
}

test "a team that stopped the line all week had no minutes to repair for others" {
  minutes = each(14_400, 14_399, 1)
  var week = one_shift_week(0, [all_week("A")], [supplier_repair(minutes)])
  expect assess_a_and_b(week) fails Problem.too_many_repairs("A", minutes, 0)

  week.defects[0].repaired_by = none
  (a, b) = assess_a_and_b(week)
  expect a.pay.bonus == 0 and b.pay.bonus == 7920
}

test "repairs for others have to fit outside a team's own stoppage" {
  (vehicles, minutes) = each((2160, 14_400), (0, 14_400), (1, 14_399), (0, 14_399), (0, 12_961))
  week = one_shift_week(vehicles, [four_hours_by_a()], [supplier_repair(minutes)])
  expect assess_a_and_b(week) fails Problem.too_many_repairs("A", minutes, 12_960)
}

test "repairs for others may fill what a team's own stoppage leaves, and don't excuse it" {
  var week = one_shift_week(0, [four_hours_by_a()], [supplier_repair(12_960)])
  expect assess_a_and_b(week).0.tally.running_minutes == 0
  expect pace_and_bonus(assess_a_and_b(week).0) == "0.00%, 0.00"
  week.vehicles["Sedan"] = 1
  expect assess_a_and_b(week) fails Problem.earned_without_running("A")
}

test "repairs for others that fit are taken at their word, even for a whole week" {
  (a, b) = assess_a_and_b(one_shift_week(2400, defects: [supplier_repair(14_400)]))
  expect pace_and_bonus(a) == "no pace, 7920.00" and b.pay.bonus == 5280
}

test "a repair that was made while stopped comes off running twice if it has repaired_by" {
  stoppage = stoppage_on(:tuesday, "A1", 6, 10)
  var week = with_sedans(two_shift_week([stoppage]), :tuesday, "Day", 240)
  week.defects.push(Defect { caused_by: "Supplier", rework_minutes: 1440 })
  without = calculate(two_shift_plant(), week)
  expect efficiency_and_bonus(without.teams[0].assessment) == "90.00%, 2640.00"
  expect bonuses(without) == [2640, 5280, 5280, 5280]

  week.defects[0].repaired_by = "A1"
  with_it = calculate(two_shift_plant(), week)
  expect with_it.teams[0].assessment.tally.running_minutes == 11_520
  expect efficiency_and_bonus(with_it.teams[0].assessment) == "101.25%, 5499.12"
  expect bonuses(with_it) == [5499.12, 5280, 5280, 5280]
}

test "repairs that don't fit get the week refused, whoever's stoppage shows it" {
  var week = one_shift_week(2280, defects: [supplier_repair(14_000)])
  expect assess_a_and_b(week) succeeds
  week.stoppages.push(stoppage_on(:monday, each("Supplier", "B", "A"), 6, 8))
  expect assess_a_and_b(week) fails Problem.too_many_repairs("A", 14_000, 13_680)
}

test "own repairs don't count toward the limit on repairs for others" {
  var week = own_repair_week(0, [four_hours_by_a()])
  week.defects.push(supplier_repair(12_960))
  expect pace_and_bonus(assess_a_and_b(week).0) == "0.00%, 0.00"
  week.defects[1].rework_minutes = 12_961
  expect assess_a_and_b(week) fails Problem.too_many_repairs("A", 12_961, 12_960)
}

// Own repairs.

test "a team isn't excused for repairing its own defect" {
  week = week_with(Defect { caused_by: "Chassis", rework_minutes: 48, repaired_by: "Chassis" })
  expect assess_chassis(week).pay.bonus == 80
}

test "a team that repairs its own defect bears the time and the rework" {
  (a, b) = assess_a_and_b(own_repair_week(2340, []))
  expect pace_and_bonus(a) == "97.50%, 3600.00"
  expect efficiency_and_bonus(a) == "95.00%, 3600.00"
  expect a.tally.own_repair_minutes == 360 and a.tally.running_minutes == 14_040
  expect b.pay.bonus == 4620
}

test "another team's stoppage doesn't make a team's own repair cost more" {
  (a, _) = assess_a_and_b(own_repair_week(1860, [all_day(:monday, "B")]))
  expect efficiency_and_bonus(a) == "95.00%, 3600.00"
  expect a.tally.own_idle_minutes == 0
  expect a.tally.own_repair_minutes == 360 and a.tally.running_minutes == 11_160
}

test "a supplier's stoppages don't make a team's own repair cost more" {
  week = own_repair_week(1380, [all_day(:monday, "Supplier"), all_day(:wednesday, "Supplier")])
  expect efficiency_and_bonus(assess_a_and_b(week).0) == "95.00%, 3600.00"
}

test "a repair for others doesn't make a team's own repair cost more" {
  var week = own_repair_week(2280, [])
  week.defects.push(Defect { caused_by: "Supplier", rework_minutes: 360, repaired_by: "A" })
  expect efficiency_and_bonus(assess_a_and_b(week).0) == "95.00%, 3600.00"
}

test "a team bears its own stoppage and its own repair together" {
  (a, _) = assess_a_and_b(own_repair_week(1620, [all_day(:monday, "B"), four_hours_by_a()]))
  expect efficiency_and_bonus(a) == "85.00%, 1200.00"
  expect a.tally.own_idle_minutes == 1440
  expect a.tally.own_repair_minutes == 360 and a.tally.running_minutes == 9720
}

test "a defect that another team repaired, or none did, isn't an own repair" {
  var week = own_repair_week(1860, [all_day(:monday, "B")])
  week.defects[0].repaired_by = if each(true, false) { "B" } else { none }
  (a, b) = assess_a_and_b(week)
  expect efficiency_and_bonus(a) == "94.38%, 3451.20"
  expect a.tally.own_repair_minutes == 0 and b.tally.own_repair_minutes == 0
}

test "a repair for others isn't an own repair" {
  var week = own_repair_week(1740, [all_day(:monday, "B")])
  week.defects.push(Defect { caused_by: "Supplier", rework_minutes: 720, repaired_by: "A" })
  (a, _) = assess_a_and_b(week)
  expect efficiency_and_bonus(a) == "95.00%, 3600.00"
  expect a.tally.own_repair_minutes == 360 and a.tally.running_minutes == 10_440
}

test "running faster makes up for a team's own repair" {
  (a, _) = assess_a_and_b(own_repair_week(2046, [all_day(:monday, "B")]))
  expect efficiency_and_bonus(a) == "104.75%, 5560.80"
}
