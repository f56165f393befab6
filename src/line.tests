// Whole weeks on a line whose standard pace is a vehicle a minute. Teams A and B have six workers
// each, who attend from 06:00 to 14:00, Monday to Friday.
import ./checks { Problem }
import ./records { Defect, Stoppage, Week }
import ./samples {
  Weekday, all_day, all_week, assess_a_and_b, line_stoppage, one_shift_week, own_repair_week,
  pace_and_bonus, stoppage_on, time,
}

test "a week is paid however little of it others leave, down to a minute or none" {
  stoppage = line_stoppage("Supplier", time(:monday, 6, 1), time(:friday, 14))
  (a, b) = assess_a_and_b(one_shift_week(1, [stoppage]))
  expect pace_and_bonus(a) == "100.00%, 5280.00" and b.pay.bonus == 5280

  var week = one_shift_week(1, [stoppage])
  week.defects.push(Defect { caused_by: "Supplier", rework_minutes: 6, repaired_by: "A" })
  expect pace_and_bonus(assess_a_and_b(week).0) == "no pace, 7920.00"
  week.defects[0].rework_minutes = 7
  expect assess_a_and_b(week) fails Problem.too_many_repairs("A", 7, 6)
}

test "a team that never ran has a pace of 0, and can't have earned anything" {
  stoppages: List<Stoppage> = [
    all_day(:monday, "Supplier"),
    line_stoppage("A", time(:tuesday, 6), time(:friday, 14)),
  ]
  (a, b) = assess_a_and_b(one_shift_week(0, stoppages))
  expect pace_and_bonus(a) == "0.00%, 0.00"
  expect pace_and_bonus(b) == "no pace, 7920.00"
  expect assess_a_and_b(one_shift_week(1, stoppages)) fails Problem.earned_without_running("A")
}

test "a team is measured on the hours that are left, even if others took its best ones" {
  var week = one_shift_week(2400)
  week.attendance.remove(0)  // One of A is away on Monday, and the rest keep up.
  expect pace_and_bonus(assess_a_and_b(week).0) == "103.45%, 5690.96"

  week.stoppages.push(all_day(:monday, "B"))
  week.vehicles["Sedan"] = 1920
  expect pace_and_bonus(assess_a_and_b(week).0) == "100.00%, 5104.00"
}

test "a team that only repaired its own defect has a pace of 0, and can't have earned anything" {
  var week = own_repair_week(0, [all_day(:monday, "B")])
  week.defects[0].rework_minutes = each(11_520, 11_521, 14_401)
  expect pace_and_bonus(assess_a_and_b(week).0) == "0.00%, 0.00"
  week.vehicles["Sedan"] = 1
  expect assess_a_and_b(week) fails Problem.earned_without_running("A")
}

test "a wholly excused week pays the top of the curve, even with an own repair" {
  week = own_repair_week(0, [all_week("Supplier")])
  expect pace_and_bonus(assess_a_and_b(week).0) == "no pace, 7200.00"
}

test "a team's own stoppage and own repair aren't refused in a week that others wholly excuse" {
  (a, b) = assess_a_and_b(own_repair_week(0, [all_week("A"), all_week("Supplier")]))
  expect a.pay.bonus == 7200 and b.pay.bonus == 7920
}

type Workday = Int where 0 <= it < 5
type Hour = Int where 0 <= it < 8
type ReworkHours = Int where 0 <= it <= 3
type VehiclesPerHour = Int where 60 <= it <= 80

table Cause | text: Str {
  a         | "A"
  b         | "B"
  supplier  | "Supplier"
}

type Mishap =
  | stop(cause: Cause, workday: Workday, first: Hour, last: Hour)  // the whole line stops
  | repair(cause: Cause, hours: ReworkHours)  // all of A leave their work to repair a defect
  | defect(cause: Cause, hours: ReworkHours, is_repaired_by_b: Bool)  // A works on

// Returns A's bonus if it builds at a steady rate whenever it's neither stopped nor repairing. Four
// mishaps leave it at least a day to run.
fn steady_bonus(rate: VehiclesPerHour, mishaps: [Mishap]) -> Int {
  var week = one_shift_week(0), stopped_hours = Set<(Int, Int)>(), repair_hours = 0
  for mishap in mishaps {
    match mishap {
      :stop(cause, workday, first, last) => {
        (from, to) = (min(first, last), max(first, last) + 1)
        for hour in from..to { stopped_hours.add((workday, hour)) }
        week.stoppages.push(stoppage_on(Weekday.all[workday], cause.text, 6 + from, 6 + to))
      }
      :repair(cause, hours) => {
        repair_hours += hours
        week.defects.push(Defect {
          caused_by: cause.text,
          rework_minutes: hours * 360,
          repaired_by: "A",
        })
      }
      :defect(cause, hours, is_repaired_by_b) => {
        var defect = Defect { caused_by: cause.text, rework_minutes: hours * 360 }
        if is_repaired_by_b { defect.repaired_by = "B" }
        week.defects.push(defect)
      }
    }
  }

  week.vehicles["Sedan"] = rate * (40 - stopped_hours.size - repair_hours)
  assess_a_and_b(week).0.pay.bonus.units
}

test "vehicles lost to others never cost a team, and those that it loses never pay it" (
  rate: VehiclesPerHour,
  earlier: [Mishap?; 3],
  added: Mishap,
) {
  mishaps = earlier.filter_map(each => each)
  before = steady_bonus(rate, mishaps)
  after = steady_bonus(rate, mishaps + [added])
  if added is :stop(:a, _, _, _) | :repair(:a, _) | :defect(:a, _, _) {
    expect after <= before
  } else {
    expect after >= before
  }
}
