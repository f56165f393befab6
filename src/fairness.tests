// A team keeps its bonus when others cost it vehicles, within the limits that README.md gives.
import ./bonus { calculate }
import ./records { Defect, Plant, Stoppage }
import ./samples {
  Weekday, all_day, assess_a_and_b, bonuses, minute, one_shift_week, pace_and_bonus, stoppage_on,
  time, two_shift_plant, two_shift_week, with_sedans, with_team_c,
}

type Workday = Int where 0 <= it < 5
type Hour = Int where 0 <= it < 8
type ReworkHours = Int where 0 <= it <= 3
type VehiclesPerHour = Int where 60 <= it <= 80

table Cause | text: Str {
  a         | "A"
  b         | "B"
  supplier  | "Supplier"
}

type Mishap =
  | stop(cause: Cause, workday: Workday, first: Hour, last: Hour)  // the whole line stops
  | repair(cause: Cause, hours: ReworkHours)  // all of A leave their work to repair a defect
  | defect(cause: Cause, hours: ReworkHours, is_repaired_by_b: Bool)  // A works on

// Returns A's bonus if it builds at a steady rate whenever it's neither stopped nor repairing. Four
// mishaps leave it at least a day to run.
fn steady_bonus(rate: VehiclesPerHour, mishaps: [Mishap]) -> Int {
  var week = one_shift_week(0), stopped_hours = Set<(Int, Int)>(), repair_hours = 0
  for mishap in mishaps {
    match mishap {
      :stop(cause, workday, first, last) => {
        (from, to) = (min(first, last), max(first, last) + 1)
        for hour in from..to { stopped_hours.add((workday, hour)) }
        week.stoppages.push(stoppage_on(Weekday.all[workday], cause.text, 6 + from, 6 + to))
      }
      :repair(cause, hours) => {
        repair_hours += hours
        week.defects.push(Defect {
          caused_by: cause.text,
          rework_minutes: hours * 360,
          repaired_by: "A",
        })
      }
      :defect(cause, hours, is_repaired_by_b) => {
        var defect = Defect { caused_by: cause.text, rework_minutes: hours * 360 }
        if is_repaired_by_b { defect.repaired_by = "B" }
        week.defects.push(defect)
      }
    }
  }

  week.vehicles["Sedan"] = rate * (40 - stopped_hours.size - repair_hours)
  assess_a_and_b(week).0.pay.bonus.units
}

test "vehicles lost to others never cost a team, and those that it loses never pay it" (
  rate: VehiclesPerHour,
  earlier: [Mishap?; 3],
  added: Mishap,
) {
  mishaps = earlier.filter_map(each => each)
  before = steady_bonus(rate, mishaps)
  after = steady_bonus(rate, mishaps + [added])
  if added is :stop(:a, _, _, _) | :repair(:a, _) | :defect(:a, _, _) {
    expect after <= before
  } else {
    expect after >= before
  }
}

test "a team is measured on the hours that are left, even if others took its best ones" {
  var week = one_shift_week(2400)
  week.attendance.remove(0)  // One of A is away on Monday, and the rest keep up.
  expect pace_and_bonus(assess_a_and_b(week).0) == "103.45%, 5690.96"

  week.stoppages.push(all_day(:monday, "B"))
  week.vehicles["Sedan"] = 1920
  expect pace_and_bonus(assess_a_and_b(week).0) == "100.00%, 5104.00"
}

test "a crew that's sent home keeps its bonus if it's entered for the hours that it was due" {
  plant = two_shift_plant(grace_minutes: 10)
  var week = with_sedans(two_shift_week([stoppage_on(:monday, "B1", 10, 14)]), :monday, "Day", 240)
  expect bonuses(calculate(plant, week)) == [5280, 2640, 5280, 5280]

  for edit stint in week.attendance {
    if stint.to == minute(time(:monday, 14)) { stint.to = minute(time(:monday, 10)) }
  }

  expect bonuses(calculate(plant, week)) == [4752, 4752, 5280, 5280]
}

test "a further stoppage makes good a team without a shift that was left short of work" {
  (plant, usual) = with_team_c(two_shift_week())
  with_grace = Plant { ..plant, grace_minutes: 10 }
  var week = usual
  week.stoppages.push(stoppage_on(:tuesday, "A2", 18, 22))
  week.shift_reports[3].vehicles["Sedan"] = 240
  week.vehicles["Sedan"] = 4560
  expect bonuses(calculate(with_grace, week)) == [5280, 5280, 2640, 5280, 660]

  starved = stoppage_on(:wednesday, "A2", 10, 12)
  week.stoppages.push(Stoppage { ..starved, stopped: Frozen.of(["C"]) })
  expect bonuses(calculate(with_grace, week)) == [5280, 5280, 2640, 5280, 880]
}
