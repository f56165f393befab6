// Which of a stoppage's minutes are excused, and which a team bears as its own idle minutes.
import ./bonus { Statement, calculate }
import ./problems { Problem }
import ./samples {
  Weekday, all_day, assess_a_and_b, assess_chassis, assess_trim, bonuses, four_hours_by_a,
  line_stoppage, one_shift_week, pace_and_bonus, sample_plant, sample_week, stint, stoppage_on,
  time, two_shift_plant, two_shift_week, with_sedans,
}

fn minutes_excused(team: Str, take stoppages: List<Stoppage>) -> List<Size> {
  downtime_of(sample_plant(), Week { ..sample_week(), stoppages }, team).from_elsewhere
    .map(each => each.minutes)
}

test "a stoppage is excused for each worker in each team but the one that caused it" {
  expect minutes_excused("Trim", [line_stoppage("Chassis", 60, 90)]) == [60]
  expect minutes_excused("Chassis", [line_stoppage("Chassis", 60, 90)]) == []
  expect minutes_excused("Chassis", [line_stoppage("Supplier", 60, 90)]) == [30]
}

test "a stoppage of some teams doesn't excuse the rest" {
  stoppage = Stoppage { ..line_stoppage("Supplier", 60, 90), stopped: Frozen.of(["Chassis"]) }
  expect minutes_excused("Chassis", [stoppage]) == [30]
  expect minutes_excused("Trim", [stoppage]) == []
}

test "a minute that two stoppages share is excused once" {
  stoppages: List<Stoppage> = [line_stoppage("Trim", 80, 100), line_stoppage("Supplier", 60, 90)]
  expect minutes_excused("Chassis", stoppages) == [20, 20]
}

test "during a team's own stoppage, an outside cause is excused, and another team isn't" {
  own = line_stoppage("Chassis", 0, 100)
  expect minutes_excused("Chassis", [own, line_stoppage("Supplier", 60, 90)]) == [30]
  expect minutes_excused("Chassis", [own, line_stoppage("Trim", 60, 90)]) == [0]
}

test "only the minutes that a worker spent in the team are excused" {
  week = Week {
    ..sample_week(),
    attendance: [stint("1", "Trim", 0, 100), stint("1", "Chassis", 100, 130)],
    stoppages: [line_stoppage("Supplier", 90, 10_080)],
  }

  expect downtime_of(sample_plant(), week, "Trim").from_elsewhere[0].minutes == 10
  expect downtime_of(sample_plant(), week, "Chassis").from_elsewhere[0].minutes == 30
}

fn minutes_idle(team: Str, take stoppages: List<Stoppage>) -> List<Size> {
  downtime_of(sample_plant(), Week { ..sample_week(), stoppages }, team).own
    .map(each => each.minutes)
}

test "a team is idle for the minutes attended in its own stoppage, if that stopped it" {
  stoppage = line_stoppage("Trim", 450, 600)
  expect minutes_idle("Trim", [stoppage]) == [60]
  expect minutes_idle("Trim", [Stoppage { ..stoppage, stopped: Frozen.of(["Trim"]) }]) == [60]
  expect minutes_idle("Trim", [Stoppage { ..stoppage, stopped: Frozen.of(["Chassis"]) }]) == []
  expect minutes_idle("Chassis", [stoppage]) == []
}

test "a minute is idle once, and not at all if it's excused" {
  stoppages: List<Stoppage> = [
    line_stoppage("Chassis", 20, 60),
    line_stoppage("Chassis", 0, 100),
    line_stoppage("Supplier", 50, 90),
  ]

  expect minutes_idle("Chassis", stoppages) == [30, 30]
}

// The rest pays whole weeks, to show what those minutes cost.

test "a stoppage that halves the output costs only the team that caused it" {
  week = Week {
    ..sample_week(),
    vehicles: Map.of_pairs([("Sedan", 30), ("SUV", 20)]),
    stoppages: [line_stoppage("Chassis", 0, 240)],
  }

  expect assess_trim(week).pay.bonus == 352
  expect assess_chassis(week).pay.bonus == 0
  expect assess_chassis(week).own_stoppages == week.stoppages
}

test "a team bears its own stoppage" {
  (a, b) = assess_a_and_b(one_shift_week(2160, [four_hours_by_a()]))
  expect pace_and_bonus(a) == "90.00%, 2640.00"
  expect b.pay.bonus == 5280
}

test "another team's stoppage doesn't make a team's own cost more" {
  (a, b) = assess_a_and_b(one_shift_week(1680, [four_hours_by_a(), all_day(:monday, "B")]))
  expect pace_and_bonus(a) == "90.00%, 2640.00"
  expect a.tally.own_idle_minutes == 1440 and a.tally.running_minutes == 10_080
  expect pace_and_bonus(b) == "80.00%, 0.00"
}

test "a supplier's stoppages don't make a team's own cost more" {
  (a, b) = assess_a_and_b(one_shift_week(1200, [
    four_hours_by_a(),
    all_day(:monday, "Supplier"),
    all_day(:wednesday, "Supplier"),
  ]))
  expect pace_and_bonus(a) == "90.00%, 2640.00"
  expect b.pay.bonus == 5280
}

test "running faster makes up for a team's own stoppage" {
  (a, b) = assess_a_and_b(one_shift_week(1848, [four_hours_by_a(), all_day(:monday, "B")]))
  expect pace_and_bonus(a) == "99.00%, 5016.00"
  expect pace_and_bonus(b) == "88.00%, 2112.00"
}

test "a team isn't idle in its own stoppage if that stopped only others" {
  stops_b = Stoppage { ..four_hours_by_a(), stopped: Frozen.of(["B"]) }
  (a, _) = assess_a_and_b(one_shift_week(1680, [stops_b, all_day(:monday, "B")]))
  expect a.tally.own_idle_minutes == 0
  expect pace_and_bonus(a) == "87.50%, 1980.00"
}

test "a team bears each of its idle minutes once, unless it's excused" {
  (a, b) = assess_a_and_b(one_shift_week(2040, [
    four_hours_by_a(),
    stoppage_on(:tuesday, "A", 7, 9),
    stoppage_on(:tuesday, "Supplier", 8, 12),
  ]))

  expect a.tally.own_idle_minutes == 720
  expect pace_and_bonus(a) == "95.00%, 3960.00"
  expect b.pay.bonus == 5280
}

// Day's report for Monday has this many Sedans.
fn pay_monday(sedans: Int, take stoppages: List<Stoppage>) -> Statement {
  week = with_sedans(two_shift_week(stoppages), :monday, "Day", sedans)
  calculate(two_shift_plant(grace_minutes: 10), week)
}

// Returns a team's own idle minutes, and those that are shown under each stoppage from elsewhere.
fn idle_and_excused(statement: Statement, team: Size) -> (Int, List<Int>) {
  assessment = statement.teams[team].assessment
  (assessment.tally.own_idle_minutes, assessment.excused_stoppages.map(each => Int(each.minutes)))
}

test "two teams that stop the line at once don't excuse each other" {
  statement =
    pay_monday(240, [stoppage_on(:monday, "A1", 10, 14), stoppage_on(:monday, "B1", 10, 14)])
  expect idle_and_excused(statement, each(0, 1)) == (1440, [0])
  expect bonuses(statement) == [2640, 2640, 5280, 5280]
}

test "another team's stoppage excuses just the minutes outside a team's own" {
  statement =
    pay_monday(240, [stoppage_on(:monday, "A1", 10, 13), stoppage_on(:monday, "B1", 12, 14)])
  expect idle_and_excused(statement, 0) == (1080, [360])
  expect idle_and_excused(statement, 1) == (720, [720])
  expect bonuses(statement) == [3300, 3960, 5280, 5280]
}

test "an outside cause excuses both teams, under the first stoppage of somebody else's" {
  var stoppages: List<Stoppage> = [
    stoppage_on(:monday, "A1", 10, 14),
    stoppage_on(:monday, "B1", 10, 14),
  ]
  if each(false, true) { stoppages.reverse() }
  stoppages.insert(each(0, 1, 2), stoppage_on(:monday, "Supplier", 12, 14))
  statement = pay_monday(240, stoppages)
  expect idle_and_excused(statement, each(0, 1)) == (720, [720, 0])
  expect bonuses(statement) == [3960, 3960, 5280, 5280]
}

test "two teams that stop the line all week get nothing, and can't have earned anything" {
  plant = two_shift_plant(grace_minutes: 10)
  (from, to) = (time(:monday, 0), time(:sunday, 24))
  var week = two_shift_week([line_stoppage("A1", from, to), line_stoppage("B1", from, to)])
  week.vehicles = Map()
  for edit report in week.shift_reports { report.vehicles = Map() }
  expect bonuses(calculate(plant, week)) == [0, 0, 7920, 7920]

  for edit stoppage in week.stoppages { stoppage.stopped = Frozen.of(["A1", "B1"]) }
  week.vehicles["Sedan"] = 1
  week.shift_reports[0].vehicles["Sedan"] = 1
  expect calculate(plant, week) fails Problem.earned_without_running("A1")
}

test "a break isn't paid if it's left out of attendance, and is if it's an outside stoppage" {
  is_attended = each(false, true)
  plant = Plant { ..two_shift_plant(), outside_causes: ["Supplier", "Lunch"] }
  var week = two_shift_week()
  for day in Weekday.all[..5] {
    week = with_sedans(week, day, "Day", 450)
    lunch = line_stoppage("Lunch", time(day, 10), time(day, 10, 30))
    if is_attended { week.stoppages.push(lunch) } else { clock_out_for(lunch, edit week) }
  }

  statement = calculate(plant, week)
  team = statement.teams[each(0, 1)].assessment
  expect team.tally.available_minutes == 13_500 and team.pay.efficiency?.net == 100
  expect team.pay.bonus == if is_attended { 5280 } else { 4950 }
  expect bonuses(statement)[2..] == [5280, 5280]
}

fn clock_out_for(pause: Stoppage, edit week: Week) {
  var afterward = List<Stint>()
  for edit entry in week.attendance {
    if entry.from.minute < pause.from.minute < entry.to.minute {
      afterward.push(Stint { ..entry, from: pause.to })
      entry.to = pause.from
    }
  }

  week.attendance += afterward
}
