// Late arrivals on the two-shift line. The late worker is A1's first, whose id is "A1-1".
import json
import ./bonus { Statement, calculate }
import ./problems { Problem }
import ./records { Defect }
import ./report { explain }
import ./samples {
  Weekday, bonuses, empty_report, minute, printed_lines, stint, stoppage_on, time, two_shift_plant,
  two_shift_week, with_sedans, with_team_c,
}

// Moves the beginning of the worker's stint that has this time.
fn Week.clock_in(edit self, worker: Str, at: Int) {
  edit late = @attendance.first_where(
    each => each.worker == worker and each.from.minute <= minute(at).minute < each.to.minute
  ) else panic("the worker attends then")
  late.from = minute(at)
}

fn late_on_monday(minutes: Int) -> Week {
  var week = two_shift_week()
  week.clock_in("A1-1", time(:monday, 6, minutes))
  week
}

fn late_all_week() -> Week {
  var week = two_shift_week()
  for day in Weekday.all[..5] { week.clock_in("A1-1", time(day, 6, 10)) }
  week
}

test "a worker who's within the grace all week is paid in full, and so is the team" {
  statement = calculate(two_shift_plant(grace_minutes: 10), late_all_week())
  expect bonuses(statement) == [5280, 5280, 5280, 5280]
  expect statement.workers.all(worker => worker.total == 880)
}

fn share_line(statement: Statement, worker: Str) -> Text {
  printed_lines(statement).first_where(line => line.starts_with(worker))
    else panic("the worker has a share")
}

test "a share gives its credited minutes, in print and in the JSON, only if it has any" {
  statement = calculate(two_shift_plant(grace_minutes: 10), late_all_week())
  expect share_line(statement, "A1-1") == "A1-1 Worker 880.00 2,400 of 14,400 minutes, 50 by grace"
  expect share_line(statement, "A1-2") == "A1-2 Worker 880.00 2,400 of 14,400 minutes"

  saved = json.encode(statement)
  expect saved.contains(`{"worker":"A1-1","minutes":2400,"grace_minutes":50,"amount":880.00}`)
  expect saved.count("grace") == 1 and json.decode_strict<Statement>(saved) == statement
}

test "a worker who moves has their credit shown in just the team that gave it" {
  var week = late_on_monday(7)
  week.attendance.push(stint("A1-1", "A2", time(:monday, 14), time(:monday, 16)))
  week.attendance.push(stint("A1-1", "B2", time(:friday, 14, 3), time(:friday, 16)))
  shares = calculate(two_shift_plant(grace_minutes: 10), week).teams.flat_map(team => team.shares)
  expect shares.filter(share => share.worker == "A1-1").map(share => share.grace_minutes)
    == [7, none, 3]
}

test "with no grace, or a grace of 0, the minutes count as they were entered" {
  zero = two_shift_plant(grace_minutes: 0)
  left_out = Plant { scheme: zero.scheme, teams: zero.teams }
  statement = calculate(each(left_out, zero), late_all_week())
  expect bonuses(statement)[0] == 5322.17
  expect statement.workers[0].total == 871.57 and statement.workers[1].total == 890.12
  expect not explain(statement).contains("grace") and not json.encode(statement).contains("grace")
}

test "a minute after the grace, nothing is credited" {
  var week = late_on_monday(11)
  week.clock_in("A1-1", time(:tuesday, 6, 4))
  statement = calculate(two_shift_plant(grace_minutes: 10), week)
  expect bonuses(statement)[0] == 5289.15 and statement.workers[0].total == 878.15
  expect share_line(statement, "A1-1") == "A1-1 Worker 878.15 2,389 of 14,389 minutes, 4 by grace"
}

test "the grace may be a whole hour" {
  statement = calculate(two_shift_plant(grace_minutes: 60), late_on_monday(60))
  expect statement.teams[0].shares[0].grace_minutes == 60 and statement.workers[0].total == 880
}

fn stopped_for_the_first_hour(cause: Str) -> Statement {
  var week = late_on_monday(10)
  week.stoppages.push(stoppage_on(:monday, cause, 6, 7))
  calculate(two_shift_plant(grace_minutes: 10), with_sedans(week, :monday, "Day", 420))
}

test "credited minutes in another's stoppage are excused" {
  a1 = stopped_for_the_first_hour("Supplier").teams[0].assessment
  expect a1.excused_stoppages[0].minutes == 360 and a1.pay.bonus == 5280
}

test "credited minutes in the team's own stoppage are own idle minutes" {
  a1 = stopped_for_the_first_hour("A1").teams[0]
  expect a1.assessment.tally.own_idle_minutes == 360 and a1.assessment.pay.bonus == 4620
  expect a1.shares[0].amount == 770
}

test "credited minutes count toward the limit on repairs for others" {
  var week = late_all_week()
  week.defects.push(Defect { caused_by: "B1", rework_minutes: 14_401, repaired_by: "A1" })
  expect calculate(two_shift_plant(grace_minutes: 10), week) fails Problem.too_many_repairs(
    "A1",
    14_401,
    14_400,
  )
}

test "a report that follows on from its own shift's is no start, but one after another's is" {
  var week = two_shift_week()
  week.shift_reports[0].vehicles["Sedan"] = 240
  week.shift_reports.push(ShiftReport { ..week.shift_reports[0], from: minute(time(:monday, 10)) })
  week.shift_reports[0].to = minute(time(:monday, 10))
  if each(false, true) { week.shift_reports.reverse() }
  week.clock_in("A1-1", time(:monday, 10, 5))
  week.clock_in("A2-1", time(:monday, 14, 5))

  expect credits_of(two_shift_plant(grace_minutes: 10), week)
    == [stint("A2-1", "A2", time(:monday, 14), time(:monday, 14, 5))]
  statement = calculate(two_shift_plant(grace_minutes: 10), week)
  expect bonuses(statement) == [5488.60, 5280, 5280, 5280] and statement.workers[0].total == 835.60
}

test "a team without a shift has no grace" {
  (plant, usual) = with_team_c(two_shift_week())
  var week = usual
  week.clock_in("C-1", time(:monday, 14, 5))
  c = calculate(Plant { ..plant, grace_minutes: 10 }, week).teams[4].assessment
  expect c.tally.attended_minutes == 2155 and c.pay.bonus == 1089.64
}

// Returns the credits in a week with just this attendance, and these spans of Day's reports.
fn credits_in(take attendance: List<Stint>, spans: [(Int, Int)] = [(0, 480)]) -> List<Stint> {
  (plant, usual) = with_team_c(two_shift_week())
  shift_reports = spans.map(((from, to)) => empty_report("Day", from, to))
  week = Week { ..usual, vehicles: Map(), attendance, shift_reports }
  credits_of(Plant { ..plant, grace_minutes: 10 }, week).sorted_by(credit => credit.from.minute)
}

fn in_team(team: Str, from: Int, to: Int) -> Stint { stint("A1-1", team, from, to) }

test "there's no grace for leaving early" {
  expect credits_in([in_team("A1", 0, each(5, 475))]) == []
}

test "the grace runs from the latest start, across any reports that touch" {
  expect credits_in([in_team("A1", 8, 480)], [(0, 3), (5, 480)]) == [in_team("A1", 5, 8)]
  expect credits_in([in_team("A1", 5, 480)], [(0, 3), (5, 480)]) == []
  expect credits_in([in_team("A1", 8, 480)], [(0, 5), (5, 480)]) == [in_team("A1", 0, 8)]
}

test "a report at the very beginning of the week is a start" {
  midnight = time(:monday, 0)
  expect credits_in([in_team("A1", midnight + 5, 0)], [(midnight, 0)])
    == [in_team("A1", midnight, midnight + 5)]
}

test "a minute that the worker attended, in any team, isn't credited" {
  team = each("A1", "B1", "C")
  expect credits_in([in_team(team, 0, 5), in_team("A1", 5, 480)]) == []
  expect credits_in([in_team(team, 0, 3), in_team("A1", 8, 480)]) == [in_team("A1", 3, 8)]
}

test "the minutes on both sides of a stint that has no grace were missed" {
  expect credits_in([in_team("C", 2, 5), in_team("A1", 8, 480)])
    == [in_team("A1", 0, 2), in_team("A1", 5, 8)]
}

test "a worker who clocks in twice is credited once, in the team that they came to next" {
  var attendance: List<Stint> = [in_team("B1", 2, 5), in_team("A1", 8, 480)]
  if each(false, true) { attendance.reverse() }
  expect credits_in(attendance) == [in_team("B1", 0, 2), in_team("A1", 5, 8)]
}

// B1's first worker begins early, under a further report of Day's, and A1's begins late. Times are
// in minutes from Monday at 06:00.
fn early_week(report: ShiftReport, early: Int, late: Int) -> Week {
  var week = late_on_monday(late)
  week.attendance[6].from = minute(early)
  week.shift_reports.push(report)
  for model, count in report.vehicles { week.vehicles[model] += count }
  week
}

fn overtime_report(from: Int, to: Int) -> ShiftReport {
  ShiftReport { ..empty_report("Day", from, to), overtime: true }
}

test "early overtime leaves the shift its grace" {
  week = early_week(overtime_report(-10, 0), -10, 5)
  expect credits_of(two_shift_plant(grace_minutes: 10), week) == [in_team("A1", 0, 5)]
  expect bonuses(calculate(two_shift_plant(grace_minutes: 10), week)) == [5280, 5265.17, 5280, 5280]
}

test "an early report that isn't overtime moves the start" {
  week = early_week(empty_report("Day", -10, 0), -10, 5)
  expect bonuses(calculate(two_shift_plant(grace_minutes: 10), week))
    == [5214.41, 5193.31, 5280, 5280]
}

test "overtime has no grace of its own, but its vehicles are earned" {
  report = ShiftReport { ..overtime_report(-60, 0), vehicles: Map.of_pairs([("Sedan", 12)]) }
  week = early_week(report, -55, 10)
  expect credits_of(two_shift_plant(grace_minutes: 10), week) == [in_team("A1", 0, 10)]
  expect bonuses(calculate(two_shift_plant(grace_minutes: 10), week))
    == [5367.12, 5321.37, 5280, 5280]
}

test "an entry in overtime is credited from a start within the grace, across any gap" {
  var week = Week { ..two_shift_week(), vehicles: Map(), attendance: [in_team("A1", 8, 60)] }
  week.shift_reports = [empty_report("Day", 0, 3), overtime_report(5, 60)]
  if each(false, true) { week.shift_reports.push(overtime_report(3, 5)) }
  expect credits_of(two_shift_plant(grace_minutes: 10), week) == [in_team("A1", 0, 8)]
}
