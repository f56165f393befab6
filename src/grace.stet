// Credits workers who clock in soon after their shift starts with the minutes that they missed.
import ./checks {
  counts_no_minute_twice, has_distinct_names, is_countable, is_team, is_well_formed, lies_in_week,
}
import ./clock { ClockTime }
import ./records { GraceMinutes, Plant, ShiftReport, Stint, Week }

part proofs/credits_are_the_minutes_owed
part proofs/grace_gives_the_same_minutes
part proofs/overtime_changes_no_credit

// A stint that begins within the grace counts from its shift's start, and any other as entered.
data Arrival { stint: Stint, counts_from: ClockTime }

// Returns the week as it's paid, with the credits after the attendance that was entered.
internal fn with_grace(plant: Plant, week: Week) -> Week {
  proved require is_well_formed(plant, week)
  claim never panics
  claim terminates
  claim week.attendance.is_prefix_of(result.attendance)
  claim are_credits_of(result.attendance[week.attendance.size..], plant, week)
  claim follow_from_arrivals(result.attendance[week.attendance.size..], plant, week)
  claim identical(result, Week { ..week, attendance: result.attendance })
  claim is_countable(result) and every stint in result.attendance { is_team(plant, stint.team) }
  claim if plant.grace_minutes == 0 { identical(result, week) }

  credits = credits_of(plant, week)
  proof credits_fit_the_week(plant, week, credits)
  Week { ..week, attendance: week.attendance + credits }
}

fn credits_of(plant: Plant, week: Week) -> List<Stint> {
  proved require is_well_formed(plant, week)
  claim never panics
  claim terminates
  claim are_credits_of(result, plant, week) and follow_from_arrivals(result, plant, week)
  claim if plant.grace_minutes == 0 { result == [] }

  if plant.grace_minutes == 0 { return [] }
  arrivals = arrivals_of(plant, week)
  credits = credit_arrivals(arrivals)
  proof missed_minutes_are_owed(credits, arrivals, plant, week)
  credits
}

fn arrivals_of(plant: Plant, week: Week) -> List<Arrival> {
  proved require has_distinct_names(plant)
  proved require every stint in week.attendance { is_team(plant, stint.team) }
  claim never panics
  claim are_arrivals_of(result, plant, week)

  shifts = Map.of(plant.teams, team => (team.name, team.shift))
  starts = shift_starts(week.shift_reports)
  var arrivals = List<Arrival>()
  for stint in week.attendance {
    start = if shifts[stint.team] is some(shift) {
      recent_start(starts, shift, stint.from, plant.grace_minutes)
    } else {
      none
    }

    prove every minute: Int {
      is_in_grace_of(minute, stint, plant, week.shift_reports)
        == (start is some(time) and time.minute == minute)
    }

    arrival = Arrival { stint, counts_from: start else stint.from }
    prove counts_from_its_start(arrival, plant, week.shift_reports)
    arrivals.push(arrival)
  }

  arrivals
}

// Returns each shift's name with each time that it starts.
fn shift_starts(reports: [ShiftReport]) -> Set<(Text, Int)> {
  claim every shift: Text, minute: Int {
    result.has((shift, minute)) == is_start(reports, shift, minute)
  }

  regular = reports.filter(report => not report.overtime)
  begins = Set.of(regular.map(report => (report.shift, Int(report.from.minute))))
  ends = Set.of(regular.map(report => (report.shift, Int(report.to.minute))))
  begins.difference(ends)
}

// Returns the shift's latest start as of this time, or none if that was more than the grace ago.
fn recent_start(
  starts: Set<(Text, Int)>,
  shift: Str,
  time: ClockTime,
  grace: GraceMinutes,
) -> ClockTime? {
  claim if result is some(start) {
    time.minute - grace <= start.minute <= time.minute
      and starts.has((shift, start.minute))
      and every later in start.minute + 1..time.minute + 1 { not starts.has((shift, later)) }
  } else {
    every minute in time.minute - grace..time.minute + 1 { not starts.has((shift, minute)) }
  }

  for minute in reverse time.minute - grace..time.minute + 1 {
    if starts.has((shift, minute)) { return ClockTime { minute } }
  }

  none
}

fn credit_arrivals(arrivals: [Arrival]) -> List<Stint> {
  proved require counts_no_minute_twice(arrivals.map(arrival => arrival.stint))
  claim never panics
  claim are_credits_for(result, arrivals, arrivals)

  by_worker = arrivals.group_by(arrival => arrival.stint.worker)
  var credits = List<Stint>()
  for done, arrival in arrivals {
    spans = credits_for(arrival, by_worker[arrival.stint.worker])
    proof one_more_is_credited(credits, spans, arrivals, done)
    credits += spans
  }

  credits
}

// Returns the spans between an arrival's start and its clocking in, less any minute that one of the
// worker's earlier arrivals counts. `own` has all of that worker's arrivals.
fn credits_for(arrival: Arrival, own: [Arrival]) -> List<Stint> {
  proved require every each in own { each.stint.worker == arrival.stint.worker }
  claim never panics
  claim are_spans_missed(result, arrival, own, arrival.stint.from.minute)

  (start, clocked_in) = (arrival.counts_from.minute, arrival.stint.from.minute)
  earlier = own.filter(each => each.stint.from.minute < clocked_in and each.stint.to.minute > start)
  var credits = List<Stint>()
  for minute in start..clocked_in {
    // The spans hold just the minutes missed so far, each of them once.
    invariant are_spans_missed(credits, arrival, own, minute)

    if earlier.any(each => each.counts_from.minute <= minute < each.stint.to.minute) { continue }
    (from, to) = (ClockTime { minute }, ClockTime { minute: minute + 1 })
    if edit credits.last() is some(last) and last.to == from {
      last.to = to
    } else {
      credits.push(Stint { ..arrival.stint, from, to })
    }
  }

  credits
}
