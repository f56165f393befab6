// Shows that adding up a team's minutes never overflows, and doesn't depend on how they're divided
// into stints.
part of stoppages

// Nobody is in a team twice in one minute, so it has at most a week of each worker's time.
pub proof fn attendance_is_bounded(week: Week, team: Str) {
  require is_countable(week)
  claim minutes_attended(week.attendance, team)
    <= minutes_in_week * week.workers.size
    <= Size.largest()

  headcounts_add_up(week, team)
  prove every minute in 0..minutes_in_week {
    workers_present(week, team, minute) <= week.workers.size
  } by {
    pigeonhole(
      week.attendance.filter(stint => is_present(week, team, stint, minute)),
      stint => stint.worker,
      week.workers.keys(),
    )
  }

  sum_bounds(
    range_list(0, minutes_in_week),
    minute => workers_present(week, team, minute),
    0,
    week.workers.size,
  )
}

spec fn is_present(week: Week, team: Str, stint: Stint, minute: Int) -> Bool {
  stint.team == team and stint.from.minute <= week.starts.minute + minute < stint.to.minute
}

// Counting a team's workers in each minute gives the same total as adding up its stints.
proof fn headcounts_add_up(week: Week, team: Str) {
  require is_countable(week)
  claim range_list(0, minutes_in_week).sum(minute => workers_present(week, team, minute))
    == minutes_attended(week.attendance, team)

  prove every stint in week.attendance {
    range_list(0, minutes_in_week)
        .sum(minute => if is_present(week, team, stint, minute) { 1 } else { 0 })
      == if stint.team == team { stint.to.minute - stint.from.minute } else { 0 }
  } by {
    minutes_present(week, team, stint, minutes_in_week)
  }

  sum_by_rows_or_columns(
    range_list(0, minutes_in_week),
    week.attendance,
    (minute, stint) => if is_present(week, team, stint, minute) { 1 } else { 0 },
    minute => workers_present(week, team, minute),
    stint => if stint.team == team { stint.to.minute - stint.from.minute } else { 0 },
  )
}

proof fn minutes_present(week: Week, team: Str, stint: Stint, until: Int) {
  require until >= 0, stint.team != team or stint.from.minute >= week.starts.minute
  claim range_list(0, until)
      .sum(minute => if is_present(week, team, stint, minute) { 1 } else { 0 })
    == if stint.team == team {
      max(0, min(stint.to.minute, week.starts.minute + until) - stint.from.minute)
    } else {
      0
    }
}

pub proof fn same_minutes_add_up_the_same(plant: Plant, week: Week, other: Week, team: Text) {
  require is_countable(week), is_countable(other)
  require week.starts == other.starts, week.stoppages == other.stoppages
  require has_same_minutes(week.attendance, other.attendance)
  claim minutes_attended(week.attendance, team) == minutes_attended(other.attendance, team)
  claim excused_stoppage_minutes(plant, week, team) == excused_stoppage_minutes(plant, other, team)
  claim own_idle_minutes(plant, week, team) == own_idle_minutes(plant, other, team)
  claim every worker: Text {
    minutes_worked(week.attendance, team, worker) == minutes_worked(other.attendance, team, worker)
  } by {
    minutes_worked_add_up(week, team, worker)
    minutes_worked_add_up(other, team, worker)
  }

  prove every minute in 0..minutes_in_week {
    workers_present(week, team, minute) == workers_present(other, team, minute)
  } by {
    // Neither week has more workers in any minute.
    no_more_are_present(week, other, team, minute)
    no_more_are_present(other, week, team, minute)
  }

  // Each total is a sum of those counts.
  headcounts_add_up(other, team)
  headcounts_add_up(week, team)
}

proof fn no_more_are_present(week: Week, other: Week, team: Text, minute: Int) {
  require is_countable(week),
    week.starts == other.starts,
    has_same_minutes(week.attendance, other.attendance)
  claim workers_present(week, team, minute) <= workers_present(other, team, minute)

  present = week.attendance.filter(stint => is_present(week, team, stint, minute))
  prove every stint in present {
    attends(week.attendance, stint.worker, team, week.starts.minute + minute)
  }

  pigeonhole(
    present,
    stint => stint.worker,
    other.attendance
      .filter(stint => is_present(other, team, stint, minute))
      .map(stint => stint.worker),
  )
}

proof fn minutes_worked_add_up(week: Week, team: Text, worker: Text) {
  require is_countable(week)
  claim range_list(0, minutes_in_week)
      .sum(minute => if attends(week.attendance, worker, team, week.starts.minute + minute) {
        1
      } else {
        0
      })
    == minutes_worked(week.attendance, team, worker)

  own = Week { ..week, attendance: week.attendance.filter(stint => stint.worker == worker) }
  headcounts_add_up(own, team)
  prove minutes_attended(own.attendance, team) == minutes_worked(week.attendance, team, worker)
  prove every minute in 0..minutes_in_week {
    workers_present(own, team, minute)
      == if attends(week.attendance, worker, team, week.starts.minute + minute) { 1 } else { 0 }
  } by {
    pigeonhole(
      own.attendance.filter(stint => is_present(own, team, stint, minute)),
      stint => stint.worker,
      [worker],
    )
  }
}
