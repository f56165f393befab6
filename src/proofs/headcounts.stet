// Bounds a team's minutes, to show that adding them up never overflows.
part of stoppages

// Nobody is in a team twice in one minute, so it has at most a week of each worker's time.
pub proof fn attendance_is_bounded(week: Week, team: Str) {
  require is_countable(week)
  claim minutes_attended(week.attendance, team)
    <= minutes_in_week * week.workers.size
    <= Size.largest()

  headcounts_add_up(week, team)
  prove every minute in 0..minutes_in_week {
    workers_present(week, team, minute) <= week.workers.size
  } by {
    pigeonhole(
      week.attendance.filter(stint => is_present(week, team, stint, minute)),
      stint => stint.worker,
      week.workers.keys(),
    )
  }

  sum_bounds(
    range_list(0, minutes_in_week),
    minute => workers_present(week, team, minute),
    0,
    week.workers.size,
  )
}

spec fn is_present(week: Week, team: Str, stint: Stint, minute: Int) -> Bool {
  stint.team == team and stint.from.minute <= week.starts.minute + minute < stint.to.minute
}

// Counting a team's workers in each minute gives the same total as adding up its stints.
proof fn headcounts_add_up(week: Week, team: Str) {
  require is_countable(week)
  claim range_list(0, minutes_in_week).sum(minute => workers_present(week, team, minute))
    == minutes_attended(week.attendance, team)

  prove every stint in week.attendance {
    range_list(0, minutes_in_week)
        .sum(minute => if is_present(week, team, stint, minute) { 1 } else { 0 })
      == if stint.team == team { stint.to.minute - stint.from.minute } else { 0 }
  } by {
    minutes_present(week, team, stint, minutes_in_week)
  }

  sum_by_rows_or_columns(
    range_list(0, minutes_in_week),
    week.attendance,
    (minute, stint) => if is_present(week, team, stint, minute) { 1 } else { 0 },
    minute => workers_present(week, team, minute),
    stint => if stint.team == team { stint.to.minute - stint.from.minute } else { 0 },
  )
}

proof fn minutes_present(week: Week, team: Str, stint: Stint, until: Int) {
  require until >= 0, stint.team != team or stint.from.minute >= week.starts.minute
  claim range_list(0, until)
      .sum(minute => if is_present(week, team, stint, minute) { 1 } else { 0 })
    == if stint.team == team {
      max(0, min(stint.to.minute, week.starts.minute + until) - stint.from.minute)
    } else {
      0
    }
}
