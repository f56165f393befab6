// Says which minutes are credited, and shows that those fit in with the attendance.
part of grace

pub spec fn is_start(reports: [ShiftReport], shift: Str, minute: Int) -> Bool {
  (any report in reports {
    report.shift == shift and not report.overtime and report.from.minute == minute
  })
    and not any report in reports {
      report.shift == shift and not report.overtime and report.to.minute == minute
    }
}

// Says that this is the latest start of the stint's shift, and that it begins within the grace.
pub spec fn is_in_grace_of(start: Int, stint: Stint, plant: Plant, reports: [ShiftReport]) -> Bool {
  start <= stint.from.minute <= start + plant.grace_minutes and any team in plant.teams {
    team.name == stint.team
      and team.shift is some(shift)
      and is_start(reports, shift, start)
      and every later in start + 1..stint.from.minute + 1 { not is_start(reports, shift, later) }
  }
}

spec fn grace_covers(minute: Int, stint: Stint, plant: Plant, reports: [ShiftReport]) -> Bool {
  opaque

  any start: Int {
    start <= minute < stint.from.minute and is_in_grace_of(start, stint, plant, reports)
  }
}

// Says that the worker missed this minute, and that this is their first stint whose grace covers
// it.
spec fn is_owed(minute: Int, stint: Stint, plant: Plant, week: Week) -> Bool {
  grace_covers(minute, stint, plant, week.shift_reports) and every other in week.attendance {
    if other.worker == stint.worker {
      not has_minute(other, minute)
        and (other.from.minute >= stint.from.minute
          or not grace_covers(minute, other, plant, week.shift_reports))
    }
  }
}

spec fn has_minute(stint: Stint, minute: Int) -> Bool {
  stint.from.minute <= minute < stint.to.minute
}

pub spec fn attends(attendance: [Stint], worker: Str, team: Str, minute: Int) -> Bool {
  any stint in attendance {
    stint.worker == worker and stint.team == team and has_minute(stint, minute)
  }
}

// Says that each worker is credited, in each team, with just the minutes that they're owed, once.
pub spec fn are_credits_of(credits: [Stint], plant: Plant, week: Week) -> Bool {
  opaque

  counts_no_minute_twice(credits) and every worker: Text, team: Text, minute: Int {
    attends(credits, worker, team, minute) == any stint in week.attendance {
      stint.worker == worker and stint.team == team and is_owed(minute, stint, plant, week)
    }
  }
}

spec fn counts_from_its_start(arrival: Arrival, plant: Plant, reports: [ShiftReport]) -> Bool {
  arrival.counts_from.minute <= arrival.stint.from.minute and every minute: Int {
    grace_covers(minute, arrival.stint, plant, reports)
      == (arrival.counts_from.minute <= minute < arrival.stint.from.minute)
  }
}

spec fn are_arrivals_of(arrivals: [Arrival], plant: Plant, week: Week) -> Bool {
  arrivals.map(arrival => arrival.stint) == week.attendance
    and every arrival in arrivals { counts_from_its_start(arrival, plant, week.shift_reports) }
}

// This is `is_owed` in the code's terms.
spec fn is_missed(minute: Int, arrival: Arrival, arrivals: [Arrival]) -> Bool {
  arrival.counts_from.minute <= minute < arrival.stint.from.minute and not any other in arrivals {
    other.stint.worker == arrival.stint.worker
      and other.stint.from.minute < arrival.stint.from.minute
      and other.counts_from.minute <= minute < other.stint.to.minute
  }
}

spec fn are_spans_missed(
  spans: [Stint],
  arrival: Arrival,
  arrivals: [Arrival],
  until: Int,
) -> Bool {
  (every span in spans {
    span.worker == arrival.stint.worker
      and span.team == arrival.stint.team
      and span.to.minute <= until
  })
    and counts_no_minute_twice(spans)
    and every minute: Int {
      (any span in spans { has_minute(span, minute) })
        == (minute < until and is_missed(minute, arrival, arrivals))
    }
}

spec fn are_credits_for(credits: [Stint], done: [Arrival], arrivals: [Arrival]) -> Bool {
  opaque

  counts_no_minute_twice(credits) and every worker: Text, team: Text, minute: Int {
    attends(credits, worker, team, minute) == any arrival in done {
      arrival.stint.worker == worker
        and arrival.stint.team == team
        and is_missed(minute, arrival, arrivals)
    }
  }
}

proof fn one_more_is_credited(credits: [Stint], spans: [Stint], arrivals: [Arrival], at: Int) {
  require 0 <= at < arrivals.size, counts_no_minute_twice(arrivals.map(arrival => arrival.stint))
  require are_credits_for(credits, arrivals[..at], arrivals)
  require are_spans_missed(spans, arrivals[at], arrivals, arrivals[at].stint.from.minute)
  claim are_credits_for(credits + spans, arrivals[..at + 1], arrivals)

  stints_join(credits, spans)
}

proof fn stints_join(first: [Stint], second: [Stint]) {
  require counts_no_minute_twice(first), counts_no_minute_twice(second)
  require every worker: Text, team: Text, other: Text, minute: Int {
    not (attends(first, worker, team, minute) and attends(second, worker, other, minute))
  }

  claim counts_no_minute_twice(first + second)
  claim every worker: Text, team: Text, minute: Int {
    attends(first + second, worker, team, minute)
      == (attends(first, worker, team, minute) or attends(second, worker, team, minute))
  }

  prove every a in first {
    every b in second {
      minute = max(a.from.minute, b.from.minute)
      not (a.worker == b.worker
        and attends(first, a.worker, a.team, minute)
        and attends(second, b.worker, b.team, minute))
    }
  }
}

proof fn missed_minutes_are_owed(credits: [Stint], arrivals: [Arrival], plant: Plant, week: Week) {
  require are_arrivals_of(arrivals, plant, week), are_credits_for(credits, arrivals, arrivals)
  claim are_credits_of(credits, plant, week)

  prove every arrival in arrivals {
    every minute: Int {
      is_missed(minute, arrival, arrivals) == is_owed(minute, arrival.stint, plant, week)
    }
  }
}

proof fn credits_fit_the_week(plant: Plant, week: Week, credits: [Stint]) {
  require is_well_formed(plant, week), are_credits_of(credits, plant, week)
  claim counts_no_minute_twice(week.attendance + credits)
  claim every credit in credits {
    week.workers.has(credit.worker)
      and is_team(plant, credit.team)
      and lies_in_week(week, credit.from, credit.to)
  }

  stints_join(week.attendance, credits)
  prove every credit in credits {
    attends(credits, credit.worker, credit.team, credit.from.minute)
      and attends(credits, credit.worker, credit.team, credit.to.minute - 1)
  }
}

pub spec fn has_same_starts(week: Week, other: Week) -> Bool {
  every shift: Text, minute: Int {
    is_start(week.shift_reports, shift, minute) == is_start(other.shift_reports, shift, minute)
  }
}

// Says that the credits, with their spans and their order, depend on nothing but the arrivals.
spec fn follow_from_arrivals(credits: [Stint], plant: Plant, week: Week) -> Bool {
  require is_well_formed(plant, week)

  plant.grace_minutes == 0
    or (arrivals_of(plant, week) returns _
      and credit_arrivals(arrivals_of(plant, week)) returns _
      and credits == credit_arrivals(arrivals_of(plant, week)))
}

// No vehicle, stoppage or defect has any bearing on the credits. So the laws in fairness.stet,
// which compare weeks with the same attendance, apply to those weeks as they're paid.
pub proof fn same_starts_credit_the_same(plant: Plant, week: Week, other: Week) {
  require is_well_formed(plant, week), is_well_formed(plant, other)
  require week.attendance == other.attendance
  require plant.grace_minutes == 0 or has_same_starts(week, other)
  claim if with_grace(plant, week) returns credited {
    if with_grace(plant, other) returns other_credited {
      credited.attendance == other_credited.attendance
    }
  }

  if plant.grace_minutes > 0 and arrivals_of(plant, week) returns arrivals {
    if arrivals_of(plant, other) returns others {
      same_starts_give_the_same_arrivals(arrivals, others, plant, week, other)
    }
  }
}

proof fn same_starts_give_the_same_arrivals(
  arrivals: [Arrival],
  others: [Arrival],
  plant: Plant,
  week: Week,
  other: Week,
) {
  require are_arrivals_of(arrivals, plant, week), are_arrivals_of(others, plant, other)
  require week.attendance == other.attendance, has_same_starts(week, other)
  claim arrivals == others

  prove every at, arrival in arrivals {
    minute = min(arrival.counts_from.minute, others[at].counts_from.minute)
    grace_covers(minute, arrival.stint, plant, week.shift_reports)
        == grace_covers(minute, others[at].stint, plant, other.shift_reports)
      and arrival == others[at]
  }
}
