// Shows that a worker who comes within the grace counts in the same minutes as one who was on time.
part of grace

// Says that the weeks differ only in one stint, which in `late` begins within the grace, and in
// `punctual` at its shift's start.
pub spec fn comes_within_grace(plant: Plant, late: Week, punctual: Week, at: Int) -> Bool {
  if not (0 <= at < late.attendance.size and at < punctual.attendance.size) { return false }
  (delayed, prompt) = (late.attendance[at], punctual.attendance[at])
  is_in_grace_of(prompt.from.minute, delayed, plant, late.shift_reports)
    and (prompt.worker, prompt.team, prompt.to) == (delayed.worker, delayed.team, delayed.to)
    and punctual.attendance == late.attendance.with_item_at(at, prompt)
    and identical(punctual, Week { ..late, attendance: punctual.attendance })
}

// Says that each worker is in the same team in each minute, however that's divided into stints.
pub spec fn has_same_minutes(attendance: [Stint], other: [Stint]) -> Bool {
  every worker: Text, team: Text, minute: Int {
    attends(attendance, worker, team, minute) == attends(other, worker, team, minute)
  }
}

spec fn is_counted(minute: Int, stint: Stint, plant: Plant, week: Week) -> Bool {
  opaque

  has_minute(stint, minute) or is_owed(minute, stint, plant, week)
}

pub proof fn grace_gives_the_same_minutes(plant: Plant, late: Week, punctual: Week, at: Size) {
  require is_well_formed(plant, late), is_well_formed(plant, punctual)
  require comes_within_grace(plant, late, punctual, at)
  claim has_same_minutes(with_grace(plant, late).attendance, with_grace(plant, punctual).attendance)

  prove every i in 0..late.attendance.size {
    every minute: Int {
      is_counted(minute, late.attendance[i], plant, late)
        == is_counted(minute, punctual.attendance[i], plant, punctual)
    }
  } by {
    each_stint_counts_the_same(plant, late, punctual, at, i, minute)
  }

  stints_count_their_minutes(with_grace(plant, late).attendance, plant, late)
  stints_count_their_minutes(with_grace(plant, punctual).attendance, plant, punctual)
}

proof fn stints_count_their_minutes(credited: [Stint], plant: Plant, week: Week) {
  require week.attendance.is_prefix_of(credited),
    are_credits_of(credited[week.attendance.size..], plant, week)
  claim every worker: Text, team: Text, minute: Int {
    attends(credited, worker, team, minute) == any stint in week.attendance {
      stint.worker == worker and stint.team == team and is_counted(minute, stint, plant, week)
    }
  }
}

proof fn each_stint_counts_the_same(
  plant: Plant,
  late: Week,
  punctual: Week,
  at: Size,
  i: Int,
  minute: Int,
) {
  require has_distinct_names(plant), counts_no_minute_twice(punctual.attendance)
  require comes_within_grace(plant, late, punctual, at), 0 <= i < late.attendance.size
  claim is_counted(minute, late.attendance[i], plant, late)
    == is_counted(minute, punctual.attendance[i], plant, punctual)

  (delayed, prompt) = (late.attendance[at], punctual.attendance[at])

  // The delayed stint's grace covers just the minutes that it lacks.
  prove grace_covers(minute, delayed, plant, late.shift_reports)
    == (prompt.from.minute <= minute < delayed.from.minute)
}

pub proof fn late_week_is_well_formed(plant: Plant, late: Week, punctual: Week, at: Size) {
  require comes_within_grace(plant, late, punctual, at), is_well_formed(plant, punctual)
  claim is_well_formed(plant, late)
}
