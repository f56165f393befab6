// Shows that adding an overtime report never changes who's credited, or by how much.
part of grace

// The weeks may differ in any other way, as in the attendance of those who worked the overtime.
pub proof fn overtime_changes_no_credit(
  plant: Plant,
  without: Week,
  with_it: Week,
  at: Size,
  worker: Text,
) {
  require is_well_formed(plant, without), is_well_formed(plant, with_it)
  require adds_overtime(without.shift_reports, with_it.shift_reports, at)
  require has_same_stints(worker, without, with_it)
  claim every team: Text, minute: Int {
    before = with_grace(plant, without).attendance[without.attendance.size..]
    after = with_grace(plant, with_it).attendance[with_it.attendance.size..]
    attends(before, worker, team, minute) == attends(after, worker, team, minute)
  }

  same_starts_owe_the_same(plant, without, with_it, worker)
  unfold are_credits_of(
    with_grace(plant, without).attendance[without.attendance.size..],
    plant,
    without,
  )
  unfold are_credits_of(
    with_grace(plant, with_it).attendance[with_it.attendance.size..],
    plant,
    with_it,
  )
}

spec fn adds_overtime(without: [ShiftReport], with_it: [ShiftReport], at: Int) -> Bool {
  0 <= at < with_it.size and with_it[at].overtime and identical(without, with_it.without(at))
}

spec fn has_same_stints(worker: Str, week: Week, other: Week) -> Bool {
  every stint: Stint {
    if stint.worker == worker { week.attendance.has(stint) == other.attendance.has(stint) }
  }
}

proof fn same_starts_owe_the_same(plant: Plant, week: Week, other: Week, worker: Text) {
  require has_same_starts(week, other), has_same_stints(worker, week, other)
  claim every stint: Stint, minute: Int {
    if stint.worker == worker {
      is_owed(minute, stint, plant, week) == is_owed(minute, stint, plant, other)
    }
  }

  prove every stint: Stint, minute: Int {
    grace_covers(minute, stint, plant, week.shift_reports)
      == grace_covers(minute, stint, plant, other.shift_reports)
  }
}
