// Shows that adding an overtime report never changes who's credited, or by how much.
part of grace

// The weeks may differ in any other way, as in the attendance of those who worked the overtime.
pub proof fn overtime_changes_no_credit(
  plant: Plant,
  without: Week,
  with_it: Week,
  at: Size,
  worker: Text,
) {
  require is_well_formed(plant, without), is_well_formed(plant, with_it)
  require adds_overtime(without.shift_reports, with_it.shift_reports, at)
  require every stint: Stint {
    if stint.worker == worker {
      without.attendance.has(stint) == with_it.attendance.has(stint)
    }
  }

  claim every team: Text, minute: Int {
    attends(with_grace(plant, without).attendance[without.attendance.size..], worker, team, minute)
      == attends(
        with_grace(plant, with_it).attendance[with_it.attendance.size..],
        worker,
        team,
        minute,
      )
  }

  prove has_same_starts(without, with_it)
}

spec fn adds_overtime(without: [ShiftReport], with_it: [ShiftReport], at: Int) -> Bool {
  0 <= at < with_it.size and with_it[at].overtime and identical(without, with_it.without(at))
}
