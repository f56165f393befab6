// Says which shift reports agree with the plant, each other and the rest of the week.
part of checks

pub spec fn has_shifts(plant: Plant) -> Bool {
  any team in plant.teams { team.shift is not none }
}

spec fn is_shift(plant: Plant, name: Str) -> Bool {
  any team in plant.teams { team.shift == name }
}

spec fn has_valid_reports(plant: Plant, week: Week) -> Bool {
  every report in week.shift_reports {
    is_shift(plant, report.shift) and lies_in_week(week, report.from, report.to)
  }
}

spec fn reports_no_minute_twice(reports: [ShiftReport]) -> Bool {
  every later in 0..reports.size {
    every earlier in 0..later {
      reports[earlier].shift != reports[later].shift
        or reports[earlier].to.minute <= reports[later].from.minute
        or reports[later].to.minute <= reports[earlier].from.minute
    }
  }
}

pub spec fn reports_add_up(week: Week) -> Bool {
  every model: Text {
    reported_count(week.shift_reports, none, model) == count_in(week.vehicles, model)
  }
}

spec fn is_reported(reports: [ShiftReport], shift: Str, clock_minute: Int) -> Bool {
  any report in reports {
    report.shift == shift and report.from.minute <= clock_minute < report.to.minute
  }
}

spec fn lies_in_shift(week: Week, shift: Str, stint: Stint) -> Bool {
  every clock_minute in stint.from.minute..stint.to.minute {
    is_reported(week.shift_reports, shift, clock_minute)
  }
}

spec fn attends_in_shift(week: Week, team: Str, shift: Str) -> Bool {
  every stint in week.attendance { stint.team != team or lies_in_shift(week, shift, stint) }
}

// Says that a report has a vehicle, though this one stoppage had the whole line stopped throughout.
pub spec fn is_built_within(report: ShiftReport, stoppage: Stoppage) -> Bool {
  stoppage.stopped is none
    and stoppage.from.minute <= report.from.minute
    and report.to.minute <= stoppage.to.minute
    and any _, count in report.vehicles { count > 0 }
}

spec fn builds_nothing_while_stopped(week: Week) -> Bool {
  every report in week.shift_reports {
    every stoppage in week.stoppages { not is_built_within(report, stoppage) }
  }
}

spec fn has_valid_shifts(plant: Plant, week: Week) -> Bool {
  has_valid_reports(plant, week)
    and reports_no_minute_twice(week.shift_reports)
    and (not has_shifts(plant) or reports_add_up(week))
    and builds_nothing_while_stopped(week)
    and every team in plant.teams {
      if team.shift is some(shift) { attends_in_shift(week, team.name, shift) }
    }
}
