// Refuses shift reports that don't agree with the plant, each other or the rest of the week.
part of checks

fn check_shifts(plant: Plant, week: Week) {
  proved require has_valid_entries(plant, week)
  claim succeeds == has_valid_shifts(plant, week)
  claim if fails Problem(problem) { is_in_records(problem, plant, week) }

  check_reports(plant, week)
  check_report_overlaps(week.shift_reports)
  if plant.teams.any(team => team.shift is not none) { check_vehicles(week) }
  for team in plant.teams {
    if team.shift is some(shift) { check_attendance(week, team.name, shift) }
  }

  check_reports_against_stoppages(week)
}

fn check_reports(plant: Plant, week: Week) {
  claim succeeds == has_valid_reports(plant, week)
  claim if fails Problem(problem) { is_in_records(problem, plant, week) }

  for at, report in week.shift_reports {
    entry = Entry.shift_report(at)
    if not plant.teams.any(team => team.shift == report.shift) {
      fail Problem.unknown_shift(entry, report.shift)
    }

    if not is_within(week, report.from, report.to) { fail Problem.outside_week(entry) }
  }
}

// Reports of different shifts may overlap, as they do at a handover.
fn check_report_overlaps(reports: [ShiftReport]) {
  claim succeeds == reports_no_minute_twice(reports)
  claim if fails Problem(problem) {
    problem is :reports_overlap(shift, :shift_report(first), :shift_report(second))
      and report_the_same_minute(reports, shift, first, second)
  }

  spans = reports.map(report => Span { owner: report.shift, from: report.from, to: report.to })
  if first_overlap(spans) is some((earlier, later)) {
    fail Problem.reports_overlap(reports[later].shift, :shift_report(earlier), :shift_report(later))
  }
}

fn check_vehicles(week: Week) {
  claim succeeds == reports_add_up(week)

  totals = add_up_reports(week.shift_reports, none)
  for model in week.vehicles.keys() + totals.keys() {
    in_reports = totals.get(model) else 0
    in_week = week.vehicles.get(model) else 0
    if in_reports != in_week { fail Problem.vehicles_differ(model, in_reports, in_week) }
  }
}

fn check_attendance(week: Week, team: Str, shift: Str) {
  proved require every stint in week.attendance { lies_in_week(week, stint.from, stint.to) }
  proved require every report in week.shift_reports { lies_in_week(week, report.from, report.to) }
  claim never panics
  claim succeeds == attends_in_shift(week, team, shift)
  claim if fails Problem(problem) {
    any at, stint in week.attendance {
      problem == :outside_shift(:attendance(at), shift)
        and stint.team == team
        and not lies_in_shift(week, shift, stint)
    }
  }

  is_covered = covered_minutes(week, shift)
  for at, stint in week.attendance {
    if stint.team != team { continue }
    for clock_minute in stint.from.minute..stint.to.minute {
      if not is_covered[clock_minute - week.starts.minute] {
        fail Problem.outside_shift(:attendance(at), shift)
      }
    }
  }
}

// Returns whether a report of this shift covers each minute of the week.
fn covered_minutes(week: Week, shift: Str) -> List<Bool> {
  proved require every report in week.shift_reports { lies_in_week(week, report.from, report.to) }
  claim never panics
  claim result.size == minutes_in_week
  claim every minute in 0..minutes_in_week {
    result[minute] == is_reported(week.shift_reports, shift, week.starts.minute + minute)
  }

  var is_covered = List.filled(minutes_in_week, false)
  for report in week.shift_reports {
    if report.shift != shift { continue }
    for minute in report.from.minute - week.starts.minute..report.to.minute - week.starts.minute {
      is_covered[minute] = true
    }
  }

  is_covered
}

fn check_reports_against_stoppages(week: Week) {
  proved require every each in week.stoppages { lies_in_week(week, each.from, each.to) }
  proved require every report in week.shift_reports { lies_in_week(week, report.from, report.to) }
  claim never panics
  claim succeeds == builds_nothing_while_stopped(week)
  claim if fails Problem(problem) {
    problem is :built_while_stopped(:shift_report(report), :stoppage(stoppage))
      and has_report_within(week, report, stoppage)
  }

  last_to_end = last_ending_stoppages(week)
  for at, report in week.shift_reports {
    stoppage = last_to_end[report.from.minute - week.starts.minute] else continue
    if report.to.minute <= week.stoppages[stoppage].to.minute
        and report.vehicles.any((_, count) => count > 0) {
      fail Problem.built_while_stopped(:shift_report(at), :stoppage(stoppage))
    }
  }
}

spec fn stops_the_line_between(stoppage: Stoppage, first: Int, last: Int) -> Bool {
  stoppage.stopped is none and first <= stoppage.from.minute <= last
}

// Says which ends last of the whole line's stoppages that begin in these minutes, if any do.
spec fn is_last_to_end(position: Size?, stoppages: [Stoppage], first: Int, last: Int) -> Bool {
  match position {
    none => every each in stoppages { not stops_the_line_between(each, first, last) }
    some(at) => at < stoppages.size
      and stops_the_line_between(stoppages[at], first, last)
      and every each in stoppages {
        if stops_the_line_between(each, first, last) { each.to.minute <= stoppages[at].to.minute }
      }
  }
}

// For each minute of the week, finds the last to end of the whole line's stoppages that have begun.
//
// That's the only one that a report which begins in the minute has to be compared with. To hold the
// report, a stoppage must have begun by then and must last to the report's end, so if any does, the
// last to end does.
//
// Without the table, each report would be compared with each stoppage. test/large.sh has 20,160
// reports and 2,000 stoppages, which make 40 million pairs. The table takes one pass over the
// stoppages and one over the week's minutes, and then each report takes one lookup.
fn last_ending_stoppages(week: Week) -> List<Size?> {
  proved require every each in week.stoppages { lies_in_week(week, each.from, each.to) }
  claim never panics
  claim result.size == minutes_in_week
  claim every minute in 0..minutes_in_week {
    is_last_to_end(result[minute], week.stoppages, week.starts.minute, week.starts.minute + minute)
  }

  starts = week.starts.minute
  var positions = List<Size?>.filled(minutes_in_week, none)
  for at, stoppage in week.stoppages {
    invariant every minute, position in positions {
      is_last_to_end(position, week.stoppages[..at], starts + minute, starts + minute)
    }

    if stoppage.stopped is not none { continue }
    begins = stoppage.from.minute - starts
    positions[begins] = later_to_end(positions[begins], at, week.stoppages)
  }

  for done in 1..minutes_in_week {
    invariant every minute, position in positions {
      first = if minute < done { starts } else { starts + minute }
      is_last_to_end(position, week.stoppages, first, starts + minute)
    }

    positions[done] = later_to_end(positions[done - 1], positions[done], week.stoppages)
  }

  positions
}

fn later_to_end(first: Size?, second: Size?, stoppages: [Stoppage]) -> Size? {
  (some(a), some(b)) = (first, second) else { return first else second }
  if stoppages[b].to.minute > stoppages[a].to.minute { b } else { a }
}
