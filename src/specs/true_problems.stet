// Says when a refusal is true of the records.
part of checks

// Says that the records have this very mistake, in the entry and with the name that it gives.
pub spec fn is_in_records(problem: Problem, plant: Plant, week: Week) -> Bool {
  match problem {
    :repeated_name(name) =>
      is_repeated(name, plant.teams.map(team => team.name) + plant.outside_causes)
    :repeated_station(_) | :standards_differ(_) => is_in_listings(problem, listings_of(plant.teams))
    :unknown_worker(:attendance(at), id) =>
      at < week.attendance.size and week.attendance[at].worker == id and not week.workers.has(id)
    :unknown_team(entry, name) => names_team(week, entry, name) and not is_team(plant, name)
    :unknown_cause(entry, name) => names_cause(week, entry, name) and not is_cause(plant, name)
    :outside_week(entry) => lies_outside_week(week, entry)
    :overlap(worker, :attendance(first), :attendance(second)) =>
      share_a_minute(week.attendance, worker, first, second)
    :unknown_shift(:shift_report(at), name) => at < week.shift_reports.size
      and week.shift_reports[at].shift == name
      and not is_shift(plant, name)
    :reports_overlap(shift, :shift_report(first), :shift_report(second)) =>
      report_the_same_minute(week.shift_reports, shift, first, second)
    :vehicles_differ(model, in_reports, in_week) => has_shifts(plant)
      and in_reports == reported_count(week.shift_reports, none, model)
      and in_week == count_in(week.vehicles, model)
      and in_reports != in_week
    :outside_shift(:attendance(at), shift) => at < week.attendance.size
      and (any team in plant.teams {
        team.name == week.attendance[at].team and team.shift == shift
      })
      and not lies_in_shift(week, shift, week.attendance[at])
    :built_while_stopped(:shift_report(report), :stoppage(stoppage)) =>
      has_report_within(week, report, stoppage)
    else => false
  }
}

spec fn is_repeated(name: Str, names: [Text]) -> Bool {
  any later in 0..names.size { names[later] == name and names[..later].has(name) }
}

spec fn names_team(week: Week, entry: Entry, name: Str) -> Bool {
  match entry {
    :attendance(at) => at < week.attendance.size and week.attendance[at].team == name
    :stoppage(at) =>
      at < week.stoppages.size and week.stoppages[at].stopped is some(teams) and teams.has(name)
    :defect(at) => at < week.defects.size and week.defects[at].repaired_by == name
    :shift_report(_) => false
  }
}

spec fn names_cause(week: Week, entry: Entry, name: Str) -> Bool {
  match entry {
    :attendance(_) | :shift_report(_) => false
    :stoppage(at) => at < week.stoppages.size and week.stoppages[at].caused_by == name
    :defect(at) => at < week.defects.size and week.defects[at].caused_by == name
  }
}

spec fn lies_outside_week(week: Week, entry: Entry) -> Bool {
  match entry {
    :attendance(at) => at < week.attendance.size
      and not lies_in_week(week, week.attendance[at].from, week.attendance[at].to)
    :stoppage(at) => at < week.stoppages.size
      and not lies_in_week(week, week.stoppages[at].from, week.stoppages[at].to)
    :defect(_) => false
    :shift_report(at) => at < week.shift_reports.size
      and not lies_in_week(week, week.shift_reports[at].from, week.shift_reports[at].to)
  }
}

spec fn share_a_minute(attendance: [Stint], worker: Str, first: Int, second: Int) -> Bool {
  0 <= first < second < attendance.size
    and attendance[first].worker == worker
    and attendance[second].worker == worker
    and max(attendance[first].from.minute, attendance[second].from.minute)
      < min(attendance[first].to.minute, attendance[second].to.minute)
}

spec fn report_the_same_minute(
  reports: [ShiftReport],
  shift: Str,
  first: Int,
  second: Int,
) -> Bool {
  0 <= first < second < reports.size
    and reports[first].shift == shift
    and reports[second].shift == shift
    and max(reports[first].from.minute, reports[second].from.minute)
      < min(reports[first].to.minute, reports[second].to.minute)
}

spec fn has_report_within(week: Week, report: Int, stoppage: Int) -> Bool {
  0 <= report < week.shift_reports.size
    and 0 <= stoppage < week.stoppages.size
    and is_built_within(week.shift_reports[report], week.stoppages[stoppage])
}

// Says that two listings of the station that the problem names clash in just that way.
spec fn is_in_listings(problem: Problem, listings: [Listing]) -> Bool {
  any later, b in listings {
    any a in listings[..later] {
      a.station.name == b.station.name and match problem {
        :repeated_station(name) => name == b.station.name and not are_on_different_shifts(a, b)
        :standards_differ(name) =>
          name == b.station.name and a.station.standard_minutes != b.station.standard_minutes
        else => false
      }
    }
  }
}
