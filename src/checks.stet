// Refuses records that would pay the wrong amount if they were taken at their word.
import ./clock { ClockTime }
import ./problems { Entry, Problem }
import ./records {
  Defect, Plant, ShiftReport, Station, Stint, Stoppage, Team, Week, minutes_in_week,
}
import ./vehicles { add_up_reports, count_in, reported_count, reports_fit_the_week }

part shift_checks, station_checks

pub spec fn counts_no_minute_twice(attendance: [Stint]) -> Bool {
  every later in 0..attendance.size {
    every earlier in 0..later {
      attendance[earlier].worker != attendance[later].worker
        or attendance[earlier].to.minute <= attendance[later].from.minute
        or attendance[later].to.minute <= attendance[earlier].from.minute
    }
  }
}

spec fn has_no_repeats(names: [Text]) -> Bool {
  every later in 0..names.size {
    every earlier in 0..later { names[earlier] != names[later] }
  }
}

// Says that a name stands for one team or one outside cause.
pub spec fn has_distinct_names(plant: Plant) -> Bool {
  has_no_repeats(plant.teams.map(team => team.name) + plant.outside_causes)
}

pub spec fn is_team(plant: Plant, name: Str) -> Bool {
  any team in plant.teams { team.name == name }
}

spec fn is_cause(plant: Plant, name: Str) -> Bool {
  is_team(plant, name) or plant.outside_causes.has(name)
}

pub spec fn lies_in_week(week: Week, from: ClockTime, to: ClockTime) -> Bool {
  from.minute - week.starts.minute >= 0 and to.minute - week.starts.minute <= 7 * 24 * 60
}

pub spec fn is_valid_stint(plant: Plant, week: Week, stint: Stint) -> Bool {
  week.workers.has(stint.worker)
    and is_team(plant, stint.team)
    and lies_in_week(week, stint.from, stint.to)
}

pub spec fn is_valid_stoppage(plant: Plant, week: Week, stoppage: Stoppage) -> Bool {
  stops_teams = match stoppage.stopped {
    none => true
    some(names) => every name in names { is_team(plant, name) }
  }

  stops_teams
    and is_cause(plant, stoppage.caused_by)
    and lies_in_week(week, stoppage.from, stoppage.to)
}

pub spec fn is_valid_defect(plant: Plant, defect: Defect) -> Bool {
  is_cause(plant, defect.caused_by) and match defect.repaired_by {
    none => true
    some(name) => is_team(plant, name)
  }
}

spec fn has_valid_entries(plant: Plant, week: Week) -> Bool {
  (every stint in week.attendance { is_valid_stint(plant, week, stint) })
    and (every stoppage in week.stoppages { is_valid_stoppage(plant, week, stoppage) })
    and (every defect in week.defects { is_valid_defect(plant, defect) })
}

pub spec fn is_well_formed(plant: Plant, week: Week) -> Bool {
  has_distinct_names(plant)
    and shares_only_across_shifts(listings_of(plant.teams))
    and has_valid_entries(plant, week)
    and counts_no_minute_twice(week.attendance)
    and has_valid_shifts(plant, week)
}

// The part of `is_well_formed` that counting a team's minutes relies on.
pub spec fn is_countable(week: Week) -> Bool {
  stints_fit = every stint in week.attendance {
    week.workers.has(stint.worker) and lies_in_week(week, stint.from, stint.to)
  }

  stoppages_fit = every stoppage in week.stoppages {
    lies_in_week(week, stoppage.from, stoppage.to)
  }

  stints_fit
    and stoppages_fit
    and counts_no_minute_twice(week.attendance)
    and reports_fit_the_week(week)
}

// Says that the records have this very mistake, in the entry and with the name that it gives.
pub spec fn is_in_records(problem: Problem, plant: Plant, week: Week) -> Bool {
  match problem {
    :repeated_name(name) =>
      is_repeated(name, plant.teams.map(team => team.name) + plant.outside_causes)
    :repeated_station(_) | :standards_differ(_) => is_in_listings(problem, listings_of(plant.teams))
    :unknown_worker(:attendance(at), id) =>
      at < week.attendance.size and week.attendance[at].worker == id and not week.workers.has(id)
    :unknown_team(entry, name) => names_team(week, entry, name) and not is_team(plant, name)
    :unknown_cause(entry, name) => names_cause(week, entry, name) and not is_cause(plant, name)
    :outside_week(entry) => lies_outside_week(week, entry)
    :overlap(worker, :attendance(first), :attendance(second)) =>
      share_a_minute(week.attendance, worker, first, second)
    :unknown_shift(:shift_report(at), name) => at < week.shift_reports.size
      and week.shift_reports[at].shift == name
      and not is_shift(plant, name)
    :reports_overlap(shift, :shift_report(first), :shift_report(second)) =>
      report_the_same_minute(week.shift_reports, shift, first, second)
    :vehicles_differ(model, in_reports, in_week) => has_shifts(plant)
      and in_reports == reported_count(week.shift_reports, none, model)
      and in_week == count_in(week.vehicles, model)
      and in_reports != in_week
    :outside_shift(:attendance(at), shift) => at < week.attendance.size
      and (any team in plant.teams {
        team.name == week.attendance[at].team and team.shift == shift
      })
      and not lies_in_shift(week, shift, week.attendance[at])
    :built_while_stopped(:shift_report(report), :stoppage(stoppage)) =>
      has_report_within(week, report, stoppage)
    else => false
  }
}

spec fn is_repeated(name: Str, names: [Text]) -> Bool {
  any later in 0..names.size { names[later] == name and names[..later].has(name) }
}

spec fn names_team(week: Week, entry: Entry, name: Str) -> Bool {
  match entry {
    :attendance(at) => at < week.attendance.size and week.attendance[at].team == name
    :stoppage(at) =>
      at < week.stoppages.size and week.stoppages[at].stopped is some(teams) and teams.has(name)
    :defect(at) => at < week.defects.size and week.defects[at].repaired_by == name
    :shift_report(_) => false
  }
}

spec fn names_cause(week: Week, entry: Entry, name: Str) -> Bool {
  match entry {
    :attendance(_) | :shift_report(_) => false
    :stoppage(at) => at < week.stoppages.size and week.stoppages[at].caused_by == name
    :defect(at) => at < week.defects.size and week.defects[at].caused_by == name
  }
}

spec fn lies_outside_week(week: Week, entry: Entry) -> Bool {
  match entry {
    :attendance(at) => at < week.attendance.size
      and not lies_in_week(week, week.attendance[at].from, week.attendance[at].to)
    :stoppage(at) => at < week.stoppages.size
      and not lies_in_week(week, week.stoppages[at].from, week.stoppages[at].to)
    :defect(_) => false
    :shift_report(at) => at < week.shift_reports.size
      and not lies_in_week(week, week.shift_reports[at].from, week.shift_reports[at].to)
  }
}

spec fn share_a_minute(attendance: [Stint], worker: Str, first: Int, second: Int) -> Bool {
  0 <= first < second < attendance.size
    and attendance[first].worker == worker
    and attendance[second].worker == worker
    and max(attendance[first].from.minute, attendance[second].from.minute)
      < min(attendance[first].to.minute, attendance[second].to.minute)
}

pub fn check_records(plant: Plant, week: Week) {
  claim succeeds == is_well_formed(plant, week)
  claim if fails Problem(problem) { is_in_records(problem, plant, week) }

  check_plant(plant)
  check_stations(plant.teams)
  check_entries(plant, week)
  check_overlaps(week.attendance)
  check_shifts(plant, week)
}

fn check_plant(plant: Plant) {
  claim succeeds == has_distinct_names(plant)

  names = plant.teams.map(team => team.name) + plant.outside_causes
  if first_repeat(names) is some(name) { fail Problem.repeated_name(name) }
}

fn first_repeat(names: [Text]) -> Text? {
  claim (result is none) == has_no_repeats(names)
  claim if result is some(name) { is_repeated(name, names) }

  var seen = Set<Text>()
  for done, name in names {
    invariant every each: Text { seen.has(each) == names[..done].has(each) }

    if not seen.add(name) { return name }
  }

  none
}

fn check_entries(plant: Plant, week: Week) {
  claim succeeds == has_valid_entries(plant, week)
  claim if fails Problem(problem) { is_in_records(problem, plant, week) }

  teams = Set.of(plant.teams.map(team => team.name))
  causes = teams.union(Set.of(plant.outside_causes))
  for at, stint in week.attendance {
    entry = Entry.attendance(at)
    if not week.workers.has(stint.worker) { fail Problem.unknown_worker(entry, stint.worker) }
    if not teams.has(stint.team) { fail Problem.unknown_team(entry, stint.team) }
    if not is_within(week, stint.from, stint.to) { fail Problem.outside_week(entry) }
  }

  for at, stoppage in week.stoppages {
    entry = Entry.stoppage(at)
    if not causes.has(stoppage.caused_by) { fail Problem.unknown_cause(entry, stoppage.caused_by) }
    if not is_within(week, stoppage.from, stoppage.to) { fail Problem.outside_week(entry) }
    if stoppage.stopped is some(stopped) {
      for team in stopped {
        if not teams.has(team) { fail Problem.unknown_team(entry, team) }
      }
    }
  }

  for at, defect in week.defects {
    entry = Entry.defect(at)
    if not causes.has(defect.caused_by) { fail Problem.unknown_cause(entry, defect.caused_by) }
    if defect.repaired_by is some(team) and not teams.has(team) {
      fail Problem.unknown_team(entry, team)
    }
  }
}

fn is_within(week: Week, from: ClockTime, to: ClockTime) -> Bool {
  week.starts.minute <= from.minute and to.minute <= week.starts.minute + minutes_in_week
}

// Only a supervisor knows which of two overlapping stints is right, so neither is chosen.
fn check_overlaps(attendance: [Stint]) {
  claim succeeds == counts_no_minute_twice(attendance)
  claim if fails Problem(problem) {
    problem is :overlap(worker, :attendance(first), :attendance(second))
      and share_a_minute(attendance, worker, first, second)
  }

  var positions_by_worker = Map<Text, List<Size>>()
  for later, stint in attendance {
    invariant counts_no_minute_twice(attendance[..later])
    invariant every earlier in 0..later {
      positions_by_worker.get(attendance[earlier].worker) is some(seen) and seen.has(earlier)
    }

    invariant every worker, seen in positions_by_worker {
      every earlier in seen { earlier < later and attendance[earlier].worker == worker }
    }

    edit positions = positions_by_worker.get_or_insert(stint.worker, [])
    if positions.first_where(at => overlaps(attendance[at], stint)) is some(earlier) {
      fail Problem.overlap(stint.worker, :attendance(earlier), :attendance(later))
    }

    positions.push(later)
  }
}

fn overlaps(a: Stint, b: Stint) -> Bool {
  a.from.minute < b.to.minute and b.from.minute < a.to.minute
}
