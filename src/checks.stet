// Refuses records that would pay the wrong amount if they were taken at their word.
import ./clock { ClockTime }
import ./overlaps { Span, first_overlap }
import ./problems { Entry, Problem }
import ./records {
  Defect, Plant, ShiftReport, Station, Stint, Stoppage, Team, Week, minutes_in_week,
}
import ./vehicles { add_up_reports, count_in, reported_count, reports_fit_the_week }

part shift_checks, station_checks
part specs/true_problems, specs/valid_records, specs/valid_shifts

pub fn check_records(plant: Plant, week: Week) {
  claim succeeds == is_well_formed(plant, week)
  claim if fails Problem(problem) { is_in_records(problem, plant, week) }

  check_plant(plant)
  check_stations(plant.teams)
  check_entries(plant, week)
  check_overlaps(week.attendance)
  check_shifts(plant, week)
}

fn check_plant(plant: Plant) {
  claim succeeds == has_distinct_names(plant)

  names = plant.teams.map(team => team.name) + plant.outside_causes
  if first_repeat(names) is some(name) { fail Problem.repeated_name(name) }
}

fn first_repeat(names: [Text]) -> Text? {
  claim (result is none) == has_no_repeats(names)
  claim if result is some(name) { is_repeated(name, names) }

  var seen = Set<Text>()
  for done, name in names {
    invariant every each: Text { seen.has(each) == names[..done].has(each) }

    if not seen.add(name) { return name }
  }

  none
}

fn check_entries(plant: Plant, week: Week) {
  claim succeeds == has_valid_entries(plant, week)
  claim if fails Problem(problem) { is_in_records(problem, plant, week) }

  teams = Set.of(plant.teams.map(team => team.name))
  causes = teams.union(Set.of(plant.outside_causes))
  for at, stint in week.attendance {
    entry = Entry.attendance(at)
    if not week.workers.has(stint.worker) { fail Problem.unknown_worker(entry, stint.worker) }
    if not teams.has(stint.team) { fail Problem.unknown_team(entry, stint.team) }
    if not is_within(week, stint.from, stint.to) { fail Problem.outside_week(entry) }
  }

  for at, stoppage in week.stoppages {
    entry = Entry.stoppage(at)
    if not causes.has(stoppage.caused_by) { fail Problem.unknown_cause(entry, stoppage.caused_by) }
    if not is_within(week, stoppage.from, stoppage.to) { fail Problem.outside_week(entry) }
    if stoppage.stopped is some(stopped) {
      for team in stopped {
        if not teams.has(team) { fail Problem.unknown_team(entry, team) }
      }
    }
  }

  for at, defect in week.defects {
    entry = Entry.defect(at)
    if not causes.has(defect.caused_by) { fail Problem.unknown_cause(entry, defect.caused_by) }
    if defect.repaired_by is some(team) and not teams.has(team) {
      fail Problem.unknown_team(entry, team)
    }
  }
}

fn is_within(week: Week, from: ClockTime, to: ClockTime) -> Bool {
  week.starts.minute <= from.minute and to.minute <= week.starts.minute + minutes_in_week
}

// Only a supervisor knows which of two overlapping stints is right, so neither is chosen.
fn check_overlaps(attendance: [Stint]) {
  claim succeeds == counts_no_minute_twice(attendance)
  claim if fails Problem(problem) {
    problem is :overlap(worker, :attendance(first), :attendance(second))
      and share_a_minute(attendance, worker, first, second)
  }

  spans = attendance.map(stint => Span { owner: stint.worker, from: stint.from, to: stint.to })
  if first_overlap(spans) is some((earlier, later)) {
    fail Problem.overlap(attendance[later].worker, :attendance(earlier), :attendance(later))
  }
}
