// Says which records have no mistake.
part of checks

pub spec fn counts_no_minute_twice(attendance: [Stint]) -> Bool {
  every later in 0..attendance.size {
    every earlier in 0..later {
      attendance[earlier].worker != attendance[later].worker
        or attendance[earlier].to.minute <= attendance[later].from.minute
        or attendance[later].to.minute <= attendance[earlier].from.minute
    }
  }
}

spec fn has_no_repeats(names: [Text]) -> Bool {
  every later in 0..names.size {
    every earlier in 0..later { names[earlier] != names[later] }
  }
}

// Says that a name stands for one team or one outside cause.
pub spec fn has_distinct_names(plant: Plant) -> Bool {
  has_no_repeats(plant.teams.map(team => team.name) + plant.outside_causes)
}

pub spec fn is_team(plant: Plant, name: Str) -> Bool {
  any team in plant.teams { team.name == name }
}

spec fn is_cause(plant: Plant, name: Str) -> Bool {
  is_team(plant, name) or plant.outside_causes.has(name)
}

pub spec fn lies_in_week(week: Week, from: ClockTime, to: ClockTime) -> Bool {
  from.minute - week.starts.minute >= 0 and to.minute - week.starts.minute <= 7 * 24 * 60
}

pub spec fn is_valid_stint(plant: Plant, week: Week, stint: Stint) -> Bool {
  week.workers.has(stint.worker)
    and is_team(plant, stint.team)
    and lies_in_week(week, stint.from, stint.to)
}

pub spec fn is_valid_stoppage(plant: Plant, week: Week, stoppage: Stoppage) -> Bool {
  stops_teams = match stoppage.stopped {
    none => true
    some(names) => every name in names { is_team(plant, name) }
  }

  stops_teams
    and is_cause(plant, stoppage.caused_by)
    and lies_in_week(week, stoppage.from, stoppage.to)
}

pub spec fn is_valid_defect(plant: Plant, defect: Defect) -> Bool {
  is_cause(plant, defect.caused_by) and match defect.repaired_by {
    none => true
    some(name) => is_team(plant, name)
  }
}

spec fn has_valid_entries(plant: Plant, week: Week) -> Bool {
  (every stint in week.attendance { is_valid_stint(plant, week, stint) })
    and (every stoppage in week.stoppages { is_valid_stoppage(plant, week, stoppage) })
    and (every defect in week.defects { is_valid_defect(plant, defect) })
}

pub spec fn is_well_formed(plant: Plant, week: Week) -> Bool {
  has_distinct_names(plant)
    and shares_only_across_shifts(listings_of(plant.teams))
    and has_valid_entries(plant, week)
    and counts_no_minute_twice(week.attendance)
    and has_valid_shifts(plant, week)
}

// The part of `is_well_formed` that counting a team's minutes relies on.
pub spec fn is_countable(week: Week) -> Bool {
  stints_fit = every stint in week.attendance {
    week.workers.has(stint.worker) and lies_in_week(week, stint.from, stint.to)
  }

  stoppages_fit = every stoppage in week.stoppages {
    lies_in_week(week, stoppage.from, stoppage.to)
  }

  stints_fit
    and stoppages_fit
    and counts_no_minute_twice(week.attendance)
    and reports_fit_the_week(week)
}
