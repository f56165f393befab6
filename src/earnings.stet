// Finds the standard minutes that a team earned from its shift's mix of models, or the line's.
import json { Json }
import ./pay { EarnedMinutes, StandardMinutes, TooLarge }
import ./problems { Problem }
import ./records { Count, Station, Team, Week }
import ./vehicles {
  add_up_reports, count_earned_on, has_same_vehicles, no_shift_exceeds_the_week,
  reports_fit_the_week,
}

part proofs/same_vehicles_earn_the_same

pub data ModelWork is Json {
  model: Text,
  vehicles: Count,
  minutes_each: EarnedMinutes,  // at all of the team's stations together
  minutes: EarnedMinutes,
}

// Here and below, standard minutes are counted in thousandths.
spec fn standard_at(station: Station, model: Str) -> Int {
  if station.standard_minutes.get(model) is some(minutes) { minutes.units } else { 0 }
}

// Vehicles x standard minutes, for each model at each of the team's stations.
pub spec fn earned_units(team: Team, week: Week) -> Int {
  week.vehicles.keys().sum(model => model_units(team, week, model))
}

spec fn model_units(team: Team, week: Week, model: Str) -> Int {
  minutes_each = team.stations.sum(station => standard_at(station, model))
  count_earned_on(week, team.shift, model) * minutes_each
}

pub spec fn has_standards(team: Team, week: Week) -> Bool {
  every model, _ in week.vehicles {
    count_earned_on(week, team.shift, model) == 0
      or every station in team.stations { station.standard_minutes.has(model) }
  }
}

// Says that the problem names a station of this team and a model, and that it has no such standard.
pub spec fn lacks_standard(problem: Problem, team: Team, model: Str) -> Bool {
  any station in team.stations {
    problem == :no_standard(station.name, model) and not station.standard_minutes.has(model)
  }
}

// Says that each model that the team earns on has a line, in order, with the right figures.
pub spec fn itemizes_work(work: [ModelWork], team: Team, week: Week) -> Bool {
  built = week.vehicles.keys().filter(model => count_earned_on(week, team.shift, model) > 0)
  work.size == built.size and every at, line in work {
    line.model == built[at]
      and line.vehicles == count_earned_on(week, team.shift, line.model)
      and line.minutes_each.units == team.stations.sum(station => standard_at(station, line.model))
      and line.minutes.units == line.vehicles * line.minutes_each.units
  }
}

internal fn work_by_model(team: Team, week: Week) -> List<ModelWork> {
  proved require reports_fit_the_week(week)
  claim if succeeds { itemizes_work(result, team, week) }
  claim if succeeds {
    result.sum(line => line.minutes.units) == earned_units(team, week)
  }

  claim if succeeds { has_standards(team, week) }
  claim if fails Problem(_) { not has_standards(team, week) }
  claim if fails Problem(problem) {
    any model, _ in week.vehicles {
      count_earned_on(week, team.shift, model) > 0 and lacks_standard(problem, team, model)
    }
  }

  claim if fails TooLarge(_) { earned_units(team, week) > Int.max_value() }

  reported = add_up_reports(week.shift_reports, team.shift)
  var work = List<ModelWork>()

  // The models go in the week's order, so that the order of the reports doesn't matter.
  for model, in_week in week.vehicles {
    count = if team.shift is none { in_week } else { Int(reported.get(model) else 0) }
    if count == 0 { continue }
    minutes_each = minutes_per_vehicle(team, model)
    minutes = minutes_each.mul_div(count, 1, :down) else fail TooLarge {}
    work.push(ModelWork { model, vehicles: count, minutes_each, minutes })
  }

  work
}

// A missing standard isn't taken for 0, since that would underpay a team for each new model.
fn minutes_per_vehicle(team: Team, model: Str) -> EarnedMinutes {
  claim if succeeds {
    result.units == team.stations.sum(station => standard_at(station, model))
  }

  claim if succeeds {
    every station in team.stations { station.standard_minutes.has(model) }
  }

  claim if fails Problem(problem) { lacks_standard(problem, team, model) }
  claim if fails TooLarge(_) {
    team.stations.sum(station => standard_at(station, model)) > Int.max_value()
  }

  var total: StandardMinutes = 0
  for station in team.stations {
    minutes = station.standard_minutes.get(model) else fail Problem.no_standard(station.name, model)
    total = total.checked_add(minutes) else fail TooLarge {}
  }

  total
}

pub fn total_earned(work: [ModelWork]) -> EarnedMinutes {
  claim if succeeds { result.units == work.sum(line => line.minutes.units) }
  claim fails == (work.sum(line => line.minutes.units) > Int.max_value())

  var total: StandardMinutes = 0
  for line in work {
    total = total.checked_add(line.minutes) else fail TooLarge {}
  }

  total
}
