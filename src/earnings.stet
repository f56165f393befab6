// Finds the standard minutes that a team earned from the line's mix of models.
import json { Json }
import ./checks { Problem }
import ./pay { EarnedMinutes, StandardMinutes, TooLarge }
import ./records { Count, Team }

pub data ModelWork is Json {
  model: Text,
  vehicles: Count,
  minutes_each: EarnedMinutes,  // at all of the team's stations together
  minutes: EarnedMinutes,
}

// Returns a line for each model that was built.
pub fn work_by_model(team: Team, vehicles: Map<Text, Count>) -> List<ModelWork> {
  var work = List<ModelWork>()
  for model, count in vehicles {
    if count == 0 { continue }
    minutes_each = minutes_per_vehicle(team, model)
    minutes = minutes_each.mul_div(count, 1, :down) else fail TooLarge {}
    work.push(ModelWork { model, vehicles: count, minutes_each, minutes })
  }

  work
}

// A missing standard isn't taken for 0, since that would underpay a team for each new model.
fn minutes_per_vehicle(team: Team, model: Str) -> EarnedMinutes {
  var total: StandardMinutes = 0
  for station in team.stations {
    minutes = station.standard_minutes.get(model) else fail Problem.no_standard(station.name, model)
    total = total.checked_add(minutes) else fail TooLarge {}
  }

  total
}

pub fn total_earned(work: [ModelWork]) -> EarnedMinutes {
  claim if succeeds { result.units == work.sum(line => line.minutes.units) }

  var total: StandardMinutes = 0
  for line in work {
    total = total.checked_add(line.minutes) else fail TooLarge {}
  }

  total
}
