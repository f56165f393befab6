// Shows that what a team earns depends on nothing but the counts that it earns on.
part of earnings

pub proof fn same_vehicles_earn_the_same(team: Team, week: Week, other: Week) {
  require has_same_vehicles(week, other)
  claim has_standards(team, week) == has_standards(team, other)
  claim earned_units(team, week) == earned_units(team, other)
}

// The weeks may list their models in different orders, and each may have some that the other lacks.
pub proof fn same_counts_earn_the_same(team: Team, week: Week, other: Week) {
  require reports_fit_the_week(week), reports_fit_the_week(other)
  require every model: Text {
    count_earned_on(week, team.shift, model) == count_earned_on(other, team.shift, model)
  }

  claim earned_units(team, week) == earned_units(team, other)

  no_shift_exceeds_the_week(week, team.shift)
  no_shift_exceeds_the_week(other, team.shift)
  prove every model: Text {
    model_units(team, week, model) == model_units(team, other, model)
  }

  prove every model: Text {
    (week.vehicles.has(model) and other.vehicles.has(model)) or model_units(team, week, model) == 0
  }

  sum_by_rows_or_columns(
    week.vehicles.keys(),
    other.vehicles.keys(),
    (model, same) => if model == same { model_units(team, week, model) } else { 0 },
    model => model_units(team, week, model),
    model => model_units(team, other, model),
  )
}
