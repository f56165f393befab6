// Spells out the promises that `calculate` makes. `as_paid` is the week with its credits by grace.
part of bonus

// These are all of the reasons to find a problem in the records.
pub spec fn is_valid(plant: Plant, week: Week) -> Bool {
  is_well_formed(plant, week)
    and every team in plant.teams { can_be_assessed(plant, with_grace(plant, week), team) }
}

// Larger records may be paid too, if their figures fit.
pub spec fn is_of_real_size(plant: Plant, week: Week) -> Bool {
  has_real_size(plant.scheme)
    and plant.teams.sum(team => minutes_attended(week.attendance, team.name)) <= most_real_minutes
    and every team in plant.teams { has_real_figures(week, team) }
}

// This is worded apart from `is_built_within`, so that it would catch a slip there.
spec fn no_stoppage_holds_a_report_with_vehicles(week: Week) -> Bool {
  every report in week.shift_reports {
    every stoppage in week.stoppages {
      stoppage.stopped is not none
        or report.from.minute < stoppage.from.minute
        or report.to.minute > stoppage.to.minute
        or every _, count in report.vehicles { count == 0 }
    }
  }
}

spec fn splits_each_bonus_fairly(teams: [TeamBonus], as_paid: Week) -> Bool {
  every team in teams {
    team.assessment.pay.bonus >= 0
      and is_fair_split(
        team.shares, team.assessment.pay.bonus, as_paid.attendance, team.assessment.team,
      )
  }
}

spec fn orders_shares_and_shows_credits(teams: [TeamBonus], credits: [Stint]) -> Bool {
  every team in teams {
    shows_credits(team.shares, credits, team.assessment.team)
      and is_split_in_order(team.shares, team.assessment.pay.bonus)
  }
}

spec fn pays_everyone_their_shares(statement: Statement, week: Week) -> Bool {
  lists_everyone_once(statement.workers, week.workers) and every worker in statement.workers {
    worker.total >= 0 and is_paid_their_shares(worker, statement.teams)
  }
}

spec fn summarizes_each_shift(statement: Statement, week: Week) -> Bool {
  lists_each_shift(statement.shifts.map(shift => shift.name), statement.teams)
    and every shift in statement.shifts {
      is_summary_of(shift, statement.teams, week.shift_reports)
    }
}
