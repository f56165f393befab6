// Shows that if a worker comes within the grace, everyone is paid as if they'd come at the start.
part of bonus

pub proof fn coming_within_grace_changes_no_pay(
  plant: Plant,
  late: Week,
  punctual: Week,
  at: Size,
) {
  require comes_within_grace(plant, late, punctual, at)
  claim if calculate(plant, late) returns credited {
    if calculate(plant, punctual) returns on_time { pays_the_same(credited, on_time) }
  }

  if calculate(plant, late) returns credited {
    if calculate(plant, punctual) returns on_time {
      grace_gives_the_same_minutes(plant, late, punctual, at)
      prove every i, team in plant.teams {
        pays_team_the_same(credited.teams[i], on_time.teams[i])
      } by {
        same_minutes_pay_the_same(
          plant,
          team,
          with_grace(plant, late),
          credited.teams[i],
          with_grace(plant, punctual),
          on_time.teams[i],
        )
      }

      same_shares_give_the_same_totals(credited.teams, on_time.teams)
      same_shares_pay_each_worker_the_same(credited, on_time, late.workers)
    }
  }
}

// The law above compares two weeks that were both paid. This one rules out a refusal for being
// late.
pub proof fn coming_within_grace_is_still_paid(plant: Plant, late: Week, punctual: Week, at: Size) {
  require comes_within_grace(plant, late, punctual, at)
  require is_valid(plant, punctual) and is_of_real_size(plant, with_grace(plant, punctual))
  claim calculate(plant, late) succeeds

  late_week_is_well_formed(plant, late, punctual, at)
  grace_gives_the_same_minutes(plant, late, punctual, at)
  same_minutes_can_be_paid(plant, with_grace(plant, late), with_grace(plant, punctual))
}

proof fn same_minutes_can_be_paid(plant: Plant, week: Week, other: Week) {
  require is_countable(week),
    is_countable(other),
    has_same_minutes(week.attendance, other.attendance)
  require identical(other, Week { ..week, attendance: other.attendance })
  require is_of_real_size(plant, other),
    every team in plant.teams { can_be_assessed(plant, other, team) }
  claim is_of_real_size(plant, week)
    and every team in plant.teams { can_be_assessed(plant, week, team) }

  prove every team in plant.teams {
    can_be_assessed(plant, week, team)
      and has_real_figures(week, team)
      and minutes_attended(week.attendance, team.name)
        == minutes_attended(other.attendance, team.name)
  } by {
    same_vehicles_earn_the_same(team, week, other)
    same_minutes_add_up_the_same(plant, week, other, team.name)
  }
}

spec fn pays_the_same(statement: Statement, other: Statement) -> Bool {
  pays_teams_the_same(statement.teams, other.teams)
    and pays_workers_the_same(statement.workers, other.workers)
    and statement.total == other.total
}

spec fn pays_workers_the_same(workers: [WorkerPay], others: [WorkerPay]) -> Bool {
  every worker in workers {
    any same in others { same.id == worker.id and same.total == worker.total }
  }
}

spec fn pays_teams_the_same(teams: [TeamBonus], others: [TeamBonus]) -> Bool {
  teams.size == others.size and every at, team in teams { pays_team_the_same(team, others[at]) }
}

spec fn pays_team_the_same(team: TeamBonus, other: TeamBonus) -> Bool {
  team.assessment.tally == other.assessment.tally
    and team.assessment.pay.bonus == other.assessment.pay.bonus
    and are_same_shares(team.shares, other.shares)
}

spec fn is_bonus_of(paid: TeamBonus, plant: Plant, week: Week, team: Team) -> Bool {
  is_assessment_of(paid.assessment, plant, week, team)
    and is_fair_split(paid.shares, paid.assessment.pay.bonus, week.attendance, team.name)
    and is_split_in_order(paid.shares, paid.assessment.pay.bonus)
}

proof fn same_minutes_pay_the_same(
  plant: Plant,
  team: Team,
  week: Week,
  paid: TeamBonus,
  other: Week,
  other_paid: TeamBonus,
) {
  require is_countable(week),
    is_countable(other),
    has_same_minutes(week.attendance, other.attendance)
  require identical(other, Week { ..week, attendance: other.attendance })
  require is_bonus_of(paid, plant, week, team), is_bonus_of(other_paid, plant, other, team)
  claim pays_team_the_same(paid, other_paid)

  (first, second) = (paid.assessment, other_paid.assessment)
  same_minutes_add_up_the_same(plant, week, other, team.name)
  prove first.tally == second.tally
  keeping_pace_keeps_the_bonus(plant.scheme, first.tally, first.pay, second.tally, second.pay)
  keeping_pace_keeps_the_bonus(plant.scheme, second.tally, second.pay, first.tally, first.pay)
  same_minutes_share_the_same(
    first.pay.bonus, team.name, week.attendance, paid.shares, other.attendance, other_paid.shares,
  )
}

proof fn same_shares_give_the_same_totals(teams: [TeamBonus], others: [TeamBonus]) {
  require pays_teams_the_same(teams, others)
  claim teams.sum(team => team.assessment.pay.bonus.units)
    == others.sum(team => team.assessment.pay.bonus.units)
  claim every id: Text {
    teams.sum(team => share_in(team.shares, id)) == others.sum(team => share_in(team.shares, id))
  }
}

proof fn same_shares_pay_each_worker_the_same(
  statement: Statement,
  other: Statement,
  names: Map<Text, Text>,
) {
  require lists_everyone_once(statement.workers, names), lists_everyone_once(other.workers, names)
  require every worker in statement.workers { is_paid_their_shares(worker, statement.teams) }
  require every worker in other.workers { is_paid_their_shares(worker, other.teams) }
  require pays_teams_the_same(statement.teams, other.teams)
  claim pays_workers_the_same(statement.workers, other.workers)

  same_shares_give_the_same_totals(statement.teams, other.teams)
}
