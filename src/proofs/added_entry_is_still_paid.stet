// The laws in fairness.stet compare two weeks that were both accepted. These two say that the
// second week is accepted, so that a refusal can't stand in for a loss. The stoppage or the defect
// that's added may be anybody's, and costs no team but the one that caused it.
part of bonus

pub proof fn added_stoppage_is_still_paid(plant: Plant, without: Week, with_it: Week, at: Size) {
  require adds_stoppage(without, with_it, at), has_same_vehicles(without, with_it)
  require is_valid_stoppage(plant, with_it, with_it.stoppages[at])
  require not any report in with_it.shift_reports { is_built_within(report, with_it.stoppages[at]) }
  require can_run_as_credited(plant, with_it)
  claim if calculate(plant, without) returns before {
    calculate(plant, with_it) returns after
      and costs_only(with_it.stoppages[at].caused_by, before, after)
  }

  if calculate(plant, without) returns before {
    prove is_well_formed(plant, with_it)
    same_starts_credit_the_same(plant, without, with_it)
    (paid_without, paid_with_it) = (with_grace(plant, without), with_grace(plant, with_it))
    prove every team in plant.teams { has_standards(team, paid_with_it) } by {
      same_vehicles_earn_the_same(team, paid_without, paid_with_it)
    }

    prove is_valid(plant, with_it)
    if calculate(plant, with_it) returns after {
      prove every i, team in plant.teams {
        if team.name != with_it.stoppages[at].caused_by {
          after.teams[i].assessment.pay.bonus >= before.teams[i].assessment.pay.bonus
        }
      } by {
        stoppage_elsewhere_keeps_the_bonus(
          plant,
          team,
          paid_without,
          before.teams[i].assessment,
          paid_with_it,
          after.teams[i].assessment,
          at,
        )
      }
    }
  }
}

pub proof fn added_defect_is_still_paid(plant: Plant, without: Week, with_it: Week, at: Size) {
  require adds_defect(without, with_it, at), has_same_vehicles(without, with_it)
  require is_valid_defect(plant, with_it.defects[at])
  require can_run_as_credited(plant, with_it)
  claim if calculate(plant, without) returns before {
    calculate(plant, with_it) returns after
      and costs_only(with_it.defects[at].caused_by, before, after)
  }

  if calculate(plant, without) returns before {
    prove is_well_formed(plant, with_it)
    same_starts_credit_the_same(plant, without, with_it)
    (paid_without, paid_with_it) = (with_grace(plant, without), with_grace(plant, with_it))
    prove every team in plant.teams { has_standards(team, paid_with_it) } by {
      same_vehicles_earn_the_same(team, paid_without, paid_with_it)
    }

    prove is_valid(plant, with_it)
    if calculate(plant, with_it) returns after {
      prove every i, team in plant.teams {
        if team.name != with_it.defects[at].caused_by {
          after.teams[i].assessment.pay.bonus >= before.teams[i].assessment.pay.bonus
        }
      } by {
        defect_elsewhere_keeps_the_bonus(
          plant,
          team,
          paid_without,
          before.teams[i].assessment,
          paid_with_it,
          after.teams[i].assessment,
          at,
        )
      }
    }
  }
}

// Only a well-formed week has credits. The laws above show that the week is one.
spec fn can_run_as_credited(plant: Plant, week: Week) -> Bool {
  if not is_well_formed(plant, week) { return true }
  credited = with_grace(plant, week)
  is_of_real_size(plant, credited) and each_team_runs_or_need_not(plant, credited)
}

// A team that nobody attended has no minutes available, so it meets this too. One that has fewer
// minutes available than own idle has more repairs for others than fit.
spec fn each_team_runs_or_need_not(plant: Plant, week: Week) -> Bool {
  every team in plant.teams {
    available = available_minutes(plant, week, team.name)
    running_minutes(plant, week, team.name) > 0
      or (available >= own_idle_minutes(plant, week, team.name)
        and (available == 0 or earned_units(team, week) == 0))
  }
}

spec fn costs_only(cause: Str, before: Statement, after: Statement) -> Bool {
  after.teams.size == before.teams.size and every at, team in before.teams {
    team.assessment.team == cause
      or after.teams[at].assessment.pay.bonus >= team.assessment.pay.bonus
  }
}
