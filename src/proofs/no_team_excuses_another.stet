// Shows that another team's stoppage never changes a team's own idle minutes.
part of bonus

// The vehicles may differ too. Where there's grace, the starts decide which minutes are attended.
pub proof fn no_team_excuses_anothers_stoppage(
  plant: Plant,
  without: Week,
  with_it: Week,
  at: Size,
) {
  require adds_stoppage(without, with_it, at), is_team(plant, with_it.stoppages[at].caused_by)
  require plant.grace_minutes == 0 or has_same_starts(without, with_it)
  claim if calculate(plant, without) returns before {
    if calculate(plant, with_it) returns after {
      every i, team in plant.teams {
        if team.name != with_it.stoppages[at].caused_by {
          after.teams[i].assessment.tally.own_idle_minutes
            == before.teams[i].assessment.tally.own_idle_minutes
        }
      }
    }
  }

  if calculate(plant, without) succeeds and calculate(plant, with_it) succeeds {
    same_starts_credit_the_same(plant, without, with_it)
    (paid_without, paid_with_it) = (with_grace(plant, without), with_grace(plant, with_it))
    prove not plant.outside_causes.has(with_it.stoppages[at].caused_by)
    prove every team in plant.teams {
      if team.name != with_it.stoppages[at].caused_by {
        own_idle_minutes(plant, paid_with_it, team.name)
          == own_idle_minutes(plant, paid_without, team.name)
      }
    } by {
      one_more_stoppage(plant, paid_without, paid_with_it, at, team.name)
    }
  }
}
