// Shows that the shifts' lines add up to the teams' bonuses.
part of bonus

// Each team is on just one line, so adding up by shift gives the same as adding up by team.
proof fn shifts_cover_the_teams(names: [Text?], teams: [TeamBonus]) {
  require lists_each_shift(names, teams)
  claim if any team in teams { team.assessment.shift is not none } {
    names.sum(name => bonus_of_shift(teams, name))
      == teams.sum(team => team.assessment.pay.bonus.units)
  } by {
    sum_by_rows_or_columns(
      names,
      teams,
      (name, team) => if team.assessment.shift == name {
        team.assessment.pay.bonus.units
      } else {
        0
      },
      name => bonus_of_shift(teams, name),
      team => team.assessment.pay.bonus.units,
    )
  }
}
