// Shows that the grand total isn't too large in any week of a real size.
part of bonus

proof fn real_bonuses_fit(plant: Plant, week: Week, teams: [TeamBonus]) {
  require is_of_real_size(plant, week), teams.size == plant.teams.size
  require every at, team in teams {
    team.assessment.pay.bonus.units
      <= most_real_centavos_a_minute * minutes_attended(week.attendance, plant.teams[at].name)
  }

  claim teams.sum(team => team.assessment.pay.bonus.units) <= Int.max_value()

  prove teams.sum(team => team.assessment.pay.bonus.units) <= plant.teams.sum(
    team => most_real_centavos_a_minute * minutes_attended(week.attendance, team.name)
  )

  sum_scaled(
    plant.teams,
    most_real_centavos_a_minute,
    team => minutes_attended(week.attendance, team.name),
    team => most_real_centavos_a_minute * minutes_attended(week.attendance, team.name),
  )
}
