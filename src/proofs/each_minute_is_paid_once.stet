// Shows that the statement pays for each minute that a worker attended, and for none twice.
part of bonus

// Says that a worker's minutes in the teams that pay them add up to the minutes that they attended.
spec fn is_paid_each_minute_once(worker: WorkerPay, attendance: [Stint]) -> Bool {
  worker.parts.sum(part => part.minutes) == attendance.sum(stint => minutes_of(stint, worker.id))
}

spec fn minutes_of(stint: Stint, id: Str) -> Int {
  if stint.worker == id { stint.to.minute - stint.from.minute } else { 0 }
}

spec fn has_each_stint_in_one_team(plant: Plant, week: Week) -> Bool {
  has_distinct_names(plant) and every stint in week.attendance { is_team(plant, stint.team) }
}

proof fn each_minute_is_paid_once(plant: Plant, week: Week, teams: [TeamBonus], worker: WorkerPay) {
  require has_each_stint_in_one_team(plant, week), is_paid_their_shares(worker, teams)
  require teams.size == plant.teams.size
  require every at, team in teams {
    team.assessment.team == plant.teams[at].name
      and is_fair_split(
        team.shares, team.assessment.pay.bonus, week.attendance, team.assessment.team,
      )
  }

  claim is_paid_each_minute_once(worker, week.attendance)

  id = worker.id
  minutes_add_up_by_team(teams, id)
  prove every team in teams {
    parts_in(team.shares, team.assessment.team, id).sum(part => part.minutes)
      == minutes_worked(week.attendance, team.assessment.team, id)
  } by {
    part_has_the_minutes_worked(
      team.shares, team.assessment.pay.bonus, week.attendance, team.assessment.team, id,
    )
  }

  prove worker.parts.sum(part => part.minutes)
    == teams.sum(team => minutes_worked(week.attendance, team.assessment.team, id))
  teams_cover_the_attendance(plant, week, id)
}

proof fn minutes_add_up_by_team(teams: [TeamBonus], id: Str) {
  claim teams
      .flat_map(team => parts_in(team.shares, team.assessment.team, id))
      .sum(part => part.minutes)
    == teams.sum(team => parts_in(team.shares, team.assessment.team, id).sum(part => part.minutes))
}

proof fn part_has_the_minutes_worked(
  shares: [Share],
  bonus: Pesos,
  attendance: [Stint],
  team: Text,
  id: Str,
) {
  require is_fair_split(shares, bonus, attendance, team)
  claim parts_in(shares, team, id).sum(part => part.minutes) == minutes_worked(attendance, team, id)

  prove parts_in(shares, team, id).sum(part => part.minutes)
    == shares.sum(share => if share.worker == id { share.minutes } else { 0 })

  if shares.find_where(share => share.worker == id) is some(at) {
    sum_differs_at(shares, at, share => if share.worker == id { share.minutes } else { 0 }, _ => 0)
  }
}

// Each stint is in just one team, so adding up by team gives the same as adding up by stint.
proof fn teams_cover_the_attendance(plant: Plant, week: Week, id: Str) {
  require has_each_stint_in_one_team(plant, week)
  claim plant.teams.sum(team => minutes_worked(week.attendance, team.name, id))
    == week.attendance.sum(stint => minutes_of(stint, id))

  sum_by_rows_or_columns(
    plant.teams,
    week.attendance,
    (team, stint) => if stint.team == team.name { minutes_of(stint, id) } else { 0 },
    team => minutes_worked(week.attendance, team.name, id),
    stint => minutes_of(stint, id),
  )
}
