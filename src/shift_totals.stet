// Adds up the teams' bonuses by shift.
part of bonus

// A shift's teams and reports. The one with no name has the teams that have no shift.
pub data ShiftBonus is Json {
  name: Text?,
  teams: List<Text>,  // in the plant's order
  bonus: Pesos,
  reports: List<ShiftReport>,  // in time order
}

// In centavos.
spec fn bonus_of_shift(teams: [TeamBonus], name: Text?) -> Int {
  teams.sum(team => if team.assessment.shift == name { team.assessment.pay.bonus.units } else { 0 })
}

// Says that a shift has just its own teams, the sum of their bonuses, and its reports in order.
spec fn is_summary_of(shift: ShiftBonus, teams: [TeamBonus], reports: [ShiftReport]) -> Bool {
  opaque

  own_teams = teams.filter(team => team.assessment.shift == shift.name)
  shift.teams == own_teams.map(team => team.assessment.team)
    and shift.bonus.units == bonus_of_shift(teams, shift.name)
    and is_permutation(shift.reports, reports.filter(report => shift.name == report.shift))
    and every at in 1..shift.reports.size {
      shift.reports[at - 1].from.minute <= shift.reports[at].from.minute
    }
}

// Says that each team's shift, or its having none, is listed once, unless no team has a shift.
spec fn lists_each_shift(names: [Text?], teams: [TeamBonus]) -> Bool {
  opaque

  if every team in teams { team.assessment.shift is none } { return names.size == 0 }
  (every team in teams { names.count_of(team.assessment.shift) == 1 }) and every name in names {
    any team in teams { team.assessment.shift == name }
  }
}

spec fn can_be_added_up(teams: [TeamBonus]) -> Bool {
  (every team in teams { team.assessment.pay.bonus >= 0 })
    and teams.sum(team => team.assessment.pay.bonus.units) <= Int.max_value()
}

fn shift_bonuses(teams: [TeamBonus], reports: [ShiftReport]) -> List<ShiftBonus> {
  proved require can_be_added_up(teams)
  claim never panics
  claim lists_each_shift(result.map(shift => shift.name), teams)
  claim every shift in result { is_summary_of(shift, teams, reports) }
  claim if any team in teams { team.assessment.shift is not none } {
    result.sum(shift => shift.bonus.units) == teams.sum(team => team.assessment.pay.bonus.units)
  }

  names = shift_names(teams)
  shifts = names.map(name => shift_bonus(name, teams, reports))
  prove shifts.sum(shift => shift.bonus.units) == names.sum(name => bonus_of_shift(teams, name))
  proof shifts_cover_the_teams(names, teams)
  shifts
}

// Returns the shifts in the order in which they're first named, and then none if a team has no
// shift. A plant without shifts gets an empty list.
fn shift_names(teams: [TeamBonus]) -> List<Text?> {
  claim lists_each_shift(result, teams)

  var names = List<Text?>()
  for team in teams {
    if team.assessment.shift is not none { names.push_unique(team.assessment.shift) }
  }

  if not names.is_empty() and teams.any(team => team.assessment.shift is none) { names.push(none) }
  names
}

fn shift_bonus(name: Text?, teams: [TeamBonus], reports: [ShiftReport]) -> ShiftBonus {
  proved require can_be_added_up(teams)
  claim never panics
  claim result.name == name and is_summary_of(result, teams, reports)

  var team_names = List<Text>(), bonus: Pesos = 0
  for done, team in teams {
    invariant 0 <= bonus.units <= teams[..done].sum(each => each.assessment.pay.bonus.units)

    if team.assessment.shift != name { continue }
    team_names.push(team.assessment.team)
    bonus += team.assessment.pay.bonus
  }

  var own_reports = reports.filter(report => name == report.shift)
  own_reports.sort_by(report => report.from.minute)
  ShiftBonus { name, teams: team_names, bonus, reports: own_reports }
}
