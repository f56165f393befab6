// Shows that what another shift built never changes a shift's bonuses.
part of bonus

// The weeks may differ in any way in their vehicles, and in the other shifts' reports. But where
// there's grace, the times at which shifts start decide what's credited, so those have to be the
// same.
pub proof fn other_shifts_change_nothing(plant: Plant, week: Week, other: Week, shift: Text) {
  require differs_only_in_vehicles(week, other), built_the_same(week, other, shift)
  require plant.grace_minutes == 0 or has_same_starts(week, other)
  claim if calculate(plant, week) returns before {
    if calculate(plant, other) returns after {
      every at, team in plant.teams {
        if team.shift == shift {
          after.teams[at].assessment.pay.bonus == before.teams[at].assessment.pay.bonus
        }
      }
    }
  }

  if calculate(plant, week) returns before {
    if calculate(plant, other) returns after {
      same_starts_credit_the_same(plant, week, other)
      prove every at, team in plant.teams {
        if team.shift == shift {
          after.teams[at].assessment.pay.bonus == before.teams[at].assessment.pay.bonus
        }
      } by {
        same_counts_pay_the_same(
          plant,
          team,
          with_grace(plant, week),
          before.teams[at].assessment,
          with_grace(plant, other),
          after.teams[at].assessment,
        )
      }
    }
  }
}

spec fn differs_only_in_vehicles(week: Week, other: Week) -> Bool {
  identical(week, Week { ..other, vehicles: week.vehicles, shift_reports: week.shift_reports })
}

spec fn built_the_same(week: Week, other: Week, shift: Text) -> Bool {
  every model: Text {
    reported_count(week.shift_reports, shift, model)
      == reported_count(other.shift_reports, shift, model)
  }
}

proof fn same_counts_pay_the_same(
  plant: Plant,
  team: Team,
  week: Week,
  before: Assessment,
  other: Week,
  after: Assessment,
) {
  require is_assessment_of(before, plant, week, team), is_assessment_of(after, plant, other, team)
  require reports_fit_the_week(week), reports_fit_the_week(other)
  require differs_only_in_vehicles(week, other)
  require team.shift is some(shift) and built_the_same(week, other, shift)
  claim after.pay.bonus == before.pay.bonus

  same_counts_earn_the_same(team, week, other)
  prove after.tally == before.tally
  keeping_pace_keeps_the_bonus(plant.scheme, after.tally, after.pay, before.tally, before.pay)
  keeping_pace_keeps_the_bonus(plant.scheme, before.tally, before.pay, after.tally, after.pay)
}
