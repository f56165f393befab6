// Each law compares a team's bonus in two weeks. Every week that `calculate` accepts is countable.
part of teams

// The weeks may differ in any way in their vehicles, and in other people's stoppages and defects.
pub proof fn vehicles_lost_to_others_cost_nothing(
  scheme: Scheme,
  team: Team,
  usual: Week,
  disrupted: Week,
) {
  require is_countable(usual), is_countable(disrupted)
  claim if assess(scheme, usual, team) returns before {
    if assess(scheme, disrupted, team) returns after {
      if works_as_well(after.tally, before.tally) { after.pay.bonus >= before.pay.bonus }
    }
  }

  if assess(scheme, usual, team) returns before {
    if assess(scheme, disrupted, team) returns after {
      if works_as_well(after.tally, before.tally) {
        keeping_pace_keeps_the_bonus(scheme, after.tally, after.pay, before.tally, before.pay)
      }
    }
  }
}

spec fn works_as_well(after: Tally, before: Tally) -> Bool {
  before.running_minutes > 0
    and after.running_minutes > 0
    and runs_as_fast(after, before)
    and after.attended_minutes == before.attended_minutes
    and own_lost_minutes(after) <= own_lost_minutes(before)
    and after.rework_minutes <= before.rework_minutes
    and after.defects <= before.defects
}

spec fn runs_as_fast(tally: Tally, other: Tally) -> Bool {
  tally.earned_minutes.units * other.running_minutes
    >= other.earned_minutes.units * tally.running_minutes
}

pub proof fn stoppage_elsewhere_costs_nothing(
  scheme: Scheme,
  team: Team,
  without: Week,
  with_it: Week,
  at: Size,
) {
  require is_countable(without), is_countable(with_it)
  require adds_stoppage(without, with_it, at), with_it.stoppages[at].caused_by != team.name
  require has_same_vehicles(without, with_it)
  claim if assess(scheme, without, team) returns before {
    if assess(scheme, with_it, team) returns after { after.pay.bonus >= before.pay.bonus }
  }

  if assess(scheme, without, team) returns before {
    if assess(scheme, with_it, team) returns after {
      stoppage_elsewhere_keeps_the_bonus(scheme, team, without, before, with_it, after, at)
    }
  }
}

pub proof fn stoppage_elsewhere_keeps_the_bonus(
  scheme: Scheme,
  team: Team,
  without: Week,
  before: Assessment,
  with_it: Week,
  after: Assessment,
  at: Size,
) {
  require is_assessment_of(before, scheme, without, team),
    is_assessment_of(after, scheme, with_it, team)
  require adds_stoppage(without, with_it, at), with_it.stoppages[at].caused_by != team.name
  require has_same_vehicles(without, with_it)
  claim after.pay.bonus >= before.pay.bonus

  // The stoppage can only excuse more minutes, some of which may have been own idle ones.
  prove stopped_minutes(with_it, team.name) >= stopped_minutes(without, team.name)
  prove own_idle_minutes(with_it, team.name) <= own_idle_minutes(without, team.name)
  prove stopped_minutes(with_it, team.name) + own_idle_minutes(with_it, team.name)
    >= stopped_minutes(without, team.name) + own_idle_minutes(without, team.name)

  keeping_pace_keeps_the_bonus(scheme, after.tally, after.pay, before.tally, before.pay)
}

pub proof fn defect_elsewhere_costs_nothing(
  scheme: Scheme,
  team: Team,
  without: Week,
  with_it: Week,
  at: Size,
) {
  require is_countable(without), is_countable(with_it)
  require adds_defect(without, with_it, at), with_it.defects[at].caused_by != team.name
  require has_same_vehicles(without, with_it)
  claim if assess(scheme, without, team) returns before {
    if assess(scheme, with_it, team) returns after { after.pay.bonus >= before.pay.bonus }
  }

  if assess(scheme, without, team) returns before {
    if assess(scheme, with_it, team) returns after {
      defect_elsewhere_keeps_the_bonus(scheme, team, without, before, with_it, after, at)
    }
  }
}

pub proof fn defect_elsewhere_keeps_the_bonus(
  scheme: Scheme,
  team: Team,
  without: Week,
  before: Assessment,
  with_it: Week,
  after: Assessment,
  at: Size,
) {
  require is_assessment_of(before, scheme, without, team),
    is_assessment_of(after, scheme, with_it, team)
  require adds_defect(without, with_it, at), with_it.defects[at].caused_by != team.name
  require has_same_vehicles(without, with_it)
  claim after.pay.bonus >= before.pay.bonus

  keeping_pace_keeps_the_bonus(scheme, after.tally, after.pay, before.tally, before.pay)
}

// This holds at the same running pace, or if the team no longer runs. With no minutes excused, it
// also holds for the same vehicles.
pub proof fn own_stoppage_gains_nothing(
  scheme: Scheme,
  team: Team,
  without: Week,
  with_it: Week,
  at: Size,
) {
  require is_countable(without), is_countable(with_it)
  require adds_stoppage(without, with_it, at), with_it.stoppages[at].caused_by == team.name
  claim if assess(scheme, without, team) returns before {
    if assess(scheme, with_it, team) returns after {
      if runs_as_fast(before.tally, after.tally) or after.tally.running_minutes <= 0 {
        after.pay.bonus <= before.pay.bonus
      }
    }
  }

  claim if assess(scheme, without, team) returns before {
    if assess(scheme, with_it, team) returns after {
      if has_same_vehicles(without, with_it)
          and before.tally.available_minutes == before.tally.attended_minutes {
        after.pay.bonus <= before.pay.bonus
      }
    }
  }

  if assess(scheme, without, team) returns before {
    if assess(scheme, with_it, team) returns after {
      prove stopped_minutes(with_it, team.name) == stopped_minutes(without, team.name)
      prove own_idle_minutes(with_it, team.name) >= own_idle_minutes(without, team.name)
      if is_no_worse(before.tally, after.tally) {
        keeping_pace_keeps_the_bonus(scheme, before.tally, before.pay, after.tally, after.pay)
      }
    }
  }
}

// This holds at the same running pace, or if the team no longer runs. It also holds for the same
// vehicles, unless the team repaired the defect itself in a week with excused minutes.
pub proof fn own_defect_gains_nothing(
  scheme: Scheme,
  team: Team,
  without: Week,
  with_it: Week,
  at: Size,
) {
  require is_countable(without), is_countable(with_it)
  require adds_defect(without, with_it, at), with_it.defects[at].caused_by == team.name
  claim if assess(scheme, without, team) returns before {
    if assess(scheme, with_it, team) returns after {
      if runs_as_fast(before.tally, after.tally) or after.tally.running_minutes <= 0 {
        after.pay.bonus <= before.pay.bonus
      }
    }
  }

  claim if assess(scheme, without, team) returns before {
    if assess(scheme, with_it, team) returns after {
      if has_same_vehicles(without, with_it)
          and (with_it.defects[at].repaired_by != team.name
            or before.tally.available_minutes == before.tally.attended_minutes) {
        after.pay.bonus <= before.pay.bonus
      }
    }
  }

  if assess(scheme, without, team) returns before {
    if assess(scheme, with_it, team) returns after {
      if is_no_worse(before.tally, after.tally) {
        keeping_pace_keeps_the_bonus(scheme, before.tally, before.pay, after.tally, after.pay)
      }
    }
  }
}

// Here and below, the vehicles and the shift reports may differ too.
pub spec fn adds_stoppage(without: Week, with_it: Week, at: Int) -> Bool {
  0 <= at < with_it.stoppages.size
    and without.stoppages == with_it.stoppages.without(at)
    and identical(without, Week {
      ..with_it,
      stoppages: without.stoppages,
      vehicles: without.vehicles,
      shift_reports: without.shift_reports,
    })
}

pub spec fn adds_defect(without: Week, with_it: Week, at: Int) -> Bool {
  0 <= at < with_it.defects.size
    and without.defects == with_it.defects.without(at)
    and identical(without, Week {
      ..with_it,
      defects: without.defects,
      vehicles: without.vehicles,
      shift_reports: without.shift_reports,
    })
}
