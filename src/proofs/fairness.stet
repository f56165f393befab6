// Each law compares a team's bonus in two weeks.
part of teams

// The weeks may differ in any way in their vehicles, and in other people's stoppages and defects.
pub proof fn vehicles_lost_to_others_cost_nothing(
  scheme: Scheme,
  team: Team,
  usual: Week,
  disrupted: Week,
) {
  require own_idle_minutes(disrupted, team.name) <= own_idle_minutes(usual, team.name)
  claim if assess(scheme, usual, team) returns before {
    if assess(scheme, disrupted, team) returns after {
      ran_before = before.tally.available_minutes - own_idle_minutes(usual, team.name)
      ran_after = after.tally.available_minutes - own_idle_minutes(disrupted, team.name)
      works_as_well = ran_before > 0
        and ran_after > 0
        and after.tally.earned_minutes.units * ran_before
          >= before.tally.earned_minutes.units * ran_after
        and after.tally.attended_minutes == before.tally.attended_minutes
        and after.tally.rework_minutes <= before.tally.rework_minutes
        and after.tally.defects <= before.tally.defects
      if works_as_well { after.pay.bonus >= before.pay.bonus }
    }
  }
}

pub proof fn stoppage_elsewhere_costs_nothing(
  scheme: Scheme,
  team: Team,
  without: Week,
  with_it: Week,
  at: Size,
) {
  require adds_stoppage(without, with_it, at), with_it.stoppages[at].caused_by != team.name
  claim if assess(scheme, without, team) returns before {
    if assess(scheme, with_it, team) returns after { after.pay.bonus >= before.pay.bonus }
  }

  if assess(scheme, without, team) returns before {
    if assess(scheme, with_it, team) returns after {
      prove stopped_minutes(with_it, team.name) >= stopped_minutes(without, team.name)
      keeping_pace_keeps_the_bonus(scheme, after.tally, after.pay, before.tally, before.pay)
    }
  }
}

pub proof fn defect_elsewhere_costs_nothing(
  scheme: Scheme,
  team: Team,
  without: Week,
  with_it: Week,
  at: Size,
) {
  require adds_defect(without, with_it, at), with_it.defects[at].caused_by != team.name
  claim if assess(scheme, without, team) returns before {
    if assess(scheme, with_it, team) returns after { after.pay.bonus >= before.pay.bonus }
  }

  if assess(scheme, without, team) returns before {
    if assess(scheme, with_it, team) returns after {
      keeping_pace_keeps_the_bonus(scheme, after.tally, after.pay, before.tally, before.pay)
    }
  }
}

pub proof fn own_stoppage_gains_nothing(
  scheme: Scheme,
  team: Team,
  without: Week,
  with_it: Week,
  at: Size,
) {
  require adds_stoppage(without, with_it, at), with_it.stoppages[at].caused_by == team.name
  claim if assess(scheme, without, team) returns before {
    if assess(scheme, with_it, team) returns after { after.pay.bonus <= before.pay.bonus }
  }

  if assess(scheme, without, team) returns before {
    if assess(scheme, with_it, team) returns after {
      prove stopped_minutes(with_it, team.name) == stopped_minutes(without, team.name)
      keeping_pace_keeps_the_bonus(scheme, before.tally, before.pay, after.tally, after.pay)
    }
  }
}

pub proof fn own_defect_gains_nothing(
  scheme: Scheme,
  team: Team,
  without: Week,
  with_it: Week,
  at: Size,
) {
  require adds_defect(without, with_it, at), with_it.defects[at].caused_by == team.name
  claim if assess(scheme, without, team) returns before {
    if assess(scheme, with_it, team) returns after { after.pay.bonus <= before.pay.bonus }
  }

  if assess(scheme, without, team) returns before {
    if assess(scheme, with_it, team) returns after {
      keeping_pace_keeps_the_bonus(scheme, before.tally, before.pay, after.tally, after.pay)
    }
  }
}

spec fn adds_stoppage(without: Week, with_it: Week, at: Int) -> Bool {
  0 <= at < with_it.stoppages.size
    and without.stoppages == with_it.stoppages.without(at)
    and identical(without, Week { ..with_it, stoppages: without.stoppages })
}

spec fn adds_defect(without: Week, with_it: Week, at: Int) -> Bool {
  0 <= at < with_it.defects.size
    and without.defects == with_it.defects.without(at)
    and identical(without, Week { ..with_it, defects: without.defects })
}
